#!/usr/bin/env python3
"""Publishes seven editions of a very large ledger with the built program, $PROGRAM, on a
pseudo-terminal, and checks the files against sums that are worked out here."""
import fcntl
import hashlib
import json
import os
import pty
import random
import struct
import subprocess
import termios
import time

FIGURES, GROUPS, LINES_PER_GROUP = 50_000, 40, 25
LINES = GROUPS * LINES_PER_GROUP
random.seed(1)

headings = [{"id": 1, "kind": "page", "title": "Page", "depth": 0}]
line_ids = []
for group in range(GROUPS):
    headings.append({"id": len(headings) + 1, "kind": "subtotal", "title": f"group{group}", "depth": 1})
    for _ in range(LINES_PER_GROUP):
        title = f"line{len(line_ids)}"
        line_ids.append(len(headings) + 1)
        headings.append({"id": line_ids[-1], "kind": "line", "title": title, "depth": 2})

# Each figure has its cents for both years, and its lines for a debit and for a credit.
cents = {str(100_000 + n): [random.randint(-10**13, 10**13) for _ in range(2)] for n in range(FIGURES)}
lines = {account: [random.randrange(LINES), random.randrange(LINES)] for account in cents}


def write_figures(years):
    with open("figures.csv", "w") as file:
        print("account,name", *years, sep=",", file=file)
        for account, pair in cents.items():
            amounts = [f"{'-' * (n < 0)}{abs(n) // 100}.{abs(n) % 100:02}" for n in pair]
            print(account, "Account", *amounts, sep=",", file=file)


os.mkdir("work")
with open("work/outline.json", "w") as file:
    rules = {account: {"debit": line_ids[d], "credit": line_ids[c]} for account, (d, c) in lines.items()}
    json.dump({"headings": headings, "rules": rules, "next_id": len(headings) + 1}, file)


def run(keys):
    started = time.monotonic()
    keyboard, terminal = pty.openpty()
    fcntl.ioctl(terminal, termios.TIOCSWINSZ, struct.pack("4H", 24, 80, 0, 0))
    program = subprocess.Popen([os.environ["PROGRAM"], "figures.csv", "work"], stdin=terminal, stdout=terminal)
    os.close(terminal)

    screen = b""
    while b"group0" not in screen:
        screen += os.read(keyboard, 65536)

    os.write(keyboard, keys)
    try:
        while os.read(keyboard, 65536):
            pass
    except OSError:
        pass  # On Linux, this is how a read says that the program has closed the terminal.

    assert program.wait() == 0
    print(f"took {time.monotonic() - started:.1f} s")


def exact_cents(year):
    """Each line's own figures."""
    exact = [0] * LINES
    for account, pair in cents.items():
        exact[lines[account][pair[year] < 0]] += pair[year]
    return exact


def check_statement(edition):
    with open(f"work/edition-{edition}/statement.txt") as file:
        rows = [row.split() for row in file if row.lstrip().startswith(("group", "line"))]
    printed = {row[0]: [int(number.replace(",", "")) for number in row[1:]] for row in rows}
    assert len(rows) == GROUPS + LINES

    for year in range(2):
        exact = exact_cents(year)
        for group in range(GROUPS):
            parts = range(group * LINES_PER_GROUP, (group + 1) * LINES_PER_GROUP)
            total = printed[f"group{group}"][year]
            assert total == sum(printed[f"line{n}"][year] for n in parts)
            assert abs(total * 100_000 - sum(exact[n] for n in parts)) < 100_000
            assert all(abs(printed[f"line{n}"][year] * 100_000 - exact[n]) < 100_000 for n in parts)


def move(prefix, line, years):
    """Follows a move of the accounts that begin with the prefix, and returns what it reclassifies."""
    moved = []
    for account in cents:
        if account.startswith(prefix):
            for year, amount in zip(years, cents[account]):
                if lines[account][amount < 0] != line:
                    moved.append((account, year))
            lines[account] = [line, line]
    return sorted(moved)


def noted(edition, name):
    with open(f"work/edition-{edition}/{name}.txt") as file:
        return sorted((row.split()[0], row.split()[2]) for row in file if " Account " in row)


# Publish, move the 10,000 accounts that begin with 12 under one line, publish again and quit.
write_figures(["2026", "2025"])
run(b"py/12\rmline7\rpyq")
check_statement(1)
moved = move("12", 7, ["2026", "2025"])
check_statement(2)
assert noted(2, "reclassified") == moved

# Next year, move 10,000 others, preview the note since last year, and publish two drafts.
cents = {account: [random.randint(-10**13, 10**13), pair[0]] for account, pair in cents.items()}
write_figures(["2027", "FY2026"])
run(b"/13\rmline8\rWqpypyq")
moved = move("13", 8, ["2027", "FY2026"])
check_statement(4)
assert noted(4, "reclassified") == []
assert noted(4, "reclassified-since-last-year") == moved

# Make each line a section that's carried to the one above, so that the chain is as long as it can
# be. The groups are left empty.
chain = [dict(each, depth=1) for each in headings if each["kind"] == "line"]
for above, section in zip(chain, chain[1:]):
    section["carried_to"] = above["id"]
chained = [each for each in headings if each["kind"] != "line"] + chain


def publish_with(new_headings):
    with open("work/outline.json") as file:
        outline = json.load(file)
    with open("work/outline.json", "w") as file:
        json.dump(dict(outline, headings=new_headings), file)
    run(b"pyq")


def check_chain(edition):
    """Returns each line's number and true cents, in each year."""
    with open(f"work/edition-{edition}/statement.txt") as file:
        rows = [row.split() for row in file if row.startswith("line")]
    assert len(rows) == LINES

    numbers = []
    for year in range(2):
        own, carried, printed_below = exact_cents(year), 0, 0
        for n in reversed(range(LINES)):
            printed = int(rows[n][1 + year].replace(",", ""))
            carried += own[n]
            assert abs(printed * 100_000 - carried) < 100_000
            assert abs((printed - printed_below) * 100_000 - own[n]) < 100_000
            printed_below = printed
            numbers.append((printed, carried))
    return numbers


def is_nearest(thousands, amount):
    return abs(thousands) == (abs(amount) + 50_000) // 100_000


def all_pinned(some_headings):
    return [dict(each, is_pinned=each["kind"] != "page") for each in some_headings]


publish_with(chained)
assert not all(is_nearest(*pair) for pair in check_chain(5))
with open("work/edition-5/reclassified.txt") as file:
    assert file.read().count("Now carried: ") == LINES - 1
assert noted(5, "reclassified") == []

# Along the chain every pin can hold, since each line's own figures can take up the difference.
publish_with(all_pinned(chained))
assert all(is_nearest(*pair) for pair in check_chain(6))
assert noted(6, "reclassified") == []

# In the groups many can't, and the statement still has to add up.
publish_with(all_pinned(headings))
check_statement(7)

# README.md says that the usual tool can check an edition.
with open("work/edition-7/checksums.sha256") as file:
    listed = dict(reversed(row.split()) for row in file if not row.startswith("#"))
assert sorted([*listed, "checksums.sha256"]) == sorted(os.listdir("work/edition-7"))
for name, checksum in listed.items():
    with open(f"work/edition-7/{name}", "rb") as file:
        assert hashlib.sha256(file.read()).hexdigest() == checksum
