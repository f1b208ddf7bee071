# Financial Statement Outliner

A full-screen terminal program that arranges year-end figures into a statement in thousands. You
move the figures under lines, subtotals and notes. It groups last year's the same way, shares out
the rounding so that the columns add up, and saves each edition with notes of what was reclassified.

## Try it
    stet build
    mkdir -p tmp/hydro && cp example/outline.json tmp/hydro/
    tmp/main example/figures.csv tmp/hydro

That's a small hydropower company's finished outline. Name a new folder to start an empty one.

1. Press `v` to preview the statement, and Esc to go back. Press `p` and `y` to publish it.
2. Type `/hedging` and Enter to pick that figure, and `m`, `other rev` and Enter to move it.
3. Press `w` to see what that reclassifies, then Esc, `p` and `y` to publish again, and `q` to quit.
4. Read statement.txt and reclassified.txt in tmp/hydro/edition-2.

## Carrying the profit into equity
A trial balance usually comes before the year is closed, so its profit isn't in its equity yet. The
example has no closing entry, and carries the profit there instead.

A section is a heading that's directly on a page. Select one, press `=`, and choose a line on any
page. The section still prints where it stands, but it counts only in that line, beside any figures
that the line has. `=` again ends the carry. The example has seven:

| These sections | are carried to this line |
|-|-|
| Revenue, Operating costs | Operating profit |
| Operating profit, Net finance costs | Profit before tax |
| Profit before tax, Tax | Profit for the year |
| Profit for the year | Retained earnings, on the balance sheet |

The first three lines are sections too, with no figures, so the page reads from Revenue down to the
profit. Dashes are printed above a line that the section just before it is carried to.

To see what the last carry does, select Profit for the year and press `=`. Neither page nets to zero
now, and `p` warns of that. Press Esc, and then `=`, `retained` and Enter to carry it again. If your
year has been closed, give the closing entry a section of its own, and carry that to the same line.

## Pinning a number
A number that's also quoted elsewhere has to be rounded the plain way. In the example, Revenue is
902,232,703.32, but it prints as 902,232, and its `*` on the screen says that it gave way.

Select Revenue and press `!`. Its row says `[pinned]`, and it prints 902,233. Operating costs gives
way instead, so Operating profit is still 601,619. `!` again unpins it. Any line, subtotal or note
can be pinned, and the pin covers both years and lasts into the next. The statement shows no mark.

Pins can ask for the impossible, as when three pinned lines of 400 have a subtotal of 1,200. The
statement still has to add up, so the pin that's closest to halfway gives way in that year. It keeps
its `*`, and `!` and `p` warn of it.

## Next year
Run it on the same folder with the new figures. The outline carries over. Every publish is an
edition, with two notes. reclassified.txt covers what changed since the last edition, and
reclassified-since-last-year.txt what changed since last year's, however many drafts came between.
Last year's edition is the latest one whose first year is this file's second.

Two editions' years are the same if their names are. Failing that, they're the same if their names
have the same digits in the same order, unless either file has those digits in both of its columns.
So `2026 restated` and `FY2026` are compared with `2026`, and the note says so under its title. The
limit is that only digits count: `31.12.2026` and `FY26` aren't matched with `2026`, though
`2026 budget` is. The note names any year that it couldn't compare.

## Keeping copies of the outline
You can keep a copy of outline.json, or take an edition's, and put it back later. A heading gets a
random id when it's added. The notes know it by that in every copy, even if it's moved or renamed.
The two pages that a new outline starts with are the same in all of them. There are two limits:
- Headings that were added separately are different, even with the same title. If you remove a line
  and add it again, the note lists it as removed and added, and its figures as moved. `u` brings
  back the same line.
- Headings that were saved before ids were random keep their numbers. So a note can still take two
  of those for one, if they were added to different copies.

## Keeping editions as they were published
The program won't start on an edition's folder, and says which folder to give instead. It knows one
by its files, whatever it's called or however you reach it: an edition is any folder that has a
printed.json, or a checksums.sha256, or both a statement.txt and a reclassified.txt. So don't keep
copies of those in your working folder. To work from an edition's outline, copy its outline.json. A
link to it is refused. The program can't see above the folder that you give it, so if you name a new
folder inside an edition's, it's made there, beside the edition's files.

The notes are worked out from an earlier edition's figures.csv, outline.json and printed.json. If
one that's needed is missing, or has changed by so much as a byte, the program won't start or
publish, and names it. Restore that file, or withdraw the edition by deleting its folder. The same
goes for its checksums.sha256, which is how a change is found. `sha256sum -c checksums.sha256` in an
edition's folder checks the statement and the notes too.

Editions that were published before there were checksums can't be checked. Their files are believed
so long as they can be read, so if one has been altered, a note can be wrong with no warning. A
newer edition passes for one of those if it loses both its checksums.sha256 and its printed.json.
Checksums catch accidents, and not someone who rewrites them to match.

## The figures
A CSV file in UTF-8, with the two years named in its first row. As in a trial balance, debits are
positive and credits are negative. A blank is zero. Semicolons and decimal commas work too.

    account,name,2026,2025
    1920,Operating account,42187330.15,-12639488.70
    3110,Guarantees of origin,-12000000.00,

The figures are read at the start. If the file has changed since, or can't be read now, `p` warns of
that. Quit and start again to use it, since `y` still publishes the figures on the screen. A pipe
isn't read again, and gets no warning.

## The main keys
`?` lists them all. The outline is saved as you go.

| Key | What it does |
|-|-|
| arrows | Select a row, and open or close a heading |
| `l` `s` `n` | Add a line, a subtotal or a note |
| `[` `]` `<` `>` | Move a heading up, down, out or in |
| Space, `/` | Pick figures by hand, or by account or name |
| `m` | Move the picked figures, or else the selected figure or heading |
| `c` `d` | Mark the line that a figure goes under in a year when it's a credit, or a debit |
| `-` | Print a section's credits as positive, as for income or liabilities |
| `=` | Carry a section to a line, or end its carry |
| `!` | Pin a number to its nearest thousand, or unpin it |
| `x` `u` `U` | Remove, undo and redo |
| `v` `w` `W` | Preview the statement, the note since the last edition, or the one since last year |
| `p` | Publish all three |

`/` picks the figures that match every word that you type. A word that doesn't begin with a digit
can be anywhere in the account or the name, in either case. One that does, if it's alone, has to
begin the account. Among several words, it matches where the name has it with no digit just before
or after, and as the first word it also matches the start of the account. So `/12` picks 1201 and
1221, and `/turbine 2` picks Turbine 2 but not Turbine 21.

## What's proved
**The figures.** If a file is accepted, each row below its first that isn't blank is one figure, in
order, and no account is repeated. The proof starts from the rows that the CSV library finds.
Choosing the separator, tidying a cell's spaces, reading its digits as an amount, and accepting a
valid file are only tested.

**The outline.** Adding, moving, renaming or turning a heading, or making it a note, leaves each
account on its lines. Removing one unplaces just the accounts that had it as a line. Placing or
unplacing an account changes no other. Where a moved heading ends up is only tested.

Carrying a section changes no account's lines and no other carry. Removing a heading ends just the
carries from it and to it, and every other edit keeps them all. That a carry is refused only if it
would make a loop, or isn't from a section, is only tested.

Pinning or unpinning a heading changes no account's lines, no carry and no other pin. Removing a
heading takes away just its own pin, and every other edit keeps them all.

**The numbers,** for any outline, any carries and pins, and any accepted file, in both years:
- Each line has exactly the figures that the outline sends to it, and the sections carried to it.
  The other figures are the unplaced ones. A page nets the sections on it that aren't carried, and
  the pages and the unplaced figures together come to the whole file, to the cent.
- A line's number, less those of the sections carried to it, is under a thousand from its own
  figures, allowing for signs. So a line with no figures has exactly their sum.
- Each subtotal and note equals the lines beneath it, both exactly and in thousands.
- Every printed number is less than a thousand from its true value. With no pins, so is each page's
  net, and that of all the pages together, though neither is printed.
- Pins change no exact amount. The step that applies them changes no number in a year where each
  pinned heading would print its nearest anyway. That a pinned heading prints its nearest whenever
  it can is only tested.
- If the debits of any run of sections equal its credits, they also do in thousands, even across a
  page break. So memo lines above or below a balance sheet can't unbalance it.
- Both years are worked out from the same outline, in which a figure's line depends only on its
  account and its sign.
- Working them out always finishes, and can't overflow.

A run is a series of sections that follow one another, counting only those that aren't carried, or
only those carried to one line. Memo lines between the assets and the claims break the run, so those
two may then print 1 apart, with no warning. So may an amount that stands in two places with no
carry between them. These proofs take the standard library's sort on trust. Laying the numbers out
as text is only tested.

**The warnings.** If any page doesn't net to zero, the first such page is found, with a year in
which it's out. Every pinned number that isn't its nearest thousand is found, and no other. Showing
either warning is only tested.

**What each note finds,** with the two editions' years matched by the rule under "Next year":
- The reclassified amounts are just those, other than zero, whose line has changed, in either year.
  Each is found once, with the line that it left and the line that it's on.
- The restated figures are just those that differ in a year that both editions show.
- So in such a year, a published amount other than zero can't change, go or move without being
  found.
- Each heading of either edition is found to be kept, added or removed.
- The carries that are found to have begun or ended are just those that only one edition has.

These start from the earlier edition as it's loaded. Its files are checked as they're read, unless
it's from before there were checksums. They take two headings to be the same if their ids are. A new
id is proved to differ from the others in its outline. That it differs from those in other copies
rests on chance, and is only tested: the odds that two given headings draw the same one are 1 in
9,000,000,000,000,000.

Finding last year's edition, saying how a kept heading has changed, listing the printed numbers that
differ, naming the years that were matched or left out, and writing the note's text are only tested.

**The folder.** The program only creates and locks it, saves outline.json, and publishes. Publishing
asks the library for one new folder, synced to disk, and never to replace one. That the library
then saves it whole or not at all is only tested. The folder is never created, saved in or published
in until it has passed the check for an edition. That the check knows an edition is only tested.

## What's only tested
- The statement's text. Tests read it back and add it up, for generated outlines, carries and pins,
  and for a ledger of 50,000 figures, also along a chain of 1,000 carries and with every heading
  pinned.
- The note's text. A test reads all of it back for generated pairs of editions, with the year rolled
  over or not, and compares it with a plain model and with the two printed statements.
- Which headings a note matches, for generated histories in which copies of the outline are put
  back.
- Which edition is last year's, for generated series of drafts, some of them withdrawn.
- Which way each number is rounded, within the rules above. A plain model checks that a year which
  balances when it's rounded page by page keeps those numbers, and the same for the sections that
  are carried to a line.
- That a pin holds whenever the rules and the other pins allow, and which numbers give way to it. A
  slow model tries every rounding of small generated years, and has to choose the same one.
- That `p` warns just when the figures' file has changed, for generated series of changes.
- Which figures `/` picks, for generated names with numbers in them.
- The screen, the keys and undo, including that they make the edit that was asked for.
- Saving and loading, including a kill, a full disk, a failed sync, a power cut while publishing,
  and two runs at once. An edition is loaded as it was published. If any one of its files is lost,
  cut or altered, either that file is named or the next edition is just the same.

## What's checked as it runs
The outline's shape and ids are checked after every edit to its headings, and when it's loaded. So
are its carries: each is from a section to a line, and there's no loop. A loaded outline is
checked to have no pinned page, and an edition's saved numbers to be for its headings. An edition's
files are checked against its checksums, if it has them, whenever they're read.
