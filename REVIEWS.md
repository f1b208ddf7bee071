# Reviews

## 2027-01-09, at 447a6f3
Two bugs, both about an edition's saved files. None was found in the rounding, the pins or the keys.
Each case below starts in a new folder, `hydro`, with a copy of example/outline.json.

### Bugs
**1. Opening an edition's folder overwrites that edition, and a later note then misses a move.**
1. Run `tmp/main example/figures.csv hydro`, and press `p`, `y` and `q`.
2. Open that edition, as she might to look at it or to correct it:
   `tmp/main hydro/edition-1/figures.csv hydro/edition-1`. Type `/hedging`, Enter, `m`, `other rev`,
   Enter and `q`.
3. Run the first command again, make the same move there, and publish edition 2.

*Right:* edition 1 stays as it was published, and edition 2's note lists 3200 Hedging result as moved
from Power sales to Other revenue. Those are rules 6 and 5 in NOTES.md.

*Seen:* step 2 gives no warning, and replaces edition-1/outline.json. Edition 2's note says "None"
under "Figures that moved", though Power sales goes from 858,335 to 871,993 in the same note. If step
2 adds a line instead, the program no longer starts on `hydro`. It calls edition-1/printed.json
damaged, which is a file that didn't change.

**2. An edition's figures.csv that's cut short gives a note of restatements that never happened.**
Publish edition 1. Keep just the first 54 lines of edition-1/figures.csv, as a broken copy of the
folder might. Run on the unchanged example/figures.csv, and publish again.

*Right:* the program stops and names the file, as NOTES.md says of a damaged one under "The folder".
Those figures no longer come to the numbers in that edition's printed.json.

*Seen:* edition 2 is published with no warning. Its note says that 8300 Income tax was 0.00 and is
now 115,894,734.00 Dr, and the like for 8310 and for 2025. Edition 1 printed those very amounts, and
the note lists no printed number as changed. A cut inside a row's last amount is accepted too. And
if she corrects two amounts in edition-1/figures.csv and runs on that file, neither is listed.

### For the owner to decide
- **A balance sheet with a memo line in its middle can print out of balance, with no warning.**
  Sections of 1,450 (Assets), 600 (Memo), -1,450 (Claims), -300 and -300 print Assets as 1 and Claims
  as -2. One amount in two places with no carry can differ too: pages of 1,450, -1,450 and of -600,
  -850, 1,450 print it as 1 and as 2. README.md names both gaps. Should `p` warn of them?
- **Pins that can't all hold don't stop a publish.** Three pinned lines of 400 under a subtotal print
  1, 0 and 0, after a warning. This is the open question in NOTES.md.
- **Years are matched by their digits alone.** After an edition headed `2026`, a file headed
  `31.12.2027,31.12.2026` gets "There is no earlier edition for 31.12.2026", so its note since last
  year discloses nothing. A later draft headed `2026 budget` is taken for last year's edition in
  place of the real one. The note says so each time.
- **A second header row is read as a figure,** as when two exports are joined. It becomes the account
  `account`, with 2,026.00 Dr and 2,025.00 Dr, and is warned of and published as unplaced.
- **Two stray quotes join the rows between them.** The rows `1,"Dam,1,2`, `2,b,3,4` and
  `3,Pipe 8",5,6` are valid CSV for one figure, so two rows' amounts aren't counted or listed as
  unplaced figures. Should a cell with a line break be refused?
- **An edition that has lost its printed.json passes for the first version's.** Pin Revenue, publish,
  delete that file and publish again. The note lists four changes that never happened, such as
  Revenue from 902,232 to 902,233.
- **An outline.json that's put back during a run is overwritten by the next edit,** with no warning.
  If the whole folder is replaced, a second run gets in too, and the last one to save wins.

### What was tried
All of it was through the built program, on a terminal.
- 3,000 random small outlines with carries, pins and ties, each published with and without its pins,
  against a separate search of every rounding. It checked rules 2, 3, 7, 9, 12 and 13, and that a
  total above a pin changes only if it has to.
- 112 runs of 400 random actions at three screen sizes, each followed by a restart and two publishes.
- A byte-order mark, line ends, separators, quotes, control characters, blank rows, the largest
  amounts, and a source file that's cut short, which `p` warned of as a page that didn't net to zero.
- A hang-up, four signals and Ctrl-C just after an edit, a held key, pasted text, two runs at once,
  a linked folder and a linked outline.json, and a pin into next year.
- 200,000 figures under 500 pinned lines, 1,000 lines with one title, and notes 200 deep. Each run
  took under a second.

## 2027-01-09, a second review, at 58c8381
Two more bugs: one in the notes, after saved work is put back, and a small one in `/`. The code
hasn't changed since the review above, so its two bugs are still open.

### Bugs
**1. Once a kept copy of the outline is put back, the note takes one line for another.** It then
misses a move, and lists changes that never happened. Here she tries two treatments of one account.
1. In a new folder, `hydro`, with a copy of example/outline.json, run on example/figures.csv and
   publish edition 1.
2. Select Revenue, add the line Hedging with `l`, and move 3200 there. Quit, and keep a copy of
   hydro/outline.json.
3. Copy edition-1/outline.json over hydro/outline.json, and run again. Select Net finance costs, add
   the line Derivatives, and move 3200 there. Publish edition 2, and quit.
4. Put the kept copy back as hydro/outline.json, run again, and publish edition 3.

*Right:* edition 3's note lists 3200 as moved from Derivatives to Hedging, with 13,658,238.07 Dr in
2026 and 12,472,397.86 Dr in 2025. Derivatives was removed, and Hedging was added. That's rule 5 in
NOTES.md. No edition was touched, and no file was changed while the program ran.

*Seen:* there's no warning, and "Figures that moved" says "None". The note says that Derivatives was
moved and renamed to Hedging, and that Hedging "was" -13,658, though edition 2 has no such line.

It also goes wrong when she only does the same work twice, as after mislaying the file. In step 2,
add Hedging (3200) under Revenue and then Fish stocking (7720) under Operating costs. In step 3, add
the same two in the other order. Editions 2 and 3 then have the same statement.txt, to the byte. But
the note lists both figures as moved, each from its line to that same line, and says that each line
was renamed to the other. It also lists four printed numbers as changed, such as Hedging from -1,583
to -13,659. Copying the example's outline over one that she has published gives the like: her line
Sales is "renamed" to Profit for the year.

**2. Typing a figure's name after `/` picks a different figure, if the name has a number in it.**

    account,name,2026,2025
    1201,Turbine 1,5000,5000
    1202,Turbine 2,7000,7000
    2210,Loan for turbine 1,-12000,-12000

Start a new folder on that file, add a line, and type `/Turbine 2` and Enter.

*Right:* 1202 Turbine 2 is picked. README.md, `?` and the prompt all say that `/` picks by name, and
that's its whole name.

*Seen:* just 2210 Loan for turbine 1 is picked, and `m` then moves the loan. `/Turbine 1` picks both
turbines, and `/Loan for turbine 1` says "No figure matches." The screen does show what's picked. It's
deliberate that a bare `3` doesn't find "Turbine 3", but neither NOTES.md nor README.md says so.

### For the owner to decide
- **`w` can show a different note from the one that's then published.** Publish, move 3200, publish,
  and withdraw edition 2 by deleting its folder while the program runs. `w` still says "None" since
  edition 2, and `p` asks "Publish edition 3?". `y` saves edition 2, whose note rightly lists the move.
- **A corrected export isn't noticed during a run.** Change an amount in the figures' file, and `p`
  publishes the old one with no warning. NOTES.md says that the file is read once. Should `p` warn?
- **A link out of the folder stops the program.** That happens if last year's edition is archived
  elsewhere and linked back, or if the figures' file is a link that's kept in the folder. Nothing is
  lost, but the message tells her to edit package.stet, and README.md doesn't give the limit.

### What was tried
All of it was through the built program, on a terminal. The rounding was read, but not searched again.
- 144 runs of 60 random actions, with clicks and the wheel. Each gave the same outline and statement
  whether it was typed slowly or all at once, and undoing it all gave the example's statement.
- Clicks, arrows and Tab while a dialog is open, function keys, and `p`'s three warnings together at
  three screen sizes.
- Edition files that are missing or not UTF-8, stray and half-saved folders, 19 ways to name the
  folder and the file, figures from a pipe, and a file with no figures. Each worked or was refused
  with a message. An edition number or a next_id of 2^63 - 1 overflows, but no user would have one.
- Ctrl-Z just after an edit, followed by a hang-up or a second run, and the folder renamed during a
  run and renamed back. No edit was lost.
- A closed year, set up as README.md says and rolled into the next. Wide, invisible and very long
  titles, and ones that look like the statement's own text.
- 2,000 edits to 800 lines, 200 edits to 50,000 figures, 3,000 lines, and 300 editions. An edit took
  under a tenth of a second on average. The run with 50,000 figures grew to 863 MB.
