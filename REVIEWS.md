# Reviews

## 2027-01-09, at 447a6f3
Two bugs, both about an edition's saved files. None was found in the rounding, the pins or the keys.
Each case below starts in a new folder, `hydro`, with a copy of example/outline.json.

### Bugs
**1. Opening an edition's folder overwrites that edition, and a later note then misses a move.**
1. Run `tmp/main example/figures.csv hydro`, and press `p`, `y` and `q`.
2. Open that edition, as she might to look at it or to correct it:
   `tmp/main hydro/edition-1/figures.csv hydro/edition-1`. Type `/hedging`, Enter, `m`, `other rev`,
   Enter and `q`.
3. Run the first command again, make the same move there, and publish edition 2.

*Right:* edition 1 stays as it was published, and edition 2's note lists 3200 Hedging result as moved
from Power sales to Other revenue. Those are rules 6 and 5 in NOTES.md.

*Seen:* step 2 gives no warning, and replaces edition-1/outline.json. Edition 2's note says "None"
under "Figures that moved", though Power sales goes from 858,335 to 871,993 in the same note. If step
2 adds a line instead, the program no longer starts on `hydro`. It calls edition-1/printed.json
damaged, which is a file that didn't change.

**2. An edition's figures.csv that's cut short gives a note of restatements that never happened.**
Publish edition 1. Keep just the first 54 lines of edition-1/figures.csv, as a broken copy of the
folder might. Run on the unchanged example/figures.csv, and publish again.

*Right:* the program stops and names the file, as NOTES.md says of a damaged one under "The folder".
Those figures no longer come to the numbers in that edition's printed.json.

*Seen:* edition 2 is published with no warning. Its note says that 8300 Income tax was 0.00 and is
now 115,894,734.00 Dr, and the like for 8310 and for 2025. Edition 1 printed those very amounts, and
the note lists no printed number as changed. A cut inside a row's last amount is accepted too. And
if she corrects two amounts in edition-1/figures.csv and runs on that file, neither is listed.

### For the owner to decide
- **A balance sheet with a memo line in its middle can print out of balance, with no warning.**
  Sections of 1,450 (Assets), 600 (Memo), -1,450 (Claims), -300 and -300 print Assets as 1 and Claims
  as -2. One amount in two places with no carry can differ too: pages of 1,450, -1,450 and of -600,
  -850, 1,450 print it as 1 and as 2. README.md names both gaps. Should `p` warn of them?
- **Pins that can't all hold don't stop a publish.** Three pinned lines of 400 under a subtotal print
  1, 0 and 0, after a warning. This is the open question in NOTES.md.
- **Years are matched by their digits alone.** After an edition headed `2026`, a file headed
  `31.12.2027,31.12.2026` gets "There is no earlier edition for 31.12.2026", so its note since last
  year discloses nothing. A later draft headed `2026 budget` is taken for last year's edition in
  place of the real one. The note says so each time.
- **A second header row is read as a figure,** as when two exports are joined. It becomes the account
  `account`, with 2,026.00 Dr and 2,025.00 Dr, and is warned of and published as unplaced.
- **Two stray quotes join the rows between them.** The rows `1,"Dam,1,2`, `2,b,3,4` and
  `3,Pipe 8",5,6` are valid CSV for one figure, so two rows' amounts aren't counted or listed as
  unplaced figures. Should a cell with a line break be refused?
- **An edition that has lost its printed.json passes for the first version's.** Pin Revenue, publish,
  delete that file and publish again. The note lists four changes that never happened, such as
  Revenue from 902,232 to 902,233.
- **An outline.json that's put back during a run is overwritten by the next edit,** with no warning.
  If the whole folder is replaced, a second run gets in too, and the last one to save wins.

### What was tried
All of it was through the built program, on a terminal.
- 3,000 random small outlines with carries, pins and ties, each published with and without its pins,
  against a separate search of every rounding. It checked rules 2, 3, 7, 9, 12 and 13, and that a
  total above a pin changes only if it has to.
- 112 runs of 400 random actions at three screen sizes, each followed by a restart and two publishes.
- A byte-order mark, line ends, separators, quotes, control characters, blank rows, the largest
  amounts, and a source file that's cut short, which `p` warned of as a page that didn't net to zero.
- A hang-up, four signals and Ctrl-C just after an edit, a held key, pasted text, two runs at once,
  a linked folder and a linked outline.json, and a pin into next year.
- 200,000 figures under 500 pinned lines, 1,000 lines with one title, and notes 200 deep. Each run
  took under a second.
