# Notes

## Rules that must always hold
1. Every source figure is counted exactly once, or is listed as unplaced, however far it's carried.
2. Each printed subtotal equals the printed lines beneath it.
3. No printed number is a full thousand from its true value.
4. Both years are grouped by the same rules.
5. Each note lists everything that was reclassified or restated since its edition: the last one for
   reclassified.txt, and last year's for reclassified-since-last-year.txt, however many drafts came
   between. It compares with what that edition really published, or else there's no note and she's
   told why. It never takes two headings that were added separately for one.
6. An edition is saved whole, with both notes, or not at all. The program never changes it after
   that.
7. Any run of sections that balances exactly also balances in print, on whatever pages. A run is
   taken among the sections that go to the same place: those that aren't carried, or those carried
   to one line. Other sections between them don't break it.
8. A change to the headings leaves each account on its lines, unless it removes one of them.
9. A line's printed number, less the printed sections carried to it, is under a thousand from its
   own figures. So a carried amount prints the same where it stands and where it arrives.
10. Only a section is carried, and only to a line. No section ends up in itself.
11. A pin changes no exact amount, and moves no figure. Nor does it change a printed number, in a
    year where every pinned heading would print its nearest thousand anyway.
12. Every pinned heading prints its nearest thousand, unless no rounding of that year allows that
    within rules 2, 3, 7 and 9.

## Other rules
**Figures**
- One bad row refuses the whole file: a repeated or blank account, a thousands separator or a third
  decimal place. So does a year whose amounts come to more than 10^16, ignoring their signs.
- The two years' names must differ and each have a digit, since editions are compared by them.
- Each `p` compares the file's bytes with those that were read at the start. `y` doesn't compare
  them again.
- An account keeps its place in the outline while it's missing from the file.

**The outline**
- Only lines hold figures, and every heading is on a page. A note may hold another note.
- All of a section is signed the same way.
- Headings may share a title. The note and the screen's messages then say where each one is, so only
  two with the same whole path look alike.
- For a marked figure, zero counts as a debit. Moving its row moves just that side, and removing
  either of its lines unplaces it. Moving picked figures takes their marks away, and says so.
- The parts of a removed subtotal inherit neither its carry nor its pin.
- Undo goes back as far as the start of the run, and doesn't withdraw an edition.

**Carries**
- `=` lists every line. A choice of line, or any other edit, that would break rule 10 is refused,
  with the reason.
- Removing a heading says which carries that ended.
- The number beside a line on the screen counts its figures, and not the sections that it receives.
  Those are listed below its figures, and no key edits them there.

**The statement**
- A subtotal is printed above its lines. Pages have no total, and are separated by form feeds.
- Two pages isn't a limit. A new outline has two, and she can add more. The notes follow them,
  numbered in the order of the outline, and a last page lists any unplaced figures in exact amounts.
- Dashes replace the blank row above a section only if it's the very line that the section before
  it is carried to, and not if it's a subtotal that holds that line.

**Rounding**
- Each year is rounded by itself, from the top down. A half goes away from zero. The parts that were
  closest to halfway give way first, and a tie goes to the earlier one. So a change to the outline
  can change another of last year's printed numbers by 1, and the note then lists it.
- Of the sections that aren't carried, those that balance, counting from the top of their page, give
  way only among themselves.
- If that leaves any run of them out of balance, they're all rounded again for that year, in reading
  order. Each prints whatever keeps the running total, with debits positive, at its nearest
  thousand. A half goes up if the first section that isn't zero is a debit, and else down. Their
  parts then give way as above.
- A line is rounded before the sections that are carried to it. Its parts are those sections, in
  reading order, and last its own figures as one amount. They give way as a subtotal's parts do.
- If that leaves a run of those sections out of balance, just they are rounded again, by their
  running total as above, and the line's own figures take the rest. If those would then be a
  thousand off, the running total goes up at the nearest point to the half that avoids it.

**Pins**
- A year is first rounded as if it had no pins. Its numbers are then settled in these steps, each as
  far as rules 2, 3, 7 and 9 and the steps before it allow:
  1. Each pinned heading takes its nearest thousand.
  2. Each subtotal, note or line that counts a pinned heading keeps its number, from the top down.
  3. Each page's net, and then that of all the pages, stays within a thousand. These aren't printed,
     so no pin gives way to them. A net of zero is a run that balances, which rule 7 covers.
  4. Everything else keeps its number, from the top down.
- At each level of steps 2 and 4, a number that had given way goes back to its nearest first. Then
  those closest to halfway give way, and a tie goes to the earlier one. So it does among pins that
  can't all hold.
- A pin that has to give way stays on its heading. The warning of it, from `p` or from a `!` that
  pins a heading, names the first such heading, and this year if it gives way in both. It counts the
  other such numbers.

**Publishing**
- No warning stops `y`. The one of a page that doesn't net to zero names the first such page, and
  this year if it's out in both.
- The last edition is the edition-N folder with the highest number. If last year has no edition, the
  note since last year is one line that says so.

**The two notes**
- Both notes follow the rules below. Each is compared directly with its edition, so a move that a
  later draft reversed isn't listed.
- An amount is reclassified if its line isn't the one where that edition had it. For an amount that
  the edition didn't have, it's the line where the edition's rules would have put it. So a marked
  figure that changes sides between years isn't reclassified, but one that's corrected to the other
  side is. A zero is never listed as moved.
- A note also lists headings that were added, removed, renamed, moved to another parent, or made or
  unmade a note, and sections that were turned in sign. It doesn't list a pin, or a mere change of
  order.
- After those come the carries that ended, and then those that began, even if the section or the
  line was removed or added. A change of line is one of each.
- For the years that both editions show, it lists each source figure and printed number that
  differs. "Was" is the number that the edition saved in its printed.json. If it has neither that
  nor checksums, as the first version's editions don't, its numbers are worked out again, with that
  version's rounding.

**The folder**
- If outline.json is missing, the last edition's is used. If it isn't a valid outline, as when it
  breaks rule 10 or has a pinned page, the program names it, leaves it as it is and won't start.
- The last edition and last year's are read at the start, and again to publish. So are the
  figures.csv and checksums.sha256 of each edition after last year's, or of every edition if there's
  no such one. A damaged one among those is never skipped, but damage to a file that isn't read,
  such as a statement.txt, stops nothing.
- The folder is checked for being an edition at the start, and again before each save and publish.
- Only one run can use a folder at a time.
- An edit is saved a quarter of a second later, or on the way out. Ctrl-Z holds that up. While saves
  fail, a line of the screen says so, and they're tried again. If the outline can't be saved on the
  way out, it's printed.
