# Notes

## Rules that must always hold
1. Every source figure is counted exactly once, or is listed as unplaced, however far it's carried.
2. Each printed subtotal equals the printed lines beneath it.
3. No printed number is a full thousand from its true value.
4. Both years are grouped by the same rules.
5. Everything that was reclassified or restated since the last edition is in reclassified.txt, and
   everything since last year's is in reclassified-since-last-year.txt, however many drafts came
   between.
6. An edition is saved whole, with both notes, or not at all. The program never changes it after
   that.
7. Any run of sections that balances exactly also balances in print, on whatever pages. A run is
   taken among the sections that go to the same place: those that aren't carried, or those carried
   to one line. Other sections between them don't break it.
8. A change to the headings leaves each account on its lines, unless it removes one of them.
9. A line's printed number, less the printed sections carried to it, is under a thousand from its
   own figures. So a carried amount prints the same where it stands and where it arrives.
10. Only a section is carried, and only to a line. No section ends up in itself.
11. A pin changes no exact amount, and moves no figure.
12. Every pinned heading prints its nearest thousand, unless no rounding of that year allows that
    within rules 2, 3, 7 and 9.
13. A year in which every pinned heading would print its nearest anyway prints as it would with no
    pins.
14. A note never takes two headings that were added separately for one.
15. A note compares with what the earlier edition really published, or there's no note and she's
    told why.

## Other rules
**Figures**
- One bad row refuses the whole file: a repeated or blank account, a thousands separator or a third
  decimal place. So does a year whose amounts come to more than 10^16, ignoring their signs.
- The two years' names must differ and each have a digit, since editions are compared by them.
- The figures are those that were read at the start, and the file is never changed. Each `p`
  compares its bytes with those, if it was a regular file. `y` doesn't compare them again.
- An account keeps its place in the outline while it's missing from the file.

**The outline**
- Only lines hold figures, and every heading is on a page. A note may hold another note.
- A heading that's directly on a page is a section, and all of a section is signed the same way.
- Headings may share a title. The note and the screen's messages then say where each one is, so only
  two with the same whole path look alike.
- For a marked figure, zero counts as a debit.
- Moving a marked figure's row moves just that side. Moving picked figures takes their marks away,
  and says so.
- Removing a line unplaces its figures, including a marked one that has either side there.
- Undo goes back as far as the start of the run, and doesn't withdraw an edition.

**Carries**
- `=` lists every line. One that would make a loop is refused when it's chosen, with the reason.
- A carry follows its section and its line through every edit. Removing either ends it, and says so.
  The parts of a removed subtotal don't inherit its carry.
- An edit that would make a loop, or put a carried section under a subtotal or a note, is refused.
  A saved outline with such a carry, or with one to a line that it lacks, is damaged.
- The number beside a line on the screen counts its figures, and not the sections that it receives.
  Those are listed below its figures, and no key edits them there.

**Pins**
- A pin follows its heading through every edit. The parts of a removed subtotal don't inherit its
  pin. A saved outline with a pinned page is damaged.
- A year is first rounded as if it had no pins. Its numbers are then settled in this order, each as
  far as rules 2, 3, 7 and 9 and those before it allow:
  1. Each pinned heading takes its nearest thousand.
  2. Each subtotal, note or line that counts a pinned heading keeps its number, from the top down.
  3. Each page's net, and then that of all the pages, stays within a thousand. These aren't printed,
     so no pin gives way to them. A net of zero is a run that balances, which rule 7 covers.
  4. Everything else keeps its number, from the top down. A line's own figures are its last part.
- At each level of steps 2 and 4, a number that had given way goes back to its nearest first. Then
  those closest to halfway give way, and a tie goes to the earlier one. So it does among pins that
  can't all hold.
- With pins, a page's net needn't stay within a thousand, and nor need that of all the pages.
- Neither `!` nor publishing is refused for a pin that can't hold.
- A pin that has to give way stays on its heading, whose number has a `*` in that year. `!` says so
  if that's the case once it has pinned a heading, and the statement can be published after a
  warning. Both name the first such heading, and this year if it gives way in both, and count the
  other such numbers.

**The statement**
- A subtotal is printed above its lines. Pages have no total, and are separated by form feeds.
- Two pages isn't a limit. A new outline has two, she can add more, and the notes follow them.
- Notes are numbered in the order of the outline.
- Dashes replace the blank row above a section only if it's the very line that the section before
  it is carried to, and not if it's a subtotal that holds that line.
- Only a carry ties two headings together. Any other is rounded to make its own column add up.
- Each year is rounded by itself, from the top down. A half goes away from zero. The parts that were
  closest to halfway give way first, and a tie goes to the earlier one. So a change to the outline
  can change another of last year's printed numbers by 1, and the note then lists it.
- Of the sections that aren't carried, those that balance, counting from the top of their page, give
  way only among themselves.
- If that leaves any run of them out of balance, they're all rounded again for that year, in reading
  order. Each prints whatever keeps the running total, with debits positive, at its nearest
  thousand. A half goes up if the first section that isn't zero is a debit, and else down. Their
  parts then give way as above.
- A line is rounded before the sections that are carried to it. Its parts are those sections, in
  reading order, and last its own figures as one amount. They give way as a subtotal's parts do.
- If that leaves a run of those sections out of balance, just they are rounded again, by their
  running total as above, and the line's own figures take the rest. If those would then be a
  thousand off, the running total goes up at the nearest point to the half that avoids it.
- A statement can be published with a page that doesn't net to zero, after a warning. That names the
  first such page, and this year if it's out in both.
- A statement can be published with unplaced figures, after a warning. They're listed in exact
  amounts on a last page.

**The two notes**
- Each publish is an edition, even a draft. Last year's edition is the one with the highest number
  whose first year is this file's second. If there's none, the note since last year is one line
  that says so.
- Both notes follow the rules below, where "the last edition" is the one that the note is about.
  It's compared directly, so a move that a later draft reversed isn't listed.
- An amount is reclassified if its line isn't the one where the last edition had it. For an amount
  that edition didn't have, it's the line where that edition's rules would have put it. So a marked
  figure that changes sides between years isn't reclassified, but one that's corrected to the other
  side is. A zero is never listed as moved.
- It also lists headings that were added, removed, renamed, moved to another parent, or made or
  unmade a note, and sections that were turned in sign. A mere change of order isn't listed,
  and nor is a pin.
- After those come the carries that ended, and then those that began, even if the section or the
  line was removed or added. A change of line is one of each. A carry moves no figure.
- For the years that both editions show, it lists each source figure and printed number that
  differs. "Was" is the number that the last edition saved in its printed.json. If it has neither
  that nor checksums, as the first version's editions don't, its numbers are worked out again, with
  that version's rounding.

**The folder**
- The last edition is the edition-N folder with the highest number, so deleting it withdraws it.
- If outline.json is missing, the last edition's is used.
- The last edition and last year's are read at the start, and again to publish. So is the
  figures.csv of each edition after last year's, or of every edition if there's no such one.
- A damaged file among those stops the program, or the publishing. So does a damaged or missing
  checksums.sha256 of one of those editions. It's named and left as it is, and its edition is never
  skipped. Damage to a file that isn't read, such as a statement.txt, stops nothing.
- If the folder's own outline.json isn't valid, it stops the program in the same way.
- The folder is checked for being an edition at the start, and again before each save and publish.
- Only one run can use a folder at a time.
- An edit is saved a quarter of a second later, or on the way out. Ctrl-Z holds that up. While saves
  fail, a line of the screen says so, and they're tried again.
- If the outline can't be saved on the way out, it's printed.
