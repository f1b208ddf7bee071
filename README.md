# Financial Statement Outliner

This is a full-screen terminal program for an accountant who has to present a year's closing figures
as a statement in thousands. You move the figures under lines, subtotals and notes. The program
groups last year's figures the same way, and shares out the rounding so that the columns add up.
Each time you publish, it saves the statement as a new edition, with notes of what was reclassified.

## Publish a statement
The example is a small hydropower company's figures, with a finished outline. Run these commands in
the project's top folder:

    stet build
    mkdir -p tmp/hydro && cp example/outline.json tmp/hydro/
    tmp/main example/figures.csv tmp/hydro

The first argument is the file of figures. The second is your working folder, where the outline is
saved as you go and the editions are kept. Name a new folder to start with an empty outline.

Press `v` to preview the statement, and Esc to go back. Then press `p` and `y` to publish it. That
writes tmp/hydro/edition-1/statement.txt, which begins like this:

    Blue Fell Hydro: income statement

    Amounts in thousands                              Note        2026        2025
    ------------------------------------------------------------------------------
    Revenue                                              1     902,232     797,355

    Operating costs                                           -300,613    -272,625
      Energy and grid costs                                    -50,870     -47,143
      Staff costs                                              -84,852     -73,638
      Depreciation                                             -71,575     -66,032
      Other operating costs                              2     -93,316     -85,812
                                                            ----------  ----------
    Operating profit                                           601,619     524,730

Now reclassify a figure, and publish again:

1. Type `/hedging` and press Enter, which picks that figure.
2. Press `m`, type `other rev` and press Enter, which moves it to Other revenue.
3. Press `w` to see what that reclassifies, and Esc to go back.
4. Press `p` and `y` to publish, and `q` to quit.

The note in tmp/hydro/edition-2/reclassified.txt then says that 3200 Hedging result has moved from
Power sales to Other revenue.

## The figures
The figures come from a CSV file in UTF-8, whose first row names the two years. As in a trial
balance, debits are positive and credits are negative. A blank amount is zero. Semicolons and
decimal commas work too.

    account,name,2026,2025
    1920,Operating account,42187330.15,-12639488.70
    3110,Guarantees of origin,-11675995.83,

The program reads the file at the start, and never changes it. If it has changed since, or can't be
read now, `p` warns you. Quit and start again to use the new file, since `y` still publishes the
figures on the screen.

## The main keys
Press `?` to list them all. A *section* is a heading that's directly on a page.

| Key | What it does |
|-|-|
| arrows | Select a row, and open or close a heading |
| `l` `s` `n` | Add a line, a subtotal or a note |
| `[` `]` `<` `>` | Move a heading up, down, out or in |
| Space, `/` | Pick figures by hand, or by account or name |
| `m` | Move the picked figures, or else the selected figure or heading |
| `c` `d` | Mark the line that a figure goes under in a year when it's a credit, or a debit |
| `-` | Print a section's credits as positive, as for income or liabilities |
| `=` | Carry a section to a line, or end its carry |
| `!` | Pin a number to its nearest thousand, or unpin it |
| `x` `u` `U` | Remove, undo and redo |
| `v` `w` `W` | Preview the statement, the note since the last edition, or the one since last year |
| `p` | Publish all three |

`/` picks the figures that match every word that you type. A word that doesn't begin with a digit
can be anywhere in the account or the name, in either case. One that does, if it's alone, has to
begin the account. Among several words, it matches where the name has it with no digit just before
or after, and as the first word it also matches the start of the account. So `/12` picks 1201 and
1221, and `/turbine 2` picks Turbine 2 but not Turbine 21.

## Carrying the profit into equity
A trial balance usually comes before the year is closed, so its profit isn't in its equity yet. The
example has no closing entry, and carries the profit there instead.

Select a section, press `=`, and choose a line on any page. The section still prints where it
stands, but it counts only in that line, beside any figures that the line has. Pressing `=` again
ends the carry. The example has seven carries:

| These sections | are carried to this line |
|-|-|
| Revenue, Operating costs | Operating profit |
| Operating profit, Net finance costs | Profit before tax |
| Profit before tax, Tax | Profit for the year |
| Profit for the year | Retained earnings, on the balance sheet |

The first three lines are sections too, with no figures, so the page reads from Revenue down to the
profit. Dashes are printed above a line that the section just before it is carried to.

To see what the last carry does, select Profit for the year and press `=`. Neither page nets to zero
now, and `p` warns of that. Press Esc, and then `=`, `retained` and Enter to carry it again. If your
year has been closed, give the closing entry a section of its own, and carry that to the same line.

## Pinning a number
A number that's also quoted elsewhere has to be rounded the plain way. In the example, Revenue is
902,232,703.32, but it prints as 902,232, and its `*` on the screen says that it gave way.

Select Revenue and press `!`. Its row says `[pinned]`, and it prints 902,233. Operating costs gives
way instead, so Operating profit is still 601,619. Pressing `!` again unpins it. Any line, subtotal
or note can be pinned, and the pin covers both years and lasts into the next. The statement shows no
mark.

Pins can ask for the impossible, as when three pinned lines of 400 have a subtotal of 1,200. The
statement still has to add up, so the pin that's closest to halfway gives way in that year. It keeps
its `*`, and `!` and `p` warn of it.

## Next year
Run the program on the same folder with the new figures, and it goes on with the same outline.
Everything that you publish is an edition, even a draft, and each edition has two notes.
reclassified.txt covers what changed since the last edition, and reclassified-since-last-year.txt
covers what changed since last year's. That's the latest edition whose first year is this file's
second.

Two editions' years are the same if their names are. Failing that, they're the same if their names
have the same digits in the same order, unless either file has those digits in both of its columns.
So `2026 restated` and `FY2026` are compared with `2026`, and the note says so under its title. The
note also names any year that it couldn't compare.

## Looking after the folder
**You can keep a copy of outline.json,** or take an edition's, and put it back between runs. A
heading gets a random id when it's added, and the notes know it by that in every copy, even if it's
moved or renamed. The two pages that a new outline starts with are the same in all of them.

**The program won't start on an edition's folder,** and says which folder to give instead. It knows
an edition by its files, whatever it's called or however you reach it: it's any folder that has a
printed.json, or a checksums.sha256, or both a statement.txt and a reclassified.txt. So don't keep
copies of those in your working folder. To work from an edition's outline, copy its outline.json,
since a link to it is refused.

**An edition has to stay as it was published.** The notes are worked out from an earlier edition's
figures.csv, outline.json and printed.json, which are checked against its checksums.sha256. If one
of those four is needed but is missing, or has changed by so much as a byte, the program won't start
or publish. It names the file, and leaves it as it is. Restore it, or withdraw the edition by
deleting its folder. To check the statement and the notes too, run `sha256sum -c checksums.sha256`
in the edition's folder.

## Limits
**The figures**
- A second header row, as when two exports are joined, is read as a figure. Its account is
  `account` and its amounts are the years. It's warned of and listed like any unplaced figure.
- Two stray quotes join the rows between them into one figure, since that's valid CSV. The other
  rows' amounts are then neither counted nor listed as unplaced.
- A pipe isn't read again, so `p` can't warn that its figures have changed.

**The rounding**
- Sections that balance are only sure to do so in print if they follow one another. So with memo
  lines between the assets and the claims, those two may print 1 apart, with no warning.
- An amount that stands in two places, with no carry between them, may also print 1 apart.

**The notes**
- Years with different names are matched by their digits alone. So `31.12.2026` and `FY26` aren't
  matched with `2026`, though `2026 budget` is.
- Headings that were added separately are different, even with the same title. If you remove a line
  and add it again, the note lists it as removed and added, and its figures as moved. `u` brings
  back the same line.
- Headings that were saved before ids were random keep their numbers. So a note can still take two
  of those for one, if they were added to different copies of the outline.
- Editions that were published before there were checksums can't be checked. Their files are
  believed so long as they can be read, so if one has been altered, a note can be wrong with no
  warning. A newer edition passes for one of those if it loses both its checksums.sha256 and its
  printed.json.
- Checksums catch accidents, and not someone who rewrites them to match.

**The folder**
- If you put back an outline.json during a run, the next edit overwrites it with no warning. If you
  replace the whole folder, a second run can get in too, and the last one to save wins.
- If you withdraw an edition during a run, `w` and `W` still compare with it until you publish or
  start again, and `p` may ask about the wrong number. What `y` saves is right, since it reads the
  editions again.
- A link that leads out of the working folder stops the program if it has to be read. That happens
  if last year's edition is archived elsewhere and linked back, or if the figures' file is a link
  that's kept in the folder. Nothing is lost. The message speaks of package.stet, but all you need
  is a copy in place of the link.
- The program can't see above the folder that you give it. So if you name a new folder inside an
  edition's, it's made there, beside the edition's files.

## What's proved
`stet prove` shows that these hold for every input. It takes the libraries on trust, such as the
standard library's sort.

**The figures.** If a file is accepted, each row below its first that isn't blank is one figure, in
order, and no account is repeated. The proof starts from the rows that the CSV library finds.

**The outline.** Adding, moving, renaming or turning a heading, or making it a note, leaves each
account on its lines. Removing one unplaces just the accounts that had it as a line. Placing or
unplacing an account changes no other. A new heading's id differs from the others in its outline.

Carrying a section changes no account's lines and no other carry. Pinning or unpinning a heading
changes no account's lines, no carry and no other pin. Removing a heading ends just the carries from
it and to it, and takes away just its own pin. Every other edit keeps all the carries and pins.

**The numbers.** These hold in both years, for any outline, carries and pins, and any accepted file:
- Each line has exactly the figures that the outline sends to it, and the sections carried to it.
  The other figures are the unplaced ones. A page nets the sections on it that aren't carried, and
  the pages and the unplaced figures together come to the whole file, to the cent.
- A line's number, less those of the sections carried to it, is under a thousand from its own
  figures, allowing for signs. So a line with no figures has exactly their sum.
- Each subtotal and note equals the lines beneath it, both exactly and in thousands.
- Every printed number is less than a thousand from its true value. With no pins, so is each page's
  net, and that of all the pages together, though neither is printed.
- Pins change no exact amount. The step that applies them changes no number in a year where each
  pinned heading would print its nearest anyway.
- If the debits of any run of sections equal its credits, they also do in thousands, even across a
  page break. So memo lines above or below a balance sheet can't unbalance it. A run is a series of
  sections that follow one another, counting only those that aren't carried, or only those carried
  to one line.
- Both years are worked out from the same outline, in which a figure's line depends only on its
  account and its sign.
- Working them out always finishes, and can't overflow.

**The warnings.** If any page doesn't net to zero, the first such page is found, with a year in
which it's out. Every pinned number that isn't its nearest thousand is found, and no other.

**The notes.** These proofs start from the earlier edition as it's loaded. They match years by the
rule under "Next year", and take two headings to be the same if their ids are.
- The reclassified amounts are just those, other than zero, whose line has changed, in either year.
  Each is found once, with the line that it left and the line that it's on.
- The restated figures are just those that differ in a year that both editions show.
- So in such a year, a published amount other than zero can't change, go or move without being
  found.
- Each heading of either edition is found to be kept, added or removed.
- The carries that are found to have begun or ended are just those that only one edition has.

**The folder.** The program only creates and locks it, saves outline.json, and publishes. Publishing
asks the library for one new folder, synced to disk, and never to replace one. The working folder is
never created, saved in or published in until it has passed the check for an edition.

## What's checked as it runs
The outline's shape and ids are checked after every edit to its headings, and when it's loaded. So
are its carries: each is from a section to a line, and there's no loop. A loaded outline is checked
to have no pinned page, and an edition's saved numbers to be for its headings. An edition's files
are checked against its checksums, if it has them, whenever they're read.

## What's only tested
`stet test --scripts` tries the rest on chosen and generated cases.

**The figures.** Tests cover choosing the separator, tidying a cell's spaces, reading its digits as
an amount, and accepting a valid file.

**The outline.** Tests cover where a moved heading ends up, and that a carry is refused only if it
would make a loop or isn't from a section.

**The numbers.** Which way each number is rounded, within the proved rules, is compared with a plain
model. That checks that a year which balances when it's rounded page by page keeps those numbers,
and the same for the sections that are carried to a line. A slow model checks that a pin holds
whenever the rules and the other pins allow, and which numbers give way to it. It tries every
rounding of small generated years, and has to choose the same one.

**The statement's text.** Tests read it back and add it up, for generated outlines, carries and
pins. They do the same for a ledger of 50,000 figures, also along a chain of 1,000 carries and with
every heading pinned.

**The warnings.** Tests check that all four are shown, and that `p` warns just when the figures'
file has changed, for generated series of changes.

**The notes.** A test reads all of a note's text back for generated pairs of editions, with the year
rolled over or not, and compares it with a plain model and with the two printed statements. That
covers how a kept heading has changed, the printed numbers that differ, and the years that were
matched or left out. Other tests check which edition is last year's, for generated series of drafts
and withdrawals, and which headings are matched when copies of the outline are put back. That a new
id differs from those in other copies rests on chance: the odds that two given headings draw the
same one are 1 in 9,000,000,000,000,000.

**The screen.** Tests check what it shows, that the keys and undo make the edit that was asked for,
and which figures `/` picks, for generated names with numbers in them.

**The folder.** Tests check that an edition's folder is recognized, that an edition is saved whole
or not at all, and that it's loaded as it was published. They include a kill, a full disk, a failed
sync, a power cut while publishing, and two runs at once. If any one of an edition's files is lost,
cut or altered, either that file is named or the next edition is just the same.
