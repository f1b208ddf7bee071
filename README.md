# Financial Statement Outliner

A full-screen terminal program that arranges year-end figures into a statement in thousands. You
move the figures under lines, subtotals and notes. It groups last year's the same way, shares out
the rounding so that the columns add up, and saves each edition with a note of what was reclassified.

## Try it
    stet build
    mkdir -p tmp/hydro && cp example/outline.json tmp/hydro/
    tmp/main example/figures.csv tmp/hydro

That's a small hydropower company's finished outline. Name a new folder to start an empty one.

1. Press `v` to preview the statement, and Esc to go back. Press `p` and `y` to publish it.
2. Type `/hedging` and Enter to pick that figure, and `m`, `other rev` and Enter to move it.
3. Press `w` to see what that reclassifies, then Esc, `p` and `y` to publish again, and `q` to quit.
4. Read statement.txt and reclassified.txt in tmp/hydro/edition-2.

Next year, run it on the same folder with the new figures. The outline carries over.

## The figures
A CSV file in UTF-8, with the two years named in its first row. As in a trial balance, debits are
positive and credits are negative. A blank is zero. Semicolons and decimal commas work too.

    account,name,2026,2025
    1920,Operating account,42187330.15,-12639488.70
    3110,Guarantees of origin,-12000000.00,

## The main keys
`?` lists them all. The outline is saved as you go.

| Key | What it does |
|-|-|
| arrows | Select a row, and open or close a heading |
| `l` `s` `n` | Add a line, a subtotal or a note |
| `[` `]` `<` `>` | Move a heading up, down, out or in |
| Space, `/` | Pick figures by hand, or by account or name |
| `m` | Move the picked figures, or else the selected figure or heading |
| `c` `d` | Mark the line that a figure goes under in a year when it's a credit, or a debit |
| `-` | Print a section's credits as positive, as for income or liabilities |
| `x` `u` `U` | Remove, undo and redo |
| `v` `w` `p` | Preview the statement, preview the note, and publish both |

## What's proved
These hold for the numbers that are worked out from any outline and any figures:
- Each line has exactly the figures that the outline sends to it, and the rest are the unplaced
  ones. The pages and the unplaced figures together come to the whole file, to the cent.
- Each subtotal and note equals the lines beneath it, both exactly and in thousands.
- Every number is less than a thousand from its true value.
- Both years are worked out from the same outline, in which a figure's line depends only on its
  account and its sign.
- An amount that has left the line where the last edition had it is among the reclassified ones.
  Looking up the last edition's amounts is only tested.

## What's only tested
- Reading the CSV file, and laying the numbers and the note out as text. Tests read the printed
  text back and add it up, for generated outlines and for a ledger of 50,000 figures.
- That a balance sheet which balances also does so in print.
- The rest of the note: changed headings, source figures and printed numbers.
- The screen, the keys, moving headings and undo.
- Saving, including a kill, a full disk, a power cut while publishing, and two runs at once.

The outline's shape is checked after every edit to its headings, and when it's loaded. Sums are
checked for overflow as they run, and a file that's large enough to cause one is refused.
