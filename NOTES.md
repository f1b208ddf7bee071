# Notes

## Open questions
- **Should two numbers with the same true value print the same?** The profit for the year can stand
  in the income statement and again, from another account, in equity. Each is rounded to make its
  own column add up, so they can differ by 1.
- **What is an edition?** Here it's each time that the accountant publishes, whether it's a new
  draft of the same year or the next year's statement.
- **Is "two pages" a limit?** Here it isn't. A new outline has two pages, she can add more, and the
  notes follow them.

## Rules that must always hold
1. Every source figure is counted exactly once, or is listed as unplaced.
2. Each printed subtotal equals the printed lines beneath it.
3. No printed number is a full thousand from its true value.
4. Both years are grouped by the same rules.
5. Everything that was reclassified since the last edition is in the note.
6. An edition is saved whole or not at all, and is never overwritten.
