pub const text = """
  Getting around
    Up, Down     Select a row. Page Up, Page Down, Home and End go further.
    Right, Left  Open or close a heading. An open line shows its figures.

  Figures
    m            Move the figure under a line.
    c, d         Mark where it goes when it's a credit, or when it's a debit.
    x            Take it off this line. A marked figure stays on its other one.
    Space        Pick it. Then m, c and d apply to all that are picked.
    /            Pick figures by the start of the account, or by name.
    Esc          Let go of the picked figures.

  Headings
    l, s, n      Add a line, a subtotal or a note inside the selected heading,
                 or after it if it's a line.
    P            Add a page.
    r            Rename.
    m            Move it under another heading.
    [, ]         Move it up or down.
    <, >         Move it out of its heading, or into the one above.
    t            Turn a subtotal into a note, or back.
    -            Print credits as positive in this section, or debits again.
    =            Carry this section to a line on any page, or end its carry.
    !            Pin its number to the nearest thousand, or unpin it.
    x            Remove it. Its parts stay, and a line's figures are unplaced.

  The statement
    v            Preview the statement.
    w            Preview the note of what's been reclassified.
    W            Preview the note of what's been reclassified since last year.
    p            Publish all three as a new edition.
    u, U         Undo, and redo.
    q            Quit. The outline is saved as you go.

  A number with a * was rounded the other way, to make its column add up.
  """
