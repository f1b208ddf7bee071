import ./heading { Kind }
import ./outline { Outline, Placement }
import ./samples { figures_of, outline_of, position, put }

test "pages, notes and unplaced figures are laid out" {
  var outline = outline_of("Profit(#Sales(Spot Fixed) Wages)", "Cash Equity")
  for (account, line) in [("1", "Spot"), ("2", "Fixed"), ("3", "Wages"), ("4", "Cash")] {
    put(edit outline, account, line)
  }

  outline.flip_signs(position(outline, "Profit"))
  figures = figures_of([
    "1,,-1200400,-900000",
    "2,,-300450,0",
    "3,,100100,400",
    "4,,2500,-2500",
    "5,Suspense,12.34,-1000",
  ])
  expect statement_text(Statement.new(outline, figures)) == """
    Income statement

    Amounts in thousands                              Note        2026        2025
    ------------------------------------------------------------------------------
    Profit                                                       1,401         900
      Sales                                              1       1,501         900
      Wages                                                       -100           0
    \x0c
    Balance sheet

    Amounts in thousands                              Note        2026        2025
    ------------------------------------------------------------------------------
    Cash                                                             3          -2

    Equity                                                           0           0
    \x0c
    Note 1: Sales

    Amounts in thousands                              Note        2026        2025
    ------------------------------------------------------------------------------
    Sales                                                        1,501         900
      Spot                                                       1,200         900
      Fixed                                                        301           0
    \x0c
    Unplaced figures, which aren't counted above

    Exact amounts      2026         2025
    ------------------------------------
    5 Suspense     12.34 Dr  1,000.00 Cr

    """
}

// What follows reads the printed text as an auditor would, knowing only where each figure was put.

type NewHeading { near: u8, kind: Kind, flips: Bool }
type NewFigure { current: i16, previous: i16, line: u8?, credit_line: u8? }
type PrintedRow { title: Text, indent: Int, has_note: Bool, numbers: [Int; 2] }

// Headings are titled h0, h1 and so on.
fn grown(additions: [NewHeading]) -> Outline {
  var outline = outline_of("h0(h1 #h2(h3))")
  for index, addition in additions.first_items(30) {
    at = outline.add(Int(addition.near) % outline.headings.size, addition.kind, "h{index + 4}")
    if addition.flips and addition.kind is not :page { outline.flip_signs(at) }
  }

  outline
}

fn printed_rows(text: Str) -> List<PrintedRow> {
  text.lines().filter_map(line => {
    words = line.words().list()
    if words.size < 3 or not words[0].starts_with("h") { return none }
    PrintedRow {
      title: words[0],
      indent: line.size - line.trim_start().size,
      has_note: words.size == 4,
      numbers: [read_number(words[words.size - 2]), read_number(words[words.size - 1])],
    }
  })
}

fn read_number(word: Str) -> Int { word.replace(",", "").to_int() else panic("it's a number") }

fn is_within(headings: [Heading], line: Size, top: Size) -> Bool {
  top <= line and headings[top + 1..line + 1].all(each => each.depth > headings[top].depth)
}

test "the printed text adds up, and is close to the figures" (
  additions: List<NewHeading>,
  entries: List<NewFigure>,
) {
  var outline = grown(additions), rows = List<Text>(), lines = List<Size>()
  for at, each in outline.headings {
    if each.kind is :line { lines.push(at) }
  }

  var counted = List<(Size, Size, Int)>()  // the year, the line and the amount
  for account, entry in entries {
    amounts = [Int(entry.current) * 50, Int(entry.previous) * 137]
    rows.push("a{account},name,{amounts[0]},{amounts[1]}")
    line = entry.line else continue
    debit = lines[Int(line) % lines.size]
    credit = lines[Int(entry.credit_line else line) % lines.size]
    outline.place("a{account}", Placement { debit, credit })
    for year, amount in amounts {
      counted.push((year, if amount < 0 { credit } else { debit }, amount))
    }
  }

  text = statement_text(Statement.new(outline, figures_of(rows.map(row => row[..]))))
  for account, entry in entries {
    expect text.count("a{account} name") == Int(entry.line is none)
    row = text.lines().first_where(line => line.starts_with("a{account} name")) else continue
    expect samples.exact_cents(row) == [Int(entry.current) * 5000, Int(entry.previous) * 13_700]
  }

  // A note's number leads to its table, which is the only one with that number.
  for line in text.lines() {
    [title, note, _, _] = line.words().list() else continue
    if not title.starts_with("h") { continue }
    expect text.count("Note {note}: ") == 1 and text.contains("Note {note}: {title}\n")
  }

  printed = printed_rows(text)
  for each in outline.headings {
    times = match each.kind {
      :page => 0
      :note => 2
      else => 1
    }

    expect printed.count(row => row.title == each.title) == times
  }

  for index, row in printed {
    at = position(outline, row.title)
    sign = if outline.headings[at].positive_side is :credit { -1 } else { 1 }
    below = printed[index + 1..]
    beneath = below[..below.find_where(other => other.indent <= row.indent) else below.size]
    for year in 0..2 {
      truth = counted.sum(item => {
        if item.0 == year and is_within(outline.headings, item.1, at) { item.2 } else { 0 }
      })

      expect (row.numbers[year] * 1000 - sign * truth).abs() < 1000
      if outline.is_line(at) or row.has_note { continue }
      expect row.numbers[year]
        == beneath.sum(part => if part.indent == row.indent + 2 { part.numbers[year] } else { 0 })
    }
  }
}
