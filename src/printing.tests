import ./heading { Kind }
import ./outline { Outline, Placement }
import ./samples {
  carried_outline, carry_to, example, figures_of, open_year, outline_of, position, put,
  squeezed_rows,
}

test "pages, notes and unplaced figures are laid out" {
  var outline = outline_of("Profit(#Sales(Spot Fixed) Wages)", "Cash Equity")
  for (account, line) in [("1", "Spot"), ("2", "Fixed"), ("3", "Wages"), ("4", "Cash")] {
    put(edit outline, account, line)
  }

  outline.flip_signs(position(outline, "Profit"))
  figures = figures_of([
    "1,,-1200400,-900000",
    "2,,-300450,0",
    "3,,100100,400",
    "4,,2500,-2500",
    "5,Suspense,12.34,-1000",
  ])
  expect statement_text(Statement.new(outline, figures)) == """
    Income statement

    Amounts in thousands                              Note        2026        2025
    ------------------------------------------------------------------------------
    Profit                                                       1,401         900
      Sales                                              1       1,501         900
      Wages                                                       -100           0
    \x0c
    Balance sheet

    Amounts in thousands                              Note        2026        2025
    ------------------------------------------------------------------------------
    Cash                                                             3          -2

    Equity                                                           0           0
    \x0c
    Note 1: Sales

    Amounts in thousands                              Note        2026        2025
    ------------------------------------------------------------------------------
    Sales                                                        1,501         900
      Spot                                                       1,200         900
      Fixed                                                        301           0
    \x0c
    Unplaced figures, which aren't counted above

    Exact amounts      2026         2025
    ------------------------------------
    5 Suspense     12.34 Dr  1,000.00 Cr

    """
}

test "a note inside a note takes one row there, and has a table of its own" {
  var outline = outline_of("#Revenue(#Power(Spot Fixed) Rent)")
  for title in ["Spot", "Fixed", "Rent"] { put(edit outline, title, title) }
  closing = figures_of(["Spot,,1400,", "Fixed,,1400,", "Rent,,300,"])
  rows = squeezed_rows(statement_text(Statement.new(outline, closing)))
  expect rows.filter(row => row.ends_with(" 0") or row.starts_with("Note ")) == [
    "Revenue 1 3 0",
    "Note 1: Revenue",
    "Revenue 3 0",
    "Power 2 3 0",
    "Rent 0 0",
    "Note 2: Power",
    "Power 3 0",
    "Spot 2 0",
    "Fixed 1 0",
  ]
}

test "dashes lead from a section to the line that it's carried to, if that's next" {
  var outline = carried_outline()
  _ = outline.add(position(outline, "Balance sheet"), :line, "Total")
  outline.flip_signs(position(outline, "Total"))
  carry_to(edit outline, "Equity", "Total")
  expect statement_text(Statement.new(outline, figures_of(open_year))) == """
    Income statement

    Amounts in thousands                              Note        2026        2025
    ------------------------------------------------------------------------------
    Sales                                                          901         300

    Wages                                                          400         400
                                                            ----------  ----------
    Profit                                                         501        -100
    \x0c
    Balance sheet

    Amounts in thousands                              Note        2026        2025
    ------------------------------------------------------------------------------
    Assets                                                       1,501         900

    Equity                                                       1,501         900
      Capital                                                    1,000       1,000
      Result                                                       501        -100
                                                            ----------  ----------
    Total                                                        1,501         900

    """
}

// The rows of dashes that the statement has once section a is carried to line b.
fn dashes_in(first_page: Str, second_page: Str = "") -> List<Text> {
  var outline = outline_of(first_page, second_page)
  put(edit outline, "1", "b")
  carry_to(edit outline, "a", "b")
  text =
    statement_text(Statement.new(outline, figures_of(["1,,123456789000,0"], "2026,2025 restated")))
  text.lines()
    .filter(line => line.starts_with(" ") and line.contains("--"))
    .map(line => Text(line.trim()))
}

test "dashes are as wide as their columns, and no other carry has any" {
  expect dashes_in(each("a b", "#a(c) b")) == ["-----------  -------------"]
  expect dashes_in(each("b a", "a c b", "a C(b)", "a #C(b)")).is_empty()
  expect dashes_in("a", "b").is_empty()
}

test "the example reads down to a profit that's carried into equity" {
  (outline, closing) = example()
  statement = Statement.new(outline, closing)
  expect statement.first_unbalanced_page() is none and statement.unplaced().is_empty()

  rows = squeezed_rows(statement_text(statement))

  // 902,232,703.32 gives way to the operating profit.
  expect rows[4] == "Revenue 1 902,232 797,355"
  expect rows.has(
    each(
      "Profit for the year 218,073 157,065",
      "Retained earnings 681,850 441,517",
      "Assets 3,590,789 3,297,179",
      "Equity and liabilities 3,590,789 3,297,179",
    )
  )
}

// What follows reads the printed text as an auditor would, knowing only where each figure was put
// and where each section was carried.

type NewHeading { near: u8, kind: Kind, flips: Bool, is_pinned: Bool }
type NewFigure { current: i16, previous: i16, line: u8?, credit_line: u8? }
type PrintedRow { title: Text, indent: Int, has_note: Bool, numbers: [Int; 2] }

// Every title begins with h.
fn grown(additions: [NewHeading]) -> Outline {
  var outline = outline_of("h0(h1 #h2(h3))", "ha hb(hc) hd")
  for index, addition in additions.first_items(30) {
    at = outline.add(Int(addition.near) % outline.headings.size, addition.kind, "h{index + 4}")
    if addition.flips and addition.kind is not :page { outline.flip_signs(at) }
    if addition.is_pinned and addition.kind is not :page { outline.toggle_pin(at) }
  }

  outline
}

fn printed_rows(text: Str) -> List<PrintedRow> {
  text.lines().filter_map(line => {
    words = line.words().list()
    if words.size < 3 or not words[0].starts_with("h") { return none }
    PrintedRow {
      title: words[0],
      indent: line.size - line.trim_start().size,
      has_note: words.size == 4,
      numbers: [read_number(words[words.size - 2]), read_number(words[words.size - 1])],
    }
  })
}

fn read_number(word: Str) -> Int { word.replace(",", "").to_int() else panic("it's a number") }

fn is_within(headings: [Heading], line: Size, top: Size) -> Bool {
  top <= line and headings[top + 1..line + 1].all(each => each.depth > headings[top].depth)
}

// Tries each carry, and returns the line of each section that ends up with one.
fn carry_some(edit outline: Outline, lines: [Size], tries: [(u8, u8)]) -> Map<Size, Size> {
  sections = List
    .filled_by(outline.headings.size, at => Size(at))
    .filter(at => outline.headings[at].depth == 1)
  var carried = Map<Size, Size>()
  for (from, to) in tries {
    (section, line) = (sections[Int(from) % sections.size], lines[Int(to) % lines.size])
    outline.carry(section, line) catch _ { continue }
    carried[section] = line
  }

  carried
}

// Whether a line's figures are part of a heading, directly or by being carried there.
fn reaches(headings: [Heading], carried: Map<Size, Size>, line: Size, top: Size) -> Bool {
  is_within(headings, line, top)
    or carried.any(
      (section, next) => is_within(headings, line, section)
        and reaches(headings, carried, next, top)
    )
}

fn sign_of(each: Heading) -> Int {
  if each.positive_side is :credit { -1 } else { 1 }
}

test "the printed text adds up, and is close to the figures" (
  additions: List<NewHeading>,
  entries: List<NewFigure>,
  carries: List<(u8, u8)>,
) {
  var outline = grown(additions), rows = List<Text>(), lines = List<Size>()
  for at, each in outline.headings {
    if each.kind is :line { lines.push(at) }
  }

  carried = carry_some(edit outline, lines, if each(false, true) { carries } else { [] })
  var counted = List<(Size, Size, Int)>()  // the year, the line and the amount
  for account, entry in entries {
    amounts = [Int(entry.current) * 50, Int(entry.previous) * 137]
    rows.push("a{account},name,{amounts[0]},{amounts[1]}")
    line = entry.line else continue
    debit = lines[Int(line) % lines.size]
    credit = lines[Int(entry.credit_line else line) % lines.size]
    outline.place("a{account}", Placement { debit, credit })
    for year, amount in amounts {
      counted.push((year, if amount < 0 { credit } else { debit }, amount))
    }
  }

  text = statement_text(Statement.new(outline, figures_of(rows)))
  for account, entry in entries {
    expect text.count("a{account} name") == Int(entry.line is none)
    row = text.lines().first_where(line => line.starts_with("a{account} name")) else continue
    expect samples.exact_cents(row) == [Int(entry.current) * 5000, Int(entry.previous) * 13_700]
  }

  // A note's number leads to its table, which is the only one with that number.
  for line in text.lines() {
    [title, note, _, _] = line.words().list() else continue
    if not title.starts_with("h") { continue }
    expect text.count("Note {note}: ") == 1 and text.contains("Note {note}: {title}\n")
  }

  printed = printed_rows(text)
  for each in outline.headings {
    times = match each.kind {
      :page => 0
      :note => 2
      else => 1
    }

    expect printed.count(row => row.title == each.title) == times
  }

  for index, row in printed {
    at = position(outline, row.title)
    sign = sign_of(outline.headings[at])
    below = printed[index + 1..]
    beneath = below[..below.find_where(other => other.indent <= row.indent) else below.size]
    for year in 0..2 {
      truth = counted.sum(item => {
        if item.0 == year and reaches(outline.headings, carried, item.1, at) { item.2 } else { 0 }
      })

      expect (row.numbers[year] * 1000 - sign * truth).abs() < 1000
      if outline.is_line(at) {
        own = counted.sum(item => if item.0 == year and item.1 == at { item.2 } else { 0 })
        received = carried.keys().filter(from => carried[from] == at).sum(from => {
          section = outline.headings[from]
          shown =
            printed.first_where(other => other.title == section.title) else panic("it's printed")
          sign_of(section) * shown.numbers[year]
        })

        expect ((sign * row.numbers[year] - received) * 1000 - own).abs() < 1000
      }

      if outline.is_line(at) or row.has_note { continue }
      expect row.numbers[year]
        == beneath.sum(part => if part.indent == row.indent + 2 { part.numbers[year] } else { 0 })
    }
  }
}
