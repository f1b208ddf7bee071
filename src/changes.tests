import ./samples { figures_of, outline_of, position, put }

fn marked_bank() -> Outline {
  var outline = outline_of("Assets(Cash Deposits) Debts(Overdraft)")
  put(edit outline, "1920", "Cash", if_credit: "Overdraft")
  outline
}

fn statement_of(outline: Outline, row: Str, years: Str = "2026,2025") -> Statement {
  Statement.new(outline, figures_of([row], years))
}

fn moves(before: Statement, now: Statement) -> List<Text> {
  reclassified(before, now).map(entry => {
    from = if entry.from is some(at) { before.outline.headings[at].title } else { "unplaced" }
    to = if entry.to is some(at) { now.outline.headings[at].title } else { "unplaced" }
    "{now.figures.year_name(entry.year)} {from} {to}"
  })
}

test "a new rule reclassifies just the years that it affects" {
  before = statement_of(marked_bank(), "1920,,5,-2")
  var outline = marked_bank()
  put(edit outline, "1920", "Cash")
  expect moves(before, statement_of(outline, "1920,,5,-2")) == ["2025 Overdraft Cash"]

  outline.unplace("1920")
  expect moves(before, statement_of(outline, "1920,,5,-2"))
    == ["2026 Cash unplaced", "2025 Overdraft unplaced"]
}

test "a correction that changes a balance's side reclassifies it" {
  before = statement_of(marked_bank(), "1920,,5,2")
  expect moves(before, statement_of(marked_bank(), "1920,,-1,2")) == ["2026 Cash Overdraft"]
}

test "a zero is neither reclassified nor where a later balance comes from" {
  before = statement_of(marked_bank(), "1920,,0,-2")
  expect moves(before, statement_of(marked_bank(), "1920,,-1,0")).is_empty()
}

test "in the next year, only a change of rules reclassifies" {
  before = statement_of(marked_bank(), "1920,,5,-2")
  next_year = statement_of(marked_bank(), "1920,,-9,5", "2027,2026")
  expect moves(before, next_year).is_empty() and restated(before, next_year).is_empty()

  var outline = marked_bank()
  put(edit outline, "1920", "Deposits")
  expect moves(before, statement_of(outline, "1920,,-9,5", "2027,2026"))
    == ["2027 Overdraft Deposits", "2026 Cash Deposits"]
}

test "a line that's renamed or reordered is the same line" {
  var outline = marked_bank()
  outline.rename(position(outline, "Cash"), "Overdraft")
  at = outline.shift(2, :down)
  expect moves(statement_of(marked_bank(), "1920,,5,-2"), statement_of(outline, "1920,,5,-2"))
    .is_empty()
  expect not has_moved(marked_bank(), 2, outline, at)

  moved_to = outline.move_under(at, position(outline, "Debts"))
  expect has_moved(marked_bank(), 2, outline, moved_to)
}

test "an account that has come or gone is restated from or to zero" {
  before = statement_of(marked_bank(), "1920,Bank,5,-2")
  now = statement_of(marked_bank(), "1921,New bank,7,5", "2027,2026")
  expect restated(before, now) == [
    Restated { figure: now.figures.all[0], year: :previous, was: 0, now: 5 },
    Restated { figure: before.figures.all[0], year: :previous, was: 5, now: 0 },
  ]
}
