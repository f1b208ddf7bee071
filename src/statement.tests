import ./samples {
  carried_outline, carry_to, figures_of, open_year, outline_of, position, put, uncarried_outline,
  with_pins,
}

fn Statement.numbers(self, title: Str) -> (Int, Int) {
  at = position(@outline, title)
  (@current[at].rounded, @previous[at].rounded)
}

test "each year of a marked account goes by its own sign" {
  var outline = outline_of("Assets(Cash) Debts(Overdraft)")
  put(edit outline, "1920", "Cash", if_credit: "Overdraft")
  put(edit outline, "1930", "Cash")
  outline.flip_signs(position(outline, "Debts"))
  statement = Statement.new(outline, figures_of(["1920,,5000,-2000", "1930,,1000,-7000"]))
  expect statement.numbers("Assets") == (6, -7)
  expect statement.numbers("Debts") == (0, 2)
}

test "an unplaced figure is listed and isn't counted" {
  var outline = outline_of("Cash")
  put(edit outline, "1920", "Cash")
  put(edit outline, "closed", "Cash")
  statement = Statement.new(outline, figures_of(["1920,,5000,0", "3000,,9000,0", "4000,,0,0"]))
  expect statement.numbers("Cash") == (5, 0)
  expect statement.unplaced().map(figure => figure.account) == ["3000", "4000"]
}

test "a balance sheet that balances does so in print" (assets: List<i32>, debts: List<i32>) {
  var outline = outline_of("Assets(a b #c(d e))", "Claims(f g(h i) Equity)")
  outline.flip_signs(position(outline, "Claims"))
  var rows = List<Text>(), balance = 0
  for (amounts, lines) in [(assets, ["a", "b", "d", "e"]), (debts, ["f", "h", "i", "Equity"])] {
    for at, amount in amounts {
      put(edit outline, "{rows.size}", lines[at % lines.size])
      rows.push("{rows.size},,{amount},{Int(amount) * 100}")
      balance += amount
    }
  }

  put(edit outline, "equity", "Equity")
  rows.push("equity,,{-balance},{balance * -100}")
  statement = Statement.new(outline, figures_of(rows))
  expect statement.numbers("Assets") == statement.numbers("Claims")
}

// The page as a whole balances last year, by a contra account, but not this year.
test "memo lines below a balance sheet don't put it out of balance" {
  var outline = outline_of("", "Assets Claims Pledged Guarantees Contra")
  for each in copy outline.headings[2..] { put(edit outline, each.title, each.title) }
  figures = figures_of([
    "Assets,,1400,1400",
    "Claims,,-1400,-1400",
    "Pledged,,400,300",
    "Guarantees,,400,300",
    "Contra,,0,-600",
  ])
  statement = Statement.new(outline, figures)
  expect statement.numbers("Assets") == (1, 1) and statement.numbers("Claims") == (-1, -1)
}

// Each name is a section with one figure, which is in `year` alone. Credits print as positive.
// Returns the numbers that are printed for them, in order.
fn printed_sections(pages: [List<(Text, Int)>], year: Year) -> List<Int> {
  var outline = Outline.new(), rows = List<Text>(), page = 0
  for number, sections in pages {
    if number == 1 { page = outline.headings.size - 1 }
    if number > 1 { page = outline.add(page, :page, "Page {number}") }
    for (name, amount) in sections {
      at = outline.add(page, :line, name)
      if amount < 0 { outline.flip_signs(at) }
      put(edit outline, name, name)
      rows.push(if year is :current { "{name},,{amount}," } else { "{name},,,{amount}" })
    }
  }

  statement = Statement.new(outline, figures_of(rows))
  statement.column(year).filter(cell => not cell.is_sum_of_parts).map(cell => cell.rounded)
}

const pledges: (Text, Int) = ("Pledges", 300)
const guarantees: (Text, Int) = ("Guarantees", 300)
const total_assets: (Text, Int) = ("Assets", 1_000_400)
const total_claims: (Text, Int) = ("Claims", -1_000_400)

test "memo lines above a balance sheet don't put it out of balance" {
  year = each(Year.all)
  above = printed_sections([[pledges, guarantees, total_assets, total_claims]], year)
  expect above[2] == above[3]
  expect printed_sections([[total_assets, total_claims, pledges, guarantees]], year)
    == [1000, 1000, 1, 0]
}

test "a balance sheet balances across a page break" {
  year = each(Year.all)
  two_pages = printed_sections([[total_assets], [total_claims, pledges, guarantees]], year)
  expect two_pages[0] == two_pages[1]

  four_pages = printed_sections([[total_assets], [total_claims], [pledges], [guarantees]], year)
  expect four_pages[0] == four_pages[1]
}

test "assets equal equity and liabilities, below memo lines" {
  numbers = printed_sections(
    [[pledges, guarantees, ("Assets", 1_000_800), ("Equity", -500_400), ("Liabilities", -500_400)]],
    each(Year.all),
  )
  expect numbers[2] == numbers[3] + numbers[4]
}

// The amounts are few, so that many runs balance, and they include halves and whole thousands.
type Quarters = Int where -6 <= it <= 6
type NewSection { quarters: Quarters, starts_page: Bool }

fn pages_of(sections: [NewSection]) -> List<List<(Text, Int)>> {
  var pages: List<List<(Text, Int)>> = [[]]
  for at, section in sections.first_items(20) {
    if section.starts_page { pages.push([]) }
    pages[pages.size - 1].push(("s{at}", section.quarters * 250))
  }

  pages
}

fn amounts_of(pages: [List<(Text, Int)>]) -> List<Int> {
  pages.flat_map(page => page.map(section => section.1))
}

fn printed_debits(pages: [List<(Text, Int)>], year: Year) -> List<Int> {
  (amounts, printed) = (amounts_of(pages), printed_sections(pages, year))
  List.filled_by(amounts.size, at => if amounts[at] < 0 { -printed[at] } else { printed[at] })
}

fn has_unbalanced_run(amounts: [Int], thousands: [Int]) -> Bool {
  for end in 0..=amounts.size {
    for start in 0..end {
      if amounts[start..end].sum() == 0 and thousands[start..end].sum() != 0 { return true }
    }
  }

  false
}

test "every run of sections that balances does so in print" (sections: List<NewSection>) {
  pages = pages_of(sections)
  expect not has_unbalanced_run(amounts_of(pages), printed_debits(pages, each(Year.all)))
}

fn nearest_thousand(amount: Int) -> Int { amount.sign() * ((amount.abs() + 500) / 1000) }

fn shared_out(amounts: [Int], total: Int) -> List<Int> {
  var parts = amounts.map(nearest_thousand)
  while parts.sum() != total {
    step = (total - parts.sum()).sign()
    pulls = List.filled_by(parts.size, at => (amounts[at] - parts[at] * 1000) * step)
    parts[pulls.find_max_by(pull => pull) else panic("there's a part")] += step
  }

  parts
}

// A plain model of sharing out page by page, which knows nothing of other runs.
fn shared_out_by_page(pages: [List<(Text, Int)>]) -> List<Int> {
  nets = pages.map(page => page.sum(section => section.1))
  totals = shared_out(nets, nearest_thousand(nets.sum()))
  var thousands = List<Int>()
  for number, page in pages {
    var run = List<Int>()
    for (_, amount) in page {
      run.push(amount)
      if run.sum() == 0 { thousands.append(shared_out(replace(edit run, []), 0)) }
    }

    thousands.append(shared_out(run, totals[number]))
  }

  thousands
}

test "a year that balances when it's shared out by page keeps those numbers" (
  sections: List<NewSection>,
) {
  pages = pages_of(sections)
  by_page = shared_out_by_page(pages)
  if has_unbalanced_run(amounts_of(pages), by_page) { return }
  expect printed_debits(pages, each(Year.all)) == by_page
}

test "the largest amounts that a file may have don't overflow" {
  var outline = outline_of("Total(a b)")
  put(edit outline, "1", "a")
  put(edit outline, "2", "b")
  rows: List<Text> = ["1,,9999999999999500,-9999999999999500", "2,,500,-500"]
  expect Statement.new(outline, figures_of(rows)).numbers("Total")
    == (10_000_000_000_000, -10_000_000_000_000)
}

fn open_books(outline: Outline) -> Statement { Statement.new(outline, figures_of(open_year)) }

test "with no carries, an open year's profit is missing from its equity" {
  statement = open_books(uncarried_outline())
  expect statement.numbers("Sales") == (900, 300) and statement.numbers("Profit") == (0, 0)
  expect statement.numbers("Assets") == (1501, 900) and statement.numbers("Equity") == (1001, 1000)
}

test "a profit that's carried into equity prints the same in both places" {
  statement = open_books(carried_outline())
  expect statement.numbers("Sales") == (901, 300) and statement.numbers("Wages") == (400, 400)
  expect statement.numbers(each("Profit", "Result")) == (501, -100)
  expect statement.numbers("Capital") == (1000, 1000)
  expect statement.numbers(each("Assets", "Equity")) == (1501, 900)

  page = position(statement.outline, each("Income statement", "Balance sheet"))
  expect statement.column(each(Year.all))[page].exact == 0
}

test "a line comes to its own figures and what's carried to it" {
  var outline = carried_outline()
  carry_to(edit outline, "Profit", "Capital")
  statement = open_books(outline)
  expect statement.numbers("Capital") == (1501, 900) and statement.numbers("Result") == (0, 0)
  expect statement.numbers("Profit") == (501, -100)
}

// Returns what's printed for a line, and then for the sections carried to it. All of them have
// debits positive. `beside` is on another line of the same subtotal, which can make this one give
// way.
fn printed_parts(sections: [Int], own: Int, beside: Int = 0) -> List<Int> {
  var outline = outline_of("", "Total(Line Other)")
  var rows: List<Text> = ["Line,,{own},", "Other,,{beside},"]
  for title in ["Line", "Other"] { put(edit outline, title, title) }
  for at, amount in sections {
    _ = outline.add(0, :line, "s{at}")
    put(edit outline, "s{at}", "s{at}")
    carry_to(edit outline, "s{at}", "Line")
    rows.push("s{at},,{amount},")
  }

  statement = Statement.new(outline, figures_of(rows))
  [statement.numbers("Line").0] + List.filled_by(sections.size, at => statement.numbers("s{at}").0)
}

test "carried sections and a line's own figures give way as a subtotal's parts do" {
  expect printed_parts([1300, 1450], 1400) == [4, 1, 2]
  expect printed_parts([1300, 1400], 1450) == [4, 1, 1]
  expect printed_parts([400, 400], 400) == [1, 1, 0]
  expect printed_parts([400, 450], -450, beside: 300) == [1, 0, 1]
}

test "in a closed year, the profit and its transfer print the same" {
  var outline = carried_outline()
  _ = outline.add(position(outline, "Profit"), :line, "Transferred")
  put(edit outline, "2050", "Result")
  put(edit outline, "8960", "Transferred")
  carry_to(edit outline, "Transferred", "Result")
  rows = open_year.map(row => row.replace("1500800", "1700770"))
    + ["2050,Retained,-700420,", "8960,Transfer,500450,"]
  statement = Statement.new(outline, figures_of(rows))
  expect statement.numbers(each("Assets", "Equity")) == (1701, 900)
  expect statement.numbers("Result") == (701, -100) and statement.numbers("Capital") == (1000, 1000)
  expect statement.numbers("Profit") == (500, -100) and statement.numbers("Transferred") == (500, 0)
  expect statement.numbers("Sales") == (900, 300) and statement.numbers("Wages") == (400, 400)
}

test "if a run of carried sections would be out of balance, they follow their running total" {
  expect printed_parts([300, 1450, -1450], 300) == [1, 0, 2, -2]

  // The line gives way here. Its own figures take that if they can, and else its sections do.
  expect printed_parts([1450, -1450], 400, beside: 300) == [1, 1, -1]
  expect printed_parts([1450, -1450, 400], 0, beside: 300) == [1, 2, -2, 1]
}

type Fifties = Int where -30 <= it <= 30
type Carried = List<Fifties> where it.size <= 12

test "a line's parts keep their shares unless that unbalances a run, and credits are as debits" (
  fifties: Carried,
  own: Fifties,
  beside: Fifties,
) {
  // Each section is followed by its opposite in half of the runs.
  sections = if each(false, true) {
    fifties.flat_map(count => [count * 50, count * -50])
  } else {
    fifties.map(count => count * 50)
  }

  printed = printed_parts(sections, own * 50, beside * 50)
  expect not has_unbalanced_run(sections, printed[1..])
  expect printed_parts(sections.map(amount => -amount), own * -50, beside * -50)
    == printed.map(number => -number)

  shares = shared_out(sections + [own * 50], printed[0])[..sections.size]
  if not has_unbalanced_run(sections, shares) { expect printed[1..] == shares }
}

// The numbers of the open year's headings in reading order, from Sales to Result.
fn open_year_with(pins: [Str], year: Year) -> List<Int> {
  open_books(with_pins(carried_outline(), pins))
    .column(year)
    .filter(cell => cell.level > 0)
    .map(cell => cell.rounded)
}

test "a pinned profit prints its nearest in both places, and the capital gives way" {
  expect open_year_with(["Profit"], :current) == [900, 400, 500, 1501, 1501, 1001, 500]
  expect open_year_with(["Profit"], :previous) == open_year_with([], :previous)
}

test "with the capital pinned too, both sides of the balance sheet have to change" {
  expect open_year_with(["Profit", "Capital"], :current) == [900, 400, 500, 1500, 1500, 1000, 500]
}

// The lines of the two pages have these amounts, in order. Returns what all their headings print.
fn printed_with(pins: [Str], amounts: [Int], first_page: Str, second_page: Str = "") -> List<Int> {
  var outline = outline_of(first_page, second_page), rows = List<Text>()
  for at, line in outline.headings.filter(each => each.kind is :line) {
    put(edit outline, line.title, line.title)
    rows.push("{line.title},,{amounts[at]},")
  }

  statement = Statement.new(with_pins(outline, pins), figures_of(rows))
  statement.current.filter(cell => cell.level > 0).map(cell => cell.rounded)
}

test "a pinned half goes away from zero" {
  sign = each(1, -1)
  expect printed_with([], [500 * sign, 600 * sign], "T(a b)") == [sign, 0, sign]
  expect printed_with(["a"], [500 * sign, 600 * sign], "T(a b)") == [sign, sign, 0]
}

test "a total with a pin beneath it doesn't give way if something else can" {
  expect printed_with(["a"], [450, 400, 0, 300], "T(a B(b c) d)") == [1, 0, 1, 1, 0, 0]
  expect printed_with(["a", "c"], [450, 400, 0, 300], "T(a B(b c) d)") == [1, 0, 0, 0, 0, 1]
}

test "if pins can't all hold, the one that's closest to halfway gives way" {
  expect printed_with(["a", "b", "c"], [400, 450, 400], "T(a b c)") == [1, 0, 1, 0]
  expect printed_with(["a", "b", "c"], [400, 400, 400], "T(a b c)") == [1, 1, 0, 0]
  expect printed_with(["T", "a", "b"], [700, 750], "T(a b)") == [2, 1, 1]
}

test "pins don't put a balance sheet out of balance" {
  expect printed_with(["a", "b", "c"], [800, -400, -400], "a", "b c") == [1, -1, 0]
}

test "another page gives way to a pin, but no pin gives way to a net that isn't printed" {
  expect printed_with([], [1400, 1300], "a", "b") == [2, 1]
  expect printed_with(["a"], [1400, 1300], "a", "b") == [1, 2]
  expect printed_with(["a", "b", "c"], [400, 400, 400], "a b c") == [0, 0, 0]
}

test "the other lines of a subtotal are shared out as if the pinned one weren't there" (
  fifties: Carried,
  pinned: Fifties,
) {
  others = fifties.map(count => count * 50)
  titles = List.filled_by(others.size, at => "s{at}").join(" ")
  printed = printed_with(["p"], [pinned * 50] + others, "T(p {titles})")
  expect printed[1] == nearest_thousand(pinned * 50)
  expect printed[2..] == shared_out(others, printed[0] - printed[1])
}
