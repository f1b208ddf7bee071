// Applies an outline to both years' figures, which gives every number that's printed.
import ./carry
import ./figures { Figure, Figures, Year, volume }
import ./heading { Heading }
import ./money { Money, max_volume }
import ./outline { Outline }
import ./rounding { Cell, exact_under, is_close, own_cents, rounded_under, volume_under }

part proofs/statement

// Each column has a cell for each of the outline's headings.
pub type Statement {
  pub readonly outline: Outline,
  pub readonly figures: Figures,
  current: List<Cell>,
  previous: List<Cell>,
}
  // Each rule holds for both years, by the same outline.
  claim counts_each_figure_once(@current, @outline, @figures.all, :current)
  claim counts_each_figure_once(@previous, @outline, @figures.all, :previous)
  claim adds_up(@current, @outline.headings) and adds_up(@previous, @outline.headings)
  claim carries_add_up(@current, @outline, @figures.all, :current)
  claim carries_add_up(@previous, @outline, @figures.all, :previous)
  claim stays_close(@current, @outline.headings) and stays_close(@previous, @outline.headings)
  claim balances(@current, @outline.headings) and balances(@previous, @outline.headings)

pub fn Statement.new(take outline: Outline, take figures: Figures) -> Statement {
  claim never panics
  claim terminates
  claim identical(result.outline, outline) and result.figures == figures

  // Both years are grouped by the same outline.
  claim result.column(:current) == printed_column(outline, figures.all, :current)
  claim result.column(:previous) == printed_column(outline, figures.all, :previous)

  current = printed_column(outline, figures.all, :current)
  previous = printed_column(outline, figures.all, :previous)
  Statement { outline, figures, current, previous }
}

pub fn Statement.column(self, year: Year) -> [Cell] {
  match year {
    :current => @current
    :previous => @previous
  }
}

// A heading's exact amount with debits positive, however its section is signed.
pub fn Statement.balance(self, at: Size, year: Year) -> Money {
  require at < @outline.headings.size

  exact = @column(year)[at].exact
  if @outline.headings[at].has_turned_signs() { -exact } else { exact }
}

pub fn Statement.unplaced(self) -> List<Figure> {
  claim every figure in @figures.all {
    result.has(figure) == (@outline.placement(figure.account) is none)
  }

  claim result.sum(figure => figure.current.units)
    == unplaced_total(@outline, @figures.all, :current)
  claim result.sum(figure => figure.previous.units)
    == unplaced_total(@outline, @figures.all, :previous)

  @figures.all.filter(figure => @outline.placement(figure.account) is none)
}

// The first page that doesn't net to zero, and the first of the two columns where it doesn't.
pub fn Statement.first_unbalanced_page(self) -> (Size, Year)? {
  claim every at, each in @outline.headings {
    if each.kind is :page and (@current[at].exact != 0 or @previous[at].exact != 0) {
      result is some((page, _)) and page <= at
    }
  }

  claim if result is some((page, year)) {
    @outline.headings[page].kind is :page
      and @column(year)[page].exact != 0
      and (year is :current or @current[page].exact == 0)
  }

  for at, each in @outline.headings {
    if each.kind is not :page { continue }
    if @current[at].exact != 0 { return (at, :current) }
    if @previous[at].exact != 0 { return (at, :previous) }
  }

  none
}

// The pinned numbers that had to give way, in reading order.
pub fn Statement.unheld_pins(self) -> List<(Size, Year)> {
  claim every at: Size, year: Year {
    result.has((at, year))
      == (at < @outline.headings.size
        and @outline.headings[at].is_pinned
        and not rounding.is_nearest_to(@column(year)[at].rounded, @column(year)[at].exact.units))
  }

  var unheld = List<(Size, Year)>()
  for at, each in @outline.headings {
    if not each.is_pinned { continue }
    if not @current[at].is_nearest() { unheld.push((at, :current)) }
    if not @previous[at].is_nearest() { unheld.push((at, :previous)) }
  }

  unheld
}

// This must never happen: the profit is one number on its own page, and another in the equity.
pub proof fn arrives_as_it_left(statement: Statement, year: Year, section: Size, line: Size) {
  spec headings = statement.outline.headings

  require section < headings.size and statement.outline.is_line(line)
  require every at in 0..headings.size { (carry.line_of(headings, at) == line) == (at == section) }
  require line_total(statement.outline, statement.figures.all, year, line) == 0

  spec cells = statement.column(year)
  claim signed(headings[line], cells[line].rounded)
    == signed(headings[section], cells[section].rounded)

  lines_have_only_carries(cells, statement.outline, line)
  one_part_is_all(cells, headings, line, section)
}

spec fn counts_each_figure_once(
  cells: [Cell],
  outline: Outline,
  figures: [Figure],
  year: Year,
) -> Bool {
  // Each line has just the figures that the rules send to it, and the sections carried to it.
  mirrors(cells, outline.headings)
    and (every at, each in outline.headings {
      if each.kind is :line {
        signed(each, cells[at].exact.units)
          == line_total(outline, figures, year, at) + exact_net(cells, outline.headings, at)
      }
    })
    // Not a cent is lost or counted twice: the pages and the unplaced figures come to the whole.
    and exact_under(cells, none) + unplaced_total(outline, figures, year)
      == figures.sum(figure => figure.amount(year).units)
}

spec fn adds_up(cells: [Cell], headings: [Heading]) -> Bool {
  cells.size == headings.size and every at, cell in cells {
    match headings[at].kind {
      :line => true
      :subtotal | :note =>
        cell.exact.units == exact_under(cells, at) and cell.rounded == rounded_under(cells, at)
      :page => cell.exact.units == exact_net(cells, headings, at)
        and cell.rounded == rounded_net(cells, headings, at)
    }
  }
}

// A line's number, less those of the sections carried to it, is close to its own figures.
spec fn carries_add_up(cells: [Cell], outline: Outline, figures: [Figure], year: Year) -> Bool {
  cells.size == outline.headings.size and every at, each in outline.headings {
    if each.kind is :line {
      is_close(
        signed(each, cells[at].rounded) - rounded_net(cells, outline.headings, at),
        line_total(outline, figures, year, at),
      )
    }
  }
}

// Each printed number is less than a thousand from its true value. So is each page's net, and that
// of all the pages, unless there are pins, which don't give way to a number that isn't printed.
spec fn stays_close(cells: [Cell], headings: [Heading]) -> Bool {
  has_pins = any each in headings { each.is_pinned }
  cells.size == headings.size
    and (every at, cell in cells {
      (has_pins and headings[at].kind is :page) or is_close(cell.rounded, cell.exact.units)
    })
    and (has_pins or is_close(rounded_under(cells, none), exact_under(cells, none)))
}

// Any run of sections that go to the same place, and that balances exactly, also does in print,
// wherever it starts and whatever pages it's on.
spec fn balances(cells: [Cell], headings: [Heading]) -> Bool {
  balances_at(cells, headings, none) and every line, each in headings {
    if each.kind is :line { balances_at(cells, headings, line) }
  }
}

// This covers the sections that are carried to `line`, or that aren't carried if it's none.
spec fn balances_at(cells: [Cell], headings: [Heading], line: Size?) -> Bool {
  cells.size == headings.size and every end in 0..=cells.size {
    every start in 0..=end {
      if exact_run(cells, headings, line, start, end) == 0 {
        rounded_run(cells, headings, line, start, end) == 0
      }
    }
  }
}

// Those of the sections that are among the headings from `start` up to `end`, with debits positive.
spec fn exact_run(cells: [Cell], headings: [Heading], line: Size?, start: Size, end: Size) -> Int {
  range_list(start, min(end, min(cells.size, headings.size))).sum(at => {
    if goes_to(headings, at, line) { signed(headings[at], cells[at].exact.units) } else { 0 }
  })
}

spec fn rounded_run(
  cells: [Cell],
  headings: [Heading],
  line: Size?,
  start: Size,
  end: Size,
) -> Int {
  range_list(start, min(end, min(cells.size, headings.size))).sum(at => {
    if goes_to(headings, at, line) { signed(headings[at], cells[at].rounded) } else { 0 }
  })
}

spec fn goes_to(headings: [Heading], at: Size, line: Size?) -> Bool {
  at < headings.size and headings[at].depth == 1 and carry.line_of(headings, at) == line
}

// The sections that a page or a line counts may be signed differently, so these add them up with
// debits positive.
spec fn exact_net(cells: [Cell], headings: [Heading], parent: Size) -> Int {
  range_list(0, min(cells.size, headings.size)).sum(at => {
    if cells[at].parent == parent { signed(headings[at], cells[at].exact.units) } else { 0 }
  })
}

spec fn rounded_net(cells: [Cell], headings: [Heading], parent: Size) -> Int {
  range_list(0, min(cells.size, headings.size)).sum(at => {
    if cells[at].parent == parent { signed(headings[at], cells[at].rounded) } else { 0 }
  })
}

// The cents that the rules send to the line at `at`, or to no line if that's none.
spec fn line_total(outline: Outline, figures: [Figure], year: Year, at: Size?) -> Int {
  figures.sum(figure => {
    amount = figure.amount(year)
    if outline.line_for(figure.account, amount) == at { amount.units } else { 0 }
  })
}

spec fn unplaced_total(outline: Outline, figures: [Figure], year: Year) -> Int {
  figures.sum(figure => {
    if outline.placement(figure.account) is none { figure.amount(year).units } else { 0 }
  })
}

// A page has no printed number, and its net amount always has debits positive.
spec fn is_credit_positive(heading: Heading) -> Bool {
  heading.positive_side is :credit and heading.kind is not :page
}

spec fn signed(heading: Heading, number: Int) -> Int {
  if is_credit_positive(heading) { -number } else { number }
}

// The cells are those of these headings.
spec fn mirrors(cells: [Cell], headings: [Heading]) -> Bool {
  cells.size == headings.size and every at, cell in cells {
    cell.parent == carry.counted_in(headings, at)
      and cell.level == (if cell.parent is some(parent) { cells[parent].level + 1 } else { 0 })
      and cell.is_sum_of_parts == (headings[at].kind is not :line)
  }
}

// One year's numbers, rounded, and signed as their sections ask.
fn printed_column(outline: Outline, figures: [Figure], year: Year) -> List<Cell> {
  proved require volume(figures, year) <= max_volume.units
  claim never panics
  claim terminates
  claim counts_each_figure_once(result, outline, figures, year)
  claim adds_up(result, outline.headings)
  claim carries_add_up(result, outline, figures, year)
  claim stays_close(result, outline.headings)
  claim balances(result, outline.headings)

  var cells = exact_column(outline, figures, year)
  proof rounding.each_is_within_limit(cells)
  proof follows_outline(cells, outline)
  spec exact = cells
  rounding.round(edit cells)
  proof rounding.same_shape_and_limits(cells, exact)
  rounding.hold_pins(edit cells, heading.pinned(outline.headings))
  proof rounding.same_own_cents(cells, exact)
  proof pages_are_at_the_top(cells, outline)
  spec unturned = cells

  turn_signs(edit cells, outline.headings)
  proof turned_column_adds_up(cells, unturned, outline)
  proof turned_lines_add_up(cells, unturned, outline)
  proof turning_keeps_pages(cells, unturned, outline)
  proof turned_runs_balance(cells, unturned, outline)
  cells
}

// One year's true values, with debits positive.
pub fn exact_column(outline: Outline, figures: [Figure], year: Year) -> List<Cell> {
  proved require volume(figures, year) <= max_volume.units
  claim never panics
  claim terminates
  claim mirrors(result, outline.headings) and rounding.is_within_limit(result)
  claim rounding.is_exactly_added_up(result)
  claim every at in 0..result.size {
    own_cents(result, at) == line_total(outline, figures, year, at)
  }

  claim exact_under(result, none) + unplaced_total(outline, figures, year)
    == figures.sum(figure => figure.amount(year).units)

  var cells = empty_cells(outline)
  proof zeros_add_up(cells)
  for done, figure in figures {
    invariant mirrors(cells, outline.headings)
    invariant rounding.is_within(cells, volume(figures[..done], year))
    invariant every at in 0..cells.size {
      own_cents(cells, at) == line_total(outline, figures[..done], year, at)
    }

    invariant exact_under(cells, none) + unplaced_total(outline, figures[..done], year)
      == figures[..done].sum(each => each.amount(year).units)

    proof volume_grows(figures, done, year)
    amount = figure.amount(year)
    if outline.line_for(figure.account, amount) is some(line) {
      proof follows_outline(cells, outline)
      proof within_larger(cells, volume(figures[..done], year), max_volume.units)
      proof rounding.each_is_within_limit(cells)
      count(edit cells, line, amount)
    }
  }

  proof subtotals_have_no_figures(outline, figures, year)

  cells
}

fn empty_cells(outline: Outline) -> List<Cell> {
  claim never panics
  claim terminates
  claim mirrors(result, outline.headings)
  claim every cell in result { cell.exact == 0 }

  headings = outline.headings
  levels = carry.levels(headings) else panic("an outline has no loop")
  List.filled_by(headings.size, at => Cell {
    parent: carry.counted_in(headings, at),
    level: levels[at],
    is_sum_of_parts: headings[at].kind is not :line,
    exact: 0,
  })
}

// Adds an amount to a line, and to each heading on its way from there to a page.
fn count(edit cells: List<Cell>, line: Size, amount: Money) {
  proved require line < cells.size and rounding.is_in_reading_order(cells)
  proved require amount.units.abs() <= max_volume.units
  proved require every cell in cells { cell.exact.units.abs() <= max_volume.units }
  claim never panics
  claim terminates
  claim same_shape(cells, old cells)
  claim exact_under(cells, none) == exact_under(old cells, none) + amount.units
  claim every at in 0..cells.size {
    own_cents(cells, at) == own_cents(old cells, at) + if at == line { amount.units } else { 0 }
  }

  // It's added to one part of each heading at most, and to no part of the line.
  claim every parent: Size? {
    volume_under(cells, parent)
      <= volume_under(old cells, parent) + if parent == line { 0 } else { amount.units.abs() }
  }

  var next: Size? = line
  while next is some(at) {
    invariant same_shape(cells, old cells)
      and is_counted_up_to(cells, old cells, line, next, amount.units)
    decreases if next is some(pending) { cells[pending].level + 1 } else { 0 }

    spec before = cells
    cells[at].exact += amount
    proof one_step_up(cells, before, old cells, line, at, amount.units)
    next = cells[at].parent
  }
}

pub fn turn_signs(edit cells: List<Cell>, headings: [Heading]) {
  proved require cells.size == headings.size
  proved require every at, cell in cells {
    cell.exact.units.abs() <= max_volume.units
      and (headings[at].kind is :page or is_close(cell.rounded, cell.exact.units))
  }

  claim never panics
  claim is_turned(cells, old cells, headings)

  for at in 0..cells.size {
    if headings[at].has_turned_signs() {
      cells[at].exact = -cells[at].exact
      cells[at].rounded = -cells[at].rounded
    }
  }
}
