// Applies an outline to both years' figures, which gives every number that's printed.
import ./figures { Figure, Figures, Year, volume }
import ./heading { Heading }
import ./money { max_volume }
import ./outline { Outline }
import ./rounding { Cell, exact_under, is_close, rounded_under, volume_under }

part proofs/statement

// Each column has a cell for each of the outline's headings.
pub type Statement {
  pub readonly outline: Outline,
  pub readonly figures: Figures,
  current: List<Cell>,
  previous: List<Cell>,
}
  // Each rule holds for both years, by the same outline.
  claim counts_each_figure_once(@current, @outline, @figures.all, :current)
  claim counts_each_figure_once(@previous, @outline, @figures.all, :previous)
  claim adds_up(@current, @outline.headings) and adds_up(@previous, @outline.headings)
  claim stays_close(@current) and stays_close(@previous)
  claim balances(@current, @outline.headings) and balances(@previous, @outline.headings)

pub fn Statement.new(take outline: Outline, take figures: Figures) -> Statement {
  claim never panics
  claim terminates
  claim identical(result.outline, outline) and result.figures == figures

  // Both years are grouped by the same outline.
  claim result.column(:current) == printed_column(outline, figures.all, :current)
  claim result.column(:previous) == printed_column(outline, figures.all, :previous)

  current = printed_column(outline, figures.all, :current)
  previous = printed_column(outline, figures.all, :previous)
  Statement { outline, figures, current, previous }
}

pub fn Statement.column(self, year: Year) -> [Cell] {
  match year {
    :current => @current
    :previous => @previous
  }
}

// The column as this program's first version rounded it, when any section of a page could give way.
pub fn Statement.first_version_column(self, year: Year) -> List<Cell> {
  claim result.size == @outline.headings.size

  var cells = exact_column(@outline, @figures.all, year)
  proof rounding.each_is_within_limit(cells)
  proof follows_outline(cells, @outline)
  rounding.round(edit cells, keeps_balance: false)
  turn_signs(edit cells, @outline.headings)
  cells
}

pub fn Statement.unplaced(self) -> List<Figure> {
  claim every figure in @figures.all {
    result.has(figure) == (@outline.placement(figure.account) is none)
  }

  claim result.sum(figure => figure.current.units)
    == unplaced_total(@outline, @figures.all, :current)
  claim result.sum(figure => figure.previous.units)
    == unplaced_total(@outline, @figures.all, :previous)

  @figures.all.filter(figure => @outline.placement(figure.account) is none)
}

spec fn counts_each_figure_once(
  cells: [Cell],
  outline: Outline,
  figures: [Figure],
  year: Year,
) -> Bool {
  // Each line has just the figures that the rules send to it.
  mirrors(cells, outline.headings)
    and (every at, each in outline.headings {
      if each.kind is :line {
        cells[at].exact.units == signed(each, line_total(outline, figures, year, at))
      }
    })
    // Not a cent is lost or counted twice: the pages and the unplaced figures come to the whole.
    and exact_under(cells, none) + unplaced_total(outline, figures, year)
      == figures.sum(figure => figure.amount(year).units)
}

spec fn adds_up(cells: [Cell], headings: [Heading]) -> Bool {
  cells.size == headings.size and every at, cell in cells {
    match headings[at].kind {
      :line => true
      :subtotal | :note =>
        cell.exact.units == exact_under(cells, at) and cell.rounded == rounded_under(cells, at)
      :page => cell.exact.units == exact_net(cells, headings, at)
        and cell.rounded == rounded_net(cells, headings, at)
    }
  }
}

// Each number is less than a thousand from its true value, and so are all the pages together.
spec fn stays_close(cells: [Cell]) -> Bool {
  (every cell in cells { is_close(cell.rounded, cell.exact.units) })
    and is_close(rounded_under(cells, none), exact_under(cells, none))
}

// Any unbroken run of sections that balances exactly also does in print, wherever it starts and
// whatever pages it's on.
spec fn balances(cells: [Cell], headings: [Heading]) -> Bool {
  cells.size == headings.size and every end in 0..=cells.size {
    every start in 0..=end {
      if exact_run(cells, headings, start, end) == 0 {
        rounded_run(cells, headings, start, end) == 0
      }
    }
  }
}

// The sections among the headings from `start` up to `end`, with debits positive.
spec fn exact_run(cells: [Cell], headings: [Heading], start: Size, end: Size) -> Int {
  range_list(start, min(end, min(cells.size, headings.size))).sum(at => {
    if headings[at].depth == 1 { signed(headings[at], cells[at].exact.units) } else { 0 }
  })
}

spec fn rounded_run(cells: [Cell], headings: [Heading], start: Size, end: Size) -> Int {
  range_list(start, min(end, min(cells.size, headings.size))).sum(at => {
    if headings[at].depth == 1 { signed(headings[at], cells[at].rounded) } else { 0 }
  })
}

// A page's sections may be signed differently, so these add them up with debits positive.
spec fn exact_net(cells: [Cell], headings: [Heading], page: Size) -> Int {
  range_list(0, min(cells.size, headings.size)).sum(at => {
    if cells[at].parent == page { signed(headings[at], cells[at].exact.units) } else { 0 }
  })
}

spec fn rounded_net(cells: [Cell], headings: [Heading], page: Size) -> Int {
  range_list(0, min(cells.size, headings.size)).sum(at => {
    if cells[at].parent == page { signed(headings[at], cells[at].rounded) } else { 0 }
  })
}

// The cents that the rules send to the line at `at`, or to no line if that's none.
spec fn line_total(outline: Outline, figures: [Figure], year: Year, at: Size?) -> Int {
  figures.sum(figure => {
    amount = figure.amount(year)
    if outline.line_for(figure.account, amount) == at { amount.units } else { 0 }
  })
}

spec fn unplaced_total(outline: Outline, figures: [Figure], year: Year) -> Int {
  figures.sum(figure => {
    if outline.placement(figure.account) is none { figure.amount(year).units } else { 0 }
  })
}

// A page has no printed number, and its net amount always has debits positive.
spec fn is_credit_positive(heading: Heading) -> Bool {
  heading.positive_side is :credit and heading.kind is not :page
}

spec fn signed(heading: Heading, number: Int) -> Int {
  if is_credit_positive(heading) { -number } else { number }
}

// The cells are those of these headings.
spec fn mirrors(cells: [Cell], headings: [Heading]) -> Bool {
  cells.size == headings.size and every at, cell in cells {
    cell.parent == heading.parent_of(headings, at)
      and cell.depth == headings[at].depth
      and cell.is_subtotal == (headings[at].kind is not :line)
  }
}

// One year's numbers, rounded, and signed as their sections ask.
fn printed_column(outline: Outline, figures: [Figure], year: Year) -> List<Cell> {
  proved require volume(figures, year) <= max_volume.units
  claim never panics
  claim terminates
  claim counts_each_figure_once(result, outline, figures, year)
  claim adds_up(result, outline.headings)
  claim stays_close(result)
  claim balances(result, outline.headings)

  var cells = exact_column(outline, figures, year)
  proof rounding.each_is_within_limit(cells)
  proof follows_outline(cells, outline)
  rounding.round(edit cells)
  spec unturned = cells

  turn_signs(edit cells, outline.headings)
  proof turned_column_adds_up(cells, unturned, outline)
  proof turning_keeps_pages(cells, unturned, outline)
  proof turned_runs_balance(cells, unturned, outline.headings)
  cells
}

// One year's true values, with debits positive.
fn exact_column(outline: Outline, figures: [Figure], year: Year) -> List<Cell> {
  proved require volume(figures, year) <= max_volume.units
  claim never panics
  claim terminates
  claim mirrors(result, outline.headings) and rounding.is_within_limit(result)
  claim every at, cell in result {
    cell.exact.units
      == if cell.is_subtotal {
        exact_under(result, at)
      } else {
        line_total(outline, figures, year, at)
      }
  }

  claim exact_under(result, none) + unplaced_total(outline, figures, year)
    == figures.sum(figure => figure.amount(year).units)

  var cells = empty_cells(outline.headings)
  count_figures(edit cells, outline, figures, year)
  add_up(edit cells)
  proof top_equals_lines(cells)
  cells
}

fn empty_cells(headings: [Heading]) -> List<Cell> {
  claim mirrors(result, headings)
  claim every cell in result { cell.exact == 0 }

  List.filled_by(headings.size, at => Cell {
    parent: heading.parent_of(headings, at),
    depth: headings[at].depth,
    is_subtotal: headings[at].kind is not :line,
    exact: 0,
  })
}

fn count_figures(edit cells: List<Cell>, outline: Outline, figures: [Figure], year: Year) {
  proved require mirrors(cells, outline.headings)
  proved require every cell in cells { cell.exact == 0 }
  proved require volume(figures, year) <= max_volume.units
  claim never panics
  claim mirrors(cells, outline.headings)
  claim all_volume(cells) <= volume(figures, year)
  claim every at, cell in cells { cell.exact.units == line_total(outline, figures, year, at) }
  claim all_lines(cells) + unplaced_total(outline, figures, year)
    == figures.sum(figure => figure.amount(year).units)

  for done, figure in figures {
    invariant all_lines(cells) + unplaced_total(outline, figures[..done], year)
      == figures[..done].sum(each => each.amount(year).units)
    invariant all_volume(cells) <= volume(figures[..done], year)

    proof each_is_in_volume(cells)
    proof volume_grows(figures, done, year)
    amount = figure.amount(year)
    if outline.line_for(figure.account, amount) is some(line) { cells[line].exact += amount }
  }
}

// Works from the bottom, so that a subtotal's parts are known before it is.
fn add_up(edit cells: List<Cell>) {
  proved require parents_are_subtotals(cells)
  proved require all_volume(cells) <= max_volume.units
  proved require every cell in cells {
    if cell.is_subtotal { cell.exact == 0 }
  }

  claim never panics
  claim rounding.is_within_limit(cells)
  claim same_lines(cells, old cells)
  claim all_lines(cells) == all_lines(old cells)
  claim every at, cell in cells {
    if cell.is_subtotal { cell.exact.units == exact_under(cells, at) }
  }

  for at in reverse 0..cells.size {
    invariant volume_before(cells, at) <= max_volume.units
    invariant every later in at..cells.size { volume_under(cells, later) <= max_volume.units }
    invariant every cell in cells[..at] {
      if cell.is_subtotal { cell.exact == 0 }
    }

    proof volume_splits(cells, at)
    if cells[at].is_subtotal { cells[at].exact = rounding.total_under(cells, at) }
  }
}

fn turn_signs(edit cells: List<Cell>, headings: [Heading]) {
  proved require cells.size == headings.size
  proved require every cell in cells {
    cell.exact.units.abs() <= max_volume.units and is_close(cell.rounded, cell.exact.units)
  }

  claim never panics
  claim is_turned(cells, old cells, headings)

  for at in 0..cells.size {
    if headings[at].positive_side is :credit and headings[at].kind is not :page {
      cells[at].exact = -cells[at].exact
      cells[at].rounded = -cells[at].rounded
    }
  }
}
