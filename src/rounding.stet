// Rounds one year's column to thousands so that it still adds up.
//
// The grand total is rounded to the nearest thousand. Then, from the top down, the parts of each
// subtotal are made to meet it, by rounding the other way those that were closest to halfway.
// A page's parts, which are sections, also have to balance wherever they do so exactly. If sharing
// out page by page doesn't achieve that, they're rounded by their running total instead.
//
// A carried section is a part of its line, and not of its page. Whatever else a line comes to is
// its own figures, which are one more part.
import ./money { Money, max_volume }
import ./spans { Goal, Shifts, Span }

part rounding/pins, rounding/pin_spans, rounding/runs, proofs/pins, proofs/rounding, proofs/runs

const cents_per_unit = 100_000

// A cell's level is the number of steps that its amount takes to reach a page, as `carry.levels`
// counts them. So it's 1 for a section, unless that's carried.
pub data Cell {
  parent: Size?,  // the heading that counts it, or none for a page
  level: Size,
  is_sum_of_parts: Bool,  // true of all but a line, which may have figures of its own
  exact: Money,
  rounded: Int = 0,
}

pub spec fn exact_under(cells: [Cell], parent: Size?) -> Int {
  cells.sum(cell => if cell.parent == parent { cell.exact.units } else { 0 })
}

pub spec fn rounded_under(cells: [Cell], parent: Size?) -> Int {
  cells.sum(cell => if cell.parent == parent { cell.rounded } else { 0 })
}

// The cents in a subtotal's parts, ignoring their signs. No running total of them can be larger.
pub spec fn volume_under(cells: [Cell], parent: Size?) -> Int {
  cells.sum(cell => if cell.parent == parent { cell.exact.units.abs() } else { 0 })
}

// The cents in a cell that aren't in its parts.
pub spec fn own_cents(cells: [Cell], at: Size) -> Int {
  require at < cells.size

  cells[at].exact.units - exact_under(cells, at)
}

pub spec fn is_within(cells: [Cell], limit: Int) -> Bool {
  (every parent: Size? { volume_under(cells, parent) <= limit }) and every at in 0..cells.size {
    volume_under(cells, at) + own_cents(cells, at).abs() <= limit
  }
}

pub spec fn is_within_limit(cells: [Cell]) -> Bool { is_within(cells, max_volume.units) }

// The number is less than a thousand from the true value, which is in cents.
pub spec fn is_close(thousands: Int, cents: Int) -> Bool {
  -100_000 < thousands * 100_000 - cents < 100_000
}

// The cells at the top are pages, and any other's level is one more than its parent's. A page's
// parts come after it, and before the next page.
pub spec fn is_in_reading_order(cells: [Cell]) -> Bool {
  every at, cell in cells {
    if cell.parent is some(parent) {
      parent < cells.size
        and cell.level == cells[parent].level + 1
        and (cell.level > 1
          or (parent < at and every between in parent + 1..at { cells[between].level > 0 }))
    } else {
      cell.level == 0 and cell.is_sum_of_parts
    }
  }
}

pub spec fn is_exactly_added_up(cells: [Cell]) -> Bool {
  every at, cell in cells {
    if cell.is_sum_of_parts { cell.exact.units == exact_under(cells, at) }
  }
}

pub spec fn pages_add_up(cells: [Cell]) -> Bool {
  every at, cell in cells {
    if cell.level == 0 { cell.rounded == rounded_under(cells, at) }
  }
}

// What a line prints beyond the sections that are carried to it is close to its own figures.
pub spec fn meets_own_figures(cells: [Cell], line: Size) -> Bool {
  line < cells.size
    and is_close(cells[line].rounded - rounded_under(cells, line), own_cents(cells, line))
}

// A cell's parts agree with its number, and a line's balance wherever they do so exactly.
pub spec fn is_settled(cells: [Cell], at: Size) -> Bool {
  require at < cells.size

  if cells[at].is_sum_of_parts {
    cells[at].rounded == rounded_under(cells, at)
  } else {
    meets_own_figures(cells, at) and runs_balance(cells, :parts_of(at))
  }
}

// Wherever the parts so far come to zero, so do their rounded numbers.
spec fn stays_balanced(cells: [Cell], parent: Size?) -> Bool {
  every end in 0..=cells.size {
    if exact_under(cells[..end], parent) == 0 { rounded_under(cells[..end], parent) == 0 }
  }
}

// The lists differ only in their rounded numbers.
pub spec fn same_amounts(a: [Cell], b: [Cell]) -> Bool {
  a.size == b.size and every at in 0..a.size {
    a[at].parent == b[at].parent
      and a[at].level == b[at].level
      and a[at].is_sum_of_parts == b[at].is_sum_of_parts
      and a[at].exact == b[at].exact
  }
}

// No other number is nearer to the true value, and one that's as near is nearer to zero.
pub spec fn is_nearest_to(thousands: Int, cents: Int) -> Bool {
  error = (thousands * 100_000 - cents).abs()
  error < 50_000 or (error == 50_000 and (thousands * 100_000).abs() > cents.abs())
}

// A half goes away from zero, so that a debit and a credit of the same size print the same.
pub fn nearest(amount: Money) -> Int {
  require -max_volume <= amount <= max_volume
  claim is_nearest_to(result, amount.units)

  amount.units.sign() * ((amount.units.abs() + cents_per_unit / 2) / cents_per_unit)
}

pub fn total_under(cells: [Cell], parent: Size?) -> Money {
  proved require volume_under(cells, parent) <= max_volume.units
  claim never panics
  claim result.units == exact_under(cells, parent)
  claim result.units.abs() <= volume_under(cells, parent)

  proof running_totals_fit(cells, parent)
  Money.units(cells.sum(cell => if cell.parent == parent { cell.exact.units } else { 0 }))
}

fn printed_under(cells: [Cell], parent: Size?) -> Int {
  proved require volume_under(cells, parent) <= max_volume.units
  proved require every cell in cells { is_close(cell.rounded, cell.exact.units) }
  claim never panics
  claim result == rounded_under(cells, parent)

  proof running_totals_fit(cells, parent)
  cells.sum(cell => if cell.parent == parent { cell.rounded } else { 0 })
}

// What a cell comes to beyond its parts, as one more part that's at its nearest. That's zero unless
// it's a line.
fn own_figures(cells: [Cell], at: Size) -> Cell {
  proved require at < cells.size and is_in_reading_order(cells) and is_within_limit(cells)
  claim never panics
  claim result.parent == at and result.level > 0 and result.exact.units == own_cents(cells, at)
  claim is_close(result.rounded, result.exact.units)

  proof has_a_cell_at_each_level(cells, at)
  exact = cells[at].exact - total_under(cells, at)
  level = cells[at].level + 1
  Cell { parent: at, level, is_sum_of_parts: false, exact, rounded: nearest(exact) }
}

pub fn round(edit cells: List<Cell>) {
  proved require is_in_reading_order(cells) and is_exactly_added_up(cells)
  proved require is_within_limit(cells)
  claim never panics
  claim terminates
  claim same_amounts(cells, old cells)
  claim every cell in cells { is_close(cell.rounded, cell.exact.units) }
  claim every at in 0..cells.size { is_settled(cells, at) }
  claim is_close(rounded_under(cells, none), exact_under(old cells, none))
  claim runs_balance(cells, uncarried)

  round_by_page(edit cells)
  proof same_limits(cells, old cells)
  if not is_balanced(cells, uncarried) { round_by_running_total(edit cells) }
  spec settled = cells
  share_out_sections(edit cells)
  proof same_sections_balance(cells, settled)
}

// Settles the pages and their sections, and leaves every other cell at its nearest.
fn round_by_page(edit cells: List<Cell>) {
  proved require is_in_reading_order(cells) and is_exactly_added_up(cells)
  proved require is_within_limit(cells)
  claim never panics
  claim terminates
  claim same_amounts(cells, old cells)
  claim every cell in cells { is_close(cell.rounded, cell.exact.units) }
  claim pages_add_up(cells)
  claim is_close(rounded_under(cells, none), exact_under(old cells, none))

  round_pages(edit cells)
  for at in 0..cells.size {
    invariant same_amounts(cells, old cells)
    invariant every done in 0..at {
      if cells[done].level == 0 { cells[done].rounded == rounded_under(cells, done) }
    }

    if cells[at].level > 0 { continue }
    proof same_volume(cells, old cells, at)
    share_out_page(edit cells, at, cells[at].rounded)
  }
}

// Makes the pages meet the grand total, and leaves every other cell at its nearest.
pub fn round_pages(edit cells: List<Cell>) {
  proved require is_within_limit(cells)
  claim never panics
  claim terminates
  claim same_amounts(cells, old cells)
  claim every cell in cells { is_close(cell.rounded, cell.exact.units) }
  claim is_close(rounded_under(cells, none), exact_under(old cells, none))

  for edit cell in cells { cell.rounded = nearest(cell.exact) }
  share_out(edit cells, none, nearest(total_under(cells, none)))
}

// Makes all that's beneath the sections meet them.
pub fn share_out_sections(edit cells: List<Cell>) {
  proved require is_in_reading_order(cells) and is_exactly_added_up(cells)
  proved require is_within_limit(cells)
  proved require every cell in cells { is_close(cell.rounded, cell.exact.units) }
  proved require pages_add_up(cells)
  claim never panics
  claim terminates
  claim same_amounts(cells, old cells)
  claim every cell in cells { is_close(cell.rounded, cell.exact.units) }
  claim every at in 0..cells.size { is_settled(cells, at) }
  claim rounded_under(cells, none) == rounded_under(old cells, none)
  claim every at, cell in cells {
    if cell.level <= 1 { cell.rounded == (old cells)[at].rounded }
  }

  // A cell is settled before its parts are, so those that are done stay settled.
  order = in_order_of_level(cells)
  for count, at in order {
    invariant same_amounts(cells, old cells) and pages_add_up(cells)
    invariant every cell in cells { is_close(cell.rounded, cell.exact.units) }
    invariant every done in order[..count] { is_settled(cells, done) }
    invariant every index, cell in cells {
      if cell.level <= 1 { cell.rounded == (old cells)[index].rounded }
    }

    invariant rounded_under(cells, none) == rounded_under(old cells, none)

    if cells[at].level == 0 { continue }
    spec before = cells
    proof same_limits(cells, old cells)
    if cells[at].is_sum_of_parts {
      share_out(edit cells, at, cells[at].rounded)
    } else {
      share_out_line(edit cells, at)
    }

    proof others_stay_settled(cells, before, at)
  }
}

// The positions of all the cells, from the pages down.
fn in_order_of_level(cells: [Cell]) -> List<Size> {
  claim never panics
  claim every at in result { at < cells.size }
  claim every at in 0..cells.size { result.has(at) }
  claim every count, at in result {
    every done in result[..count] { cells[done].level <= cells[at].level }
  }

  List.filled_by(cells.size, at => Size(at)).sorted_by(at => cells[at].level)
}

// Makes the sections that are carried to a line, and its own figures, meet it.
fn share_out_line(edit cells: List<Cell>, line: Size) {
  proved require line < cells.size and is_in_reading_order(cells) and is_within_limit(cells)
  proved require every cell in cells { is_close(cell.rounded, cell.exact.units) }
  claim never panics
  claim terminates
  claim same_amounts(cells, old cells)
  claim every cell in cells { is_close(cell.rounded, cell.exact.units) }
  claim meets_own_figures(cells, line) and runs_balance(cells, :parts_of(line))
  claim every at, cell in cells {
    if cell.parent != line { cell.rounded == (old cells)[at].rounded }
  }

  if not cells.any(cell => cell.parent == line) { return }

  // Its own figures are its last part, for as long as it takes to share it out.
  cells.push(own_figures(cells, line))
  share_out(edit cells, line, cells[line].rounded)
  spec with_own = cells
  _ = cells.pop()

  proof same_limits(cells, old cells)

  // What the sections leave of the line's number is the share that its own figures got.
  prove rounded_under(with_own, line) == rounded_under(cells, line) + with_own[cells.size].rounded
  if not is_balanced(cells, :parts_of(line)) { round_carried_by_running_total(edit cells, line) }
}

// Each run of sections that comes to zero is settled by itself, and the rest meet `total`.
fn share_out_page(edit cells: List<Cell>, page: Size, total: Int) {
  proved require is_close(total, exact_under(cells, page))
  proved require every cell in cells { is_close(cell.rounded, cell.exact.units) }
  proved require volume_under(cells, page) <= max_volume.units
  claim never panics
  claim terminates
  claim same_amounts(cells, old cells)
  claim every cell in cells { is_close(cell.rounded, cell.exact.units) }
  claim rounded_under(cells, page) == total
  claim stays_balanced(cells, page)
  claim every at, cell in cells {
    if cell.parent != page { cell.rounded == (old cells)[at].rounded }
  }

  var start = 0, net = 0
  for at in 0..cells.size {
    invariant same_amounts(cells, old cells) and 0 <= start <= at
    invariant net == exact_under((old cells)[..at], page)
    invariant exact_under((old cells)[..start], page) == 0
    invariant every end in 0..=at {
      if exact_under((old cells)[..end], page) == 0 {
        end <= start and rounded_under(cells[..end], page) == 0
      }
    }

    proof running_totals_fit(old cells, page)
    prove exact_under((old cells)[..at + 1], page).abs() <= max_volume.units
    if cells[at].parent == page { net += cells[at].exact.units }
    prove net == exact_under((old cells)[..at + 1], page)
    if net == 0 {
      proof same_totals(cells, old cells, page)
      share_out_between(edit cells, start, at + 1, page, 0)
      start = at + 1
    }
  }

  proof same_totals(cells, old cells, page)
  share_out_between(edit cells, start, cells.size, page, total)
  proof same_totals(cells, old cells, page)
}

// The parts before `start` come to zero, and are left alone.
fn share_out_between(edit cells: List<Cell>, start: Size, end: Size, page: Size, total: Int) {
  proved require start <= end <= cells.size
  proved require exact_under(cells[..start], page) == 0 and rounded_under(cells[..start], page) == 0
  proved require is_close(total, exact_under(cells[..end], page))
  proved require every cell in cells { is_close(cell.rounded, cell.exact.units) }
  proved require volume_under(cells, page) <= max_volume.units
  claim never panics
  claim terminates
  claim same_amounts(cells, old cells)
  claim every cell in cells { is_close(cell.rounded, cell.exact.units) }
  claim rounded_under(cells[..end], page) == total
  claim every done in 0..=start {
    rounded_under(cells[..done], page) == rounded_under((old cells)[..done], page)
  }

  claim every at, cell in cells {
    if cell.parent != page { cell.rounded == (old cells)[at].rounded }
  }

  share_out(edit cells[start..end], page, total)
  proof totals_split(cells, start, end, page)
}

// Changes the parts of `parent` by one each until they come to `total`.
pub fn share_out(edit cells: [Cell], parent: Size?, total: Int) {
  proved require is_close(total, exact_under(cells, parent))
  proved require every cell in cells { is_close(cell.rounded, cell.exact.units) }
  proved require volume_under(cells, parent) <= max_volume.units
  claim never panics
  claim terminates
  claim same_amounts(cells, old cells)
  claim every cell in cells { is_close(cell.rounded, cell.exact.units) }
  claim rounded_under(cells, parent) == total
  claim every at, cell in cells {
    if cell.parent != parent { cell.rounded == (old cells)[at].rounded }
  }

  claim every other: Size? {
    if other != parent {
      rounded_under(cells, other) == rounded_under(old cells, other)
    }
  }

  var gap = total - printed_under(cells, parent)
  while gap != 0 {
    invariant gap == total - rounded_under(cells, parent)
    decreases gap.abs()

    proof some_part_can_give(cells, parent)
    step = gap.sign()
    at = cells.find_max_by(cell => pull(cell, parent, step)) else panic("a gap comes from a part")
    prove pull(cells[at], parent, step) > 0
    cells[at].rounded += step
    gap -= step
  }
}

// How far a part's true value lies beyond its rounded one, in the direction of `step`.
fn pull(cell: Cell, parent: Size?, step: Int) -> i128 {
  if cell.parent != parent { return 0 }
  shortfall = i128(cell.exact.units) - i128(cell.rounded) * cents_per_unit
  if step > 0 { shortfall } else { -shortfall }
}
