// Rounds one year's column to thousands so that it still adds up.
//
// The grand total is rounded to the nearest thousand. Then, from the top down, the parts of each
// subtotal are made to meet it, by rounding the other way those that were closest to halfway.
import ./money { Money, max_volume }

part proofs/rounding

const cents_per_unit = 100_000

pub data Cell {
  parent: Size?,  // the subtotal that it's part of, or none at the top
  is_subtotal: Bool,
  exact: Money,
  rounded: Int = 0,
}

pub spec fn exact_under(cells: [Cell], parent: Size?) -> Int {
  cells.sum(cell => if cell.parent == parent { cell.exact.units } else { 0 })
}

pub spec fn rounded_under(cells: [Cell], parent: Size?) -> Int {
  cells.sum(cell => if cell.parent == parent { cell.rounded } else { 0 })
}

// The cents in a subtotal's parts, ignoring their signs. No running total of them can be larger.
pub spec fn volume_under(cells: [Cell], parent: Size?) -> Int {
  cells.sum(cell => if cell.parent == parent { cell.exact.units.abs() } else { 0 })
}

pub spec fn is_within_limit(cells: [Cell]) -> Bool {
  every parent: Size? { volume_under(cells, parent) <= max_volume.units }
}

// The number is less than a thousand from the true value, which is in cents.
pub spec fn is_close(thousands: Int, cents: Int) -> Bool {
  -100_000 < thousands * 100_000 - cents < 100_000
}

pub spec fn parents_come_first(cells: [Cell]) -> Bool {
  every at, cell in cells {
    if cell.parent is some(parent) { parent < at }
  }
}

// The lists differ only in their rounded numbers.
pub spec fn same_amounts(a: [Cell], b: [Cell]) -> Bool {
  a.size == b.size and every at in 0..a.size {
    a[at].parent == b[at].parent
      and a[at].is_subtotal == b[at].is_subtotal
      and a[at].exact == b[at].exact
  }
}

// A half goes away from zero, so that a debit and a credit of the same size print the same.
pub fn nearest(amount: Money) -> Int {
  require -max_volume <= amount <= max_volume
  claim -50_000 <= result * 100_000 - amount.units <= 50_000

  amount.units.sign() * ((amount.units.abs() + cents_per_unit / 2) / cents_per_unit)
}

pub fn total_under(cells: [Cell], parent: Size?) -> Money {
  proved require volume_under(cells, parent) <= max_volume.units
  claim never panics
  claim result.units == exact_under(cells, parent)
  claim result.units.abs() <= volume_under(cells, parent)

  proof running_totals_fit(cells, parent)
  Money.units(cells.sum(cell => if cell.parent == parent { cell.exact.units } else { 0 }))
}

pub fn round(edit cells: List<Cell>) {
  proved require parents_come_first(cells)
  proved require every at, cell in cells {
    if cell.is_subtotal { cell.exact.units == exact_under(cells, at) }
  }

  proved require is_within_limit(cells)
  claim never panics
  claim terminates
  claim same_amounts(cells, old cells)
  claim every cell in cells { is_close(cell.rounded, cell.exact.units) }
  claim every at, cell in cells {
    if cell.is_subtotal { cell.rounded == rounded_under(cells, at) }
  }

  // What balances exactly, such as the two sides of a balance sheet, also balances in print.
  claim is_close(rounded_under(cells, none), exact_under(old cells, none))

  proof each_is_within_limit(cells)
  for edit cell in cells {
    prove cell.exact.units.abs() <= max_volume.units
    cell.rounded = nearest(cell.exact)
  }

  proof same_volume(cells, old cells, none)
  share_out(edit cells, none, nearest(total_under(cells, none)))
  for at in 0..cells.size {
    invariant same_amounts(cells, old cells)

    // A subtotal is settled before its parts are, so those above this one stay added up.
    invariant every done in 0..at {
      if cells[done].is_subtotal { cells[done].rounded == rounded_under(cells, done) }
    }

    if not cells[at].is_subtotal { continue }
    proof same_volume(cells, old cells, at)
    share_out(edit cells, at, cells[at].rounded)
  }
}

// Changes the parts of `parent` by one each until they come to `total`.
fn share_out(edit cells: List<Cell>, parent: Size?, total: Int) {
  proved require is_close(total, exact_under(cells, parent))
  proved require every cell in cells { is_close(cell.rounded, cell.exact.units) }
  proved require volume_under(cells, parent) <= max_volume.units
  claim never panics
  claim terminates
  claim same_amounts(cells, old cells)
  claim every cell in cells { is_close(cell.rounded, cell.exact.units) }
  claim rounded_under(cells, parent) == total
  claim every at, cell in cells {
    if cell.parent != parent { cell.rounded == (old cells)[at].rounded }
  }

  claim every other: Size? {
    if other != parent {
      rounded_under(cells, other) == rounded_under(old cells, other)
    }
  }

  proof running_totals_fit(cells, parent)
  var gap = total - cells.sum(cell => if cell.parent == parent { cell.rounded } else { 0 })
  while gap != 0 {
    invariant gap == total - rounded_under(cells, parent)
    decreases gap.abs()

    proof some_part_can_give(cells, parent)
    step = gap.sign()
    at = cells.find_max_by(cell => pull(cell, parent, step)) else panic("a gap comes from a part")
    prove pull(cells[at], parent, step) > 0
    cells[at].rounded += step
    gap -= step
  }
}

// How far a part's true value lies beyond its rounded one, in the direction of `step`.
fn pull(cell: Cell, parent: Size?, step: Int) -> i128 {
  if cell.parent != parent { return 0 }
  shortfall = i128(cell.exact.units) - i128(cell.rounded) * cents_per_unit
  if step > 0 { shortfall } else { -shortfall }
}
