// Rounds one year's column to thousands so that it still adds up.
//
// The grand total is rounded to the nearest thousand. Then, from the top down, the parts of each
// subtotal are made to meet it, by rounding the other way those that were closest to halfway.
import ./money { Money }

const cents_per_unit = 100_000

pub data Cell {
  parent: Size?,  // the subtotal that it's part of, or none at the top
  is_subtotal: Bool,
  exact: Money,
  rounded: Int = 0,
}

pub spec fn exact_under(cells: [Cell], parent: Size?) -> Int {
  cells.sum(cell => if cell.parent == parent { cell.exact.units } else { 0 })
}

pub spec fn rounded_under(cells: [Cell], parent: Size?) -> Int {
  cells.sum(cell => if cell.parent == parent { cell.rounded } else { 0 })
}

// The number is less than a thousand from the true value, which is in cents.
pub spec fn is_close(thousands: Int, cents: Int) -> Bool {
  -100_000 < thousands * 100_000 - cents < 100_000
}

pub spec fn parents_come_first(cells: [Cell]) -> Bool {
  every at, cell in cells {
    if cell.parent is some(parent) { parent < at }
  }
}

// The lists differ only in their rounded numbers.
pub spec fn same_amounts(a: [Cell], b: [Cell]) -> Bool {
  a.size == b.size and every at in 0..a.size {
    a[at].parent == b[at].parent
      and a[at].is_subtotal == b[at].is_subtotal
      and a[at].exact == b[at].exact
  }
}

// A half goes away from zero, so that a debit and a credit of the same size print the same.
pub fn nearest(amount: Money) -> Int {
  claim -50_000 <= result * 100_000 - amount.units <= 50_000

  amount.units.sign() * ((amount.units.abs() + cents_per_unit / 2) / cents_per_unit)
}

pub fn round(edit cells: List<Cell>) {
  proved require parents_come_first(cells)
  proved require every at, cell in cells {
    if cell.is_subtotal { cell.exact.units == exact_under(cells, at) }
  }

  claim same_amounts(cells, old cells)
  claim every cell in cells { is_close(cell.rounded, cell.exact.units) }
  claim every at, cell in cells {
    if cell.is_subtotal { cell.rounded == rounded_under(cells, at) }
  }

  // What balances exactly, such as the two sides of a balance sheet, also balances in print.
  claim is_close(rounded_under(cells, none), exact_under(old cells, none))

  for edit cell in cells { cell.rounded = nearest(cell.exact) }

  grand_total = cells.sum(cell => if cell.parent is none { cell.exact.units } else { 0 })
  share_out(edit cells, none, nearest(Money.units(grand_total)))
  for at in 0..cells.size {
    invariant same_amounts(cells, old cells)

    // A subtotal is settled before its parts are, so those above this one stay added up.
    invariant every done in 0..at {
      if cells[done].is_subtotal { cells[done].rounded == rounded_under(cells, done) }
    }

    if not cells[at].is_subtotal { continue }
    share_out(edit cells, at, cells[at].rounded)
  }
}

// Changes the parts of `parent` by one each until they come to `total`.
fn share_out(edit cells: List<Cell>, parent: Size?, total: Int) {
  proved require is_close(total, exact_under(cells, parent))
  proved require every cell in cells { is_close(cell.rounded, cell.exact.units) }
  claim same_amounts(cells, old cells)
  claim every cell in cells { is_close(cell.rounded, cell.exact.units) }
  claim rounded_under(cells, parent) == total
  claim every at, cell in cells {
    if cell.parent != parent { cell.rounded == (old cells)[at].rounded }
  }

  claim every other: Size? {
    if other != parent {
      rounded_under(cells, other) == rounded_under(old cells, other)
    }
  }

  var gap = total - cells.sum(cell => if cell.parent == parent { cell.rounded } else { 0 })
  while gap != 0 {
    invariant gap == total - rounded_under(cells, parent)

    proof some_part_can_give(cells, parent)
    step = gap.sign()
    at = cells.find_max_by(cell => pull(cell, parent, step)) else panic("a gap comes from a part")
    prove pull(cells[at], parent, step) > 0
    cells[at].rounded += step
    gap -= step
  }
}

// How far a part's true value lies beyond its rounded one, in the direction of `step`.
fn pull(cell: Cell, parent: Size?, step: Int) -> Int {
  if cell.parent != parent { return 0 }
  shortfall = cell.exact.units - cell.rounded * cents_per_unit
  if step > 0 { shortfall } else { -shortfall }
}

// If the rounded parts are short of the true total, then one was rounded down, and vice versa.
proof fn some_part_can_give(cells: [Cell], parent: Size?) {
  claim if rounded_under(cells, parent) * 100_000 < exact_under(cells, parent) {
    any cell in cells {
      cell.parent == parent and cell.rounded * 100_000 < cell.exact.units
    }
  }

  claim if rounded_under(cells, parent) * 100_000 > exact_under(cells, parent) {
    any cell in cells {
      cell.parent == parent and cell.rounded * 100_000 > cell.exact.units
    }
  }

  if cells.size > 0 { some_part_can_give(cells[..cells.size - 1], parent) }
}
