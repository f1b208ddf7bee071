// Keeps runs of sections in balance. A run comes to zero just when the running total of all the
// sections is the same at its two ends.
part of rounding

pub spec fn exact_at(cells: [Cell], depth: Size) -> Int {
  cells.sum(cell => if cell.depth == depth { cell.exact.units } else { 0 })
}

pub spec fn rounded_at(cells: [Cell], depth: Size) -> Int {
  cells.sum(cell => if cell.depth == depth { cell.rounded } else { 0 })
}

pub spec fn runs_balance(cells: [Cell]) -> Bool {
  every end in 0..=cells.size {
    every start in 0..=end {
      if exact_at(cells[..start], 1) == exact_at(cells[..end], 1) {
        rounded_at(cells[..start], 1) == rounded_at(cells[..end], 1)
      }
    }
  }
}

fn is_balanced(cells: [Cell]) -> Bool {
  claim never panics
  claim terminates
  claim result == runs_balance(cells)

  var exact: i128 = 0, rounded: i128 = 0
  var printed_as = Map<i128, i128>()  // each running total so far
  printed_as[0] = 0
  for at, cell in cells {
    invariant exact == exact_at(cells[..at], 1) and rounded == rounded_at(cells[..at], 1)
    invariant exact.abs() <= at * (1 << 63) and rounded.abs() <= at * (1 << 63)
    invariant every end in 0..=at {
      any total, number in printed_as {
        total == exact_at(cells[..end], 1) and number == rounded_at(cells[..end], 1)
      }
    }

    invariant every total, number in printed_as {
      any end in 0..=at {
        total == exact_at(cells[..end], 1) and number == rounded_at(cells[..end], 1)
      }
    }

    if cell.depth != 1 { continue }
    exact += cell.exact.units
    rounded += cell.rounded
    if printed_as.get(exact) is some(earlier) and earlier != rounded { return false }
    printed_as[exact] = rounded
  }

  true
}

// Makes the printed running total the nearest to the true one, after every section and page. So
// where the true one is the same, the printed one is too.
fn round_by_running_total(edit cells: List<Cell>) {
  proved require is_in_reading_order(cells) and is_exactly_added_up(cells)
  proved require is_within_limit(cells)
  proved require every cell in cells { is_close(cell.rounded, cell.exact.units) }
  claim never panics
  claim terminates
  claim same_amounts(cells, old cells)
  claim every cell in cells { is_close(cell.rounded, cell.exact.units) }
  claim pages_add_up(cells) and runs_balance(cells)
  claim is_close(rounded_under(cells, none), exact_under(old cells, none))

  // Every half has to go the same way, or 1,000 between running totals of -500 and 500 would print
  // as 2. The first section chooses the way, so that credits are rounded just as debits are.
  first = cells.first_where(cell => cell.depth == 1 and cell.exact != 0)
  half = if first is some(section) and section.exact < 0 { 49_999 } else { 50_000 }

  proof each_is_within_limit(cells)
  carry_remainders(edit cells, 0, half)
  spec paged = cells
  carry_remainders(edit cells, 1, half)
  proof same_depth_tracks(cells, paged, 0, half)
  proof tracking_adds_up(cells, half)
}

// The running total of the cells at this depth is printed as the true one is, when `half` is added
// to its cents and it's rounded down.
spec fn tracks(cells: [Cell], depth: Size, half: Int) -> Bool {
  every end in 0..=cells.size {
    0 <= exact_at(cells[..end], depth) + half - rounded_at(cells[..end], depth) * 100_000 < 100_000
  }
}

// Rounds the cells at this depth in order, passing what's left of each on to the next.
fn carry_remainders(edit cells: List<Cell>, depth: Size, half: Int) {
  proved require 0 <= half < cents_per_unit
  proved require every cell in cells {
    cell.exact.units.abs() <= max_volume.units and is_close(cell.rounded, cell.exact.units)
  }

  claim never panics
  claim terminates
  claim same_amounts(cells, old cells)
  claim every cell in cells { is_close(cell.rounded, cell.exact.units) }
  claim tracks(cells, depth, half)
  claim every at, cell in cells {
    if cell.depth != depth { cell.rounded == (old cells)[at].rounded }
  }

  var carried = half
  for at in 0..cells.size {
    invariant same_amounts(cells, old cells) and 0 <= carried < cents_per_unit
    invariant carried
      == exact_at(cells[..at], depth) + half - rounded_at(cells[..at], depth) * 100_000
    invariant tracks(cells[..at], depth, half)

    if cells[at].depth != depth { continue }
    cents = carried + cells[at].exact.units
    cells[at].rounded = cents.floor_div(cents_per_unit)
    carried = cents.floor_mod(cents_per_unit)
  }
}
