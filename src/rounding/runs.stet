// Keeps runs of sections in balance. A run comes to zero just when the running total of the
// sections that go to one place is the same at its two ends.
part of rounding

// Cells that have a running total, in reading order.
pub type Group = at_level(Size) | parts_of(Size)

const pages: Group = :at_level(0)
pub const uncarried: Group = :at_level(1)

pub fn Cell.is_in(self, group: Group) -> Bool {
  match group {
    :at_level(level) => @level == level
    :parts_of(line) => @parent == line
  }
}

pub spec fn exact_in(cells: [Cell], group: Group) -> Int {
  cells.sum(cell => if cell.is_in(group) { cell.exact.units } else { 0 })
}

pub spec fn rounded_in(cells: [Cell], group: Group) -> Int {
  cells.sum(cell => if cell.is_in(group) { cell.rounded } else { 0 })
}

pub spec fn runs_balance(cells: [Cell], group: Group) -> Bool {
  every end in 0..=cells.size {
    every start in 0..=end {
      if exact_in(cells[..start], group) == exact_in(cells[..end], group) {
        rounded_in(cells[..start], group) == rounded_in(cells[..end], group)
      }
    }
  }
}

fn is_balanced(cells: [Cell], group: Group) -> Bool {
  claim never panics
  claim terminates
  claim result == runs_balance(cells, group)

  var exact: i128 = 0, rounded: i128 = 0
  var printed_as = Map<i128, i128>()  // each running total so far
  printed_as[0] = 0
  for at, cell in cells {
    invariant exact == exact_in(cells[..at], group) and rounded == rounded_in(cells[..at], group)
    invariant exact.abs() <= at * (1 << 63) and rounded.abs() <= at * (1 << 63)
    invariant every end in 0..=at {
      any total, number in printed_as {
        total == exact_in(cells[..end], group) and number == rounded_in(cells[..end], group)
      }
    }

    invariant every total, number in printed_as {
      any end in 0..=at {
        total == exact_in(cells[..end], group) and number == rounded_in(cells[..end], group)
      }
    }

    if not cell.is_in(group) { continue }
    exact += cell.exact.units
    rounded += cell.rounded
    if printed_as.get(exact) is some(earlier) and earlier != rounded { return false }
    printed_as[exact] = rounded
  }

  true
}

// Makes the printed running total the nearest to the true one, after every section and page. So
// where the true one is the same, the printed one is too.
fn round_by_running_total(edit cells: List<Cell>) {
  proved require is_in_reading_order(cells) and is_exactly_added_up(cells)
  proved require is_within_limit(cells)
  proved require every cell in cells { is_close(cell.rounded, cell.exact.units) }
  claim never panics
  claim terminates
  claim same_amounts(cells, old cells)
  claim every cell in cells { is_close(cell.rounded, cell.exact.units) }
  claim pages_add_up(cells) and runs_balance(cells, uncarried)
  claim is_close(rounded_under(cells, none), exact_under(old cells, none))

  half = half_for(cells, uncarried)
  proof each_is_within_limit(cells)
  pass_on_remainders(edit cells, pages, half)
  spec paged = cells
  pass_on_remainders(edit cells, uncarried, half)
  proof same_group_tracks(cells, paged, pages, half)
  proof tracking_adds_up(cells, half)
}

// Makes the sections that are carried to a line follow their running total, and leaves the rest of
// its number to its own figures. If those would be a thousand off, the point where the running
// total goes up is moved from the half, by the least that will do.
fn round_carried_by_running_total(edit cells: List<Cell>, line: Size) {
  proved require line < cells.size and cells[line].parent != line and is_within_limit(cells)
  proved require every cell in cells { is_close(cell.rounded, cell.exact.units) }
  claim never panics
  claim terminates
  claim same_amounts(cells, old cells)
  claim every cell in cells { is_close(cell.rounded, cell.exact.units) }
  claim meets_own_figures(cells, line) and runs_balance(cells, :parts_of(line))
  claim every at, cell in cells {
    if cell.parent != line { cell.rounded == (old cells)[at].rounded }
  }

  proof each_is_within_limit(cells)
  carried = total_under(cells, line).units
  own = cells[line].exact.units - carried
  fewest = cells[line].rounded - own.ceil_div(cents_per_unit)
  most = cells[line].rounded - own.floor_div(cents_per_unit)
  half = half_for(cells, :parts_of(line))
    .clamp(fewest * cents_per_unit - carried, (most + 1) * cents_per_unit - carried - 1)
  pass_on_remainders(edit cells, :parts_of(line), half)
  proof tracking_parts(cells, line, half)

  // This is what the half was moved for. It leaves the own figures one of their two roundings.
  prove fewest <= rounded_under(cells, line) <= most
}

// Every half has to go the same way, or 1,000 between running totals of -500 and 500 would print
// as 2. The first section chooses the way, so that credits are rounded just as debits are.
fn half_for(cells: [Cell], group: Group) -> Int {
  first = cells.first_where(cell => cell.is_in(group) and cell.exact != 0)
  if first is some(section) and section.exact < 0 { 49_999 } else { 50_000 }
}

// The running total of the group's cells is printed as the true one is, when `half` is added
// to its cents and it's rounded down.
spec fn tracks(cells: [Cell], group: Group, half: Int) -> Bool {
  every end in 0..=cells.size {
    0 <= exact_in(cells[..end], group) + half - rounded_in(cells[..end], group) * 100_000 < 100_000
  }
}

// Rounds the group's cells in order, passing what's left of each on to the next.
fn pass_on_remainders(edit cells: List<Cell>, group: Group, half: Int) {
  proved require 0 <= half < cents_per_unit
  proved require every cell in cells {
    cell.exact.units.abs() <= max_volume.units and is_close(cell.rounded, cell.exact.units)
  }

  claim never panics
  claim terminates
  claim same_amounts(cells, old cells)
  claim every cell in cells { is_close(cell.rounded, cell.exact.units) }
  claim tracks(cells, group, half)
  claim every at, cell in cells {
    if not cell.is_in(group) { cell.rounded == (old cells)[at].rounded }
  }

  var remainder = half
  for at in 0..cells.size {
    invariant same_amounts(cells, old cells) and 0 <= remainder < cents_per_unit
    invariant remainder
      == exact_in(cells[..at], group) + half - rounded_in(cells[..at], group) * 100_000
    invariant tracks(cells[..at], group, half)

    if not cells[at].is_in(group) { continue }
    cents = remainder + cells[at].exact.units
    cells[at].rounded = cents.floor_div(cents_per_unit)
    remainder = cents.floor_mod(cents_per_unit)
  }
}
