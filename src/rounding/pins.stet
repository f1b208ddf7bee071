// Makes the pinned cells of a rounded column print their nearest thousand, wherever any rounding
// that keeps the rules would let them.
//
// Each group's cells are laid end to end as spans, within the cell that they're part of. Where a
// run of sections has to balance, it ends at the point where it began.
part of rounding

pub fn Cell.is_nearest(self) -> Bool {
  claim result == is_nearest_to(@rounded, @exact.units)

  @rounded == nearest(@exact)
}

// These are the rules that a pin has to give way to.
pub spec fn keeps_rules(cells: [Cell]) -> Bool {
  (every cell in cells { cell.level == 0 or is_close(cell.rounded, cell.exact.units) })
    and (every at in 0..cells.size { is_settled(cells, at) })
    and runs_balance(cells, uncarried)
}

pub fn hold_pins(edit cells: List<Cell>, pinned: [Size]) {
  proved require is_in_reading_order(cells) and is_exactly_added_up(cells)
  proved require is_within_limit(cells) and keeps_rules(cells)
  proved require every cell in cells { is_close(cell.rounded, cell.exact.units) }
  proved require is_close(rounded_under(cells, none), exact_under(cells, none))
  proved require every at in pinned { at < cells.size }
  claim never panics
  claim terminates
  claim same_amounts(cells, old cells) and keeps_rules(cells)

  // If every pin holds anyway, as when there are none, no number changes.
  claim if every at in pinned {
    is_nearest_to((old cells)[at].rounded, (old cells)[at].exact.units)
  } {
    cells == old cells
  }

  proof each_is_within_limit(cells)
  if pinned.all(at => cells[at].is_nearest()) { return }

  owns = List.filled_by(cells.size, at => own_part(cells, at))
  places = List.filled_by(cells.size, at => place_of(cells, at))
  whole = grand_total(cells)
  var laid_out = lay_out(cells, owns, whole, places)
  spec before = laid_out
  spec own_parts = owns
  spans.settle(edit laid_out, 2 * cells.size + 1, goals(cells + owns + [whole], pinned))
  for at in 0..cells.size { cells[at].rounded = laid_out[at].number }

  prove every shifts: Shifts {
    if spans.is_shifted(laid_out, before, shifts) { keeps_rules(cells) }
  } by {
    shifting_keeps_rules(cells, old cells, own_parts, places, before, laid_out, shifts)
  }
}

// A cell's own figures, with whatever its parts leave of its number.
fn own_part(cells: [Cell], at: Size) -> Cell {
  proved require at < cells.size and is_within_limit(cells) and is_exactly_added_up(cells)
  proved require is_in_reading_order(cells) and is_settled(cells, at)
  proved require every cell in cells { is_close(cell.rounded, cell.exact.units) }
  claim never panics
  claim is_own_part(result, cells, at)

  Cell { ..own_figures(cells, at), rounded: cells[at].rounded - printed_under(cells, at) }
}

fn grand_total(cells: [Cell]) -> Cell {
  proved require is_within_limit(cells)
    and is_close(rounded_under(cells, none), exact_under(cells, none))
  proved require every cell in cells { is_close(cell.rounded, cell.exact.units) }
  claim never panics
  claim result.parent is none and is_in_range(result)

  exact = total_under(cells, none)
  Cell { parent: none, level: 0, is_sum_of_parts: true, exact, rounded: printed_under(cells, none) }
}

// What's wanted of the amounts, most important first. They're the cells, their own figures and
// last the grand total.
fn goals(amounts: [Cell], pinned: [Size]) -> List<Goal> {
  proved require amounts.size > 0 and every at in pinned { at < amounts.size }
  proved require every amount in amounts {
    is_in_range(amount) and (amount.parent else 0) < amounts.size
  }

  claim never panics
  claim terminates
  claim every goal in result { goal.span < amounts.size and goal.least <= goal.most }

  positions = List.filled_by(amounts.size, at => Size(at))
  top_down = positions.sorted_by(at => (amounts[at].level, readiness(amounts[at], at)))
  var has_pin = List.filled(amounts.size, false)
  for at in pinned { has_pin[at] = true }
  for at in top_down.reversed() {
    if has_pin[at] and amounts[at].parent is some(parent) { has_pin[parent] = true }
  }

  at_nearest = amounts.map(amount => Cell { ..amount, rounded: nearest(amount.exact) })
  pins = pinned.sorted_by(at => readiness(at_nearest[at], at))
  totals = top_down.filter(at => has_pin[at] and amounts[at].level > 0)
  unprinted = positions.filter(at => amounts[at].level == 0)

  pins.map(at => keep(at_nearest, at))
    + totals.map(at => keep(amounts, at))
    + unprinted.map(at => Goal { span: at, least: amounts[at].floor(), most: amounts[at].ceil() })
    + [keep(amounts, amounts.size - 1)]
    + top_down.map(at => keep(amounts, at))
}

fn keep(amounts: [Cell], at: Size) -> Goal {
  Goal { span: at, least: amounts[at].rounded, most: amounts[at].rounded }
}

// This is larger for a number that's readier to change, so that the choice is the one that
// `share_out` would make. Of two that tie, the earlier gives way first, and goes back last.
fn readiness(amount: Cell, at: Size) -> (Int, Int) {
  error = (amount.rounded * cents_per_unit - amount.exact.units).abs()
  (error, if amount.is_nearest() { -at } else { at })
}

fn Cell.floor(self) -> Int { @exact.units.floor_div(cents_per_unit) }

fn Cell.ceil(self) -> Int { @exact.units.ceil_div(cents_per_unit) }

// Returns a span for each of the amounts, in the order that `goals` has them, and then those that
// make each cell begin where its first part does.
fn lay_out(cells: [Cell], owns: [Cell], whole: Cell, places: [Place]) -> List<Span> {
  proved require owns.size == cells.size and places.size == cells.size and is_in_range(whole)
  proved require every at in 0..cells.size {
    is_in_range(cells[at]) and is_in_range(owns[at]) and places[at].fits(cells.size)
  }

  claim never panics
  claim is_laid_out(result, cells, owns, places)
  claim every span in result { span.fits(2 * cells.size + 1) }

  List.filled_by(cells.size, at => span_of(cells[at], places[at].from, places[at].to))
    + List.filled_by(cells.size, at => span_of(owns[at], places[at].parts_to, places[at].to))
    + [span_of(whole, 0, point(cells, pages, cells.size))]
    + places.map(place => Span {
      from: place.from,
      to: place.parts_from,
      number: 0,
      least: 0,
      most: 0,
    })
}

// The pages' nets aren't printed, so they have no limit that a pin would have to give way to.
fn span_of(amount: Cell, from: Size, to: Size) -> Span {
  proved require is_in_range(amount)
  claim is_span_of(result, amount, from, to)

  if amount.level == 0 {
    Span { from, to, number: amount.rounded, least: Int.min_value(), most: Int.max_value() }
  } else {
    Span { from, to, number: amount.rounded, least: amount.floor(), most: amount.ceil() }
  }
}

// The points where a cell begins and ends, and those where its parts do.
data Place { from: Size, to: Size, parts_from: Size, parts_to: Size }

fn place_of(cells: [Cell], at: Size) -> Place {
  proved require at < cells.size and is_in_reading_order(cells)
  claim never panics
  claim terminates
  claim is_place_of(result, cells, at) and result.fits(cells.size)

  group = cells[at].group()
  (parts, start, end) = if cells[at].level == 0 {
    (uncarried, at, next_page(cells, at))
  } else {
    (Group.parts_of(at), 0, cells.size)
  }

  Place {
    from: point(cells, group, at),
    to: point(cells, group, at + 1),
    parts_from: point(cells, parts, start),
    parts_to: point(cells, parts, end),
  }
}

fn Cell.group(self) -> Group {
  if @level > 1 and @parent is some(parent) { :parts_of(parent) } else { :at_level(@level) }
}

// Where the next page begins, or else the end.
fn next_page(cells: [Cell], page: Size) -> Size {
  proved require page < cells.size
  claim result == page_end(cells, page + 1)

  var end = page + 1
  while end < cells.size and cells[end].level > 0 { end += 1 }
  end
}

// The point that a group has come to, after those of its cells that are before `end`. It's numbered
// by the end where the group first came to it. Each cell's parts start from a point of their own.
fn point(cells: [Cell], group: Group, end: Size) -> Size {
  proved require end <= cells.size and if group is :parts_of(parent) { parent < cells.size }
  claim never panics
  claim result == point_at(cells, group, end) and result <= 2 * cells.size

  keeps_runs = has_runs(cells, group)
  var first = end, since: i128 = 0
  for at in reverse 0..end {
    invariant since == distance_at(cells, group, end) - distance_at(cells, group, at)
    invariant since.abs() <= (end - at) * (1 << 63)
    invariant at <= first <= end
      and distance_at(cells, group, first) == distance_at(cells, group, end)
    invariant every other in at..first {
      distance_at(cells, group, other) != distance_at(cells, group, end)
    }

    if cells[at].is_in(group) {
      since += if keeps_runs { cells[at].exact.units } else { 1 }
    }

    if since == 0 { first = at }
  }

  if first == 0 and group is :parts_of(parent) { cells.size + 1 + parent } else { first }
}

// Says whether the group is of sections, whose runs have to balance.
fn has_runs(cells: [Cell], group: Group) -> Bool {
  match group {
    :at_level(level) => level == 1
    :parts_of(parent) => not cells[parent].is_sum_of_parts
  }
}
