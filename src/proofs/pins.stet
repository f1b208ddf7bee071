// Terms and lemmas for the claims in rounding/pins.stet and rounding/pin_spans.stet.
part of rounding

// How far a group has come: by its running total if its runs have to balance, and else by its
// count.
spec fn distance(cells: [Cell], group: Group, keeps_runs: Bool) -> Int {
  cells.sum(cell => if not cell.is_in(group) {
    0
  } else if keeps_runs {
    cell.exact.units
  } else {
    1
  })
}

spec fn is_of_sections(cells: [Cell], group: Group) -> Bool {
  match group {
    :at_level(level) => level == 1
    :parts_of(parent) => parent < cells.size and not cells[parent].is_sum_of_parts
  }
}

spec fn distance_at(cells: [Cell], group: Group, end: Int) -> Int {
  if 0 <= end <= cells.size {
    distance(cells[..end], group, is_of_sections(cells, group))
  } else {
    0
  }
}

// The first end from `from` on where the group has come as far as at `end`.
spec fn first_end(cells: [Cell], group: Group, end: Int, from: Int) -> Int {
  require from <= end
  claim from <= result <= end
    and distance_at(cells, group, result) == distance_at(cells, group, end)
  claim every other in from..result {
    distance_at(cells, group, other) != distance_at(cells, group, end)
  }

  decreases end - from

  if distance_at(cells, group, from) == distance_at(cells, group, end) {
    from
  } else {
    first_end(cells, group, end, from + 1)
  }
}

spec fn point_at(cells: [Cell], group: Group, end: Int) -> Int {
  first = first_end(cells, group, max(end, 0), 0)
  if first == 0 and group is :parts_of(parent) { cells.size + 1 + parent } else { first }
}

// How far the point that a group has come to has moved.
spec fn shift_at(cells: [Cell], shifts: Shifts, group: Group, end: Int) -> Int {
  shifts.of(point_at(cells, group, end))
}

spec fn is_place_of(place: Place, cells: [Cell], at: Size) -> Bool {
  at < cells.size
    and place.from == point_at(cells, cells[at].group(), at)
    and place.to == point_at(cells, cells[at].group(), at + 1)
    and if cells[at].level == 0 {
      place.parts_from == point_at(cells, uncarried, at)
        and place.parts_to == point_at(cells, uncarried, page_end(cells, at + 1))
    } else {
      place.parts_from == point_at(cells, :parts_of(at), 0)
        and place.parts_to == point_at(cells, :parts_of(at), cells.size)
    }
}

// Each number has changed by what its two points have moved.
spec fn follows_points(now: [Cell], was: [Cell], shifts: Shifts) -> Bool {
  same_amounts(now, was) and every at, cell in was {
    now[at].rounded
      == cell.rounded
        + shift_at(was, shifts, cell.group(), at + 1)
        - shift_at(was, shifts, cell.group(), at)
  }
}

proof fn same_point(cells: [Cell], group: Group, start: Size, end: Size) {
  require distance_at(cells, group, start) == distance_at(cells, group, end)
  claim point_at(cells, group, start) == point_at(cells, group, end)
}

// The changes cancel out where one cell meets the next.
proof fn running_total_follows(now: [Cell], was: [Cell], shifts: Shifts, group: Group, end: Size) {
  require follows_points(now, was, shifts) and end <= was.size
  require every cell in was {
    if cell.is_in(group) { cell.group() == group }
  }

  claim exact_in(now[..end], group) == exact_in(was[..end], group)
  claim rounded_in(now[..end], group)
    == rounded_in(was[..end], group)
      + shift_at(was, shifts, group, end)
      - shift_at(was, shifts, group, 0)

  if end > 0 { running_total_follows(now, was, shifts, group, end - 1) }
}

proof fn runs_still_balance(now: [Cell], was: [Cell], shifts: Shifts, group: Group) {
  require follows_points(now, was, shifts)
  require every cell in was {
    if cell.is_in(group) { cell.group() == group }
  }

  require is_of_sections(was, group) and runs_balance(was, group)
  claim runs_balance(now, group)

  prove every end in 0..=now.size {
    every start in 0..=end {
      if exact_in(now[..start], group) == exact_in(now[..end], group) {
        rounded_in(now[..start], group) == rounded_in(now[..end], group)
      }
    }
  } by {
    running_total_follows(now, was, shifts, group, start)
    running_total_follows(now, was, shifts, group, end)
    same_point(was, group, start, end)
  }
}

proof fn parts_follow(now: [Cell], was: [Cell], shifts: Shifts, at: Size, place: Place) {
  require follows_points(now, was, shifts) and is_in_reading_order(was)
  require is_place_of(place, was, at)
  claim rounded_under(now, at)
    == rounded_under(was, at) + shifts.of(place.parts_to) - shifts.of(place.parts_from)

  if was[at].level == 0 {
    spec end = page_end(was, at + 1)
    page_is_a_run(was, at, end)
    page_is_a_run(now, at, end)
    running_total_follows(now, was, shifts, uncarried, at)
    running_total_follows(now, was, shifts, uncarried, end)
  } else {
    running_total_follows(now, was, shifts, :parts_of(at), was.size)
  }
}

// The cell still begins where its parts do, and what's left beyond them is close to its own
// figures.
spec fn fits_parts(was: [Cell], shifts: Shifts, at: Size, place: Place) -> Bool {
  is_place_of(place, was, at)
    and shifts.of(place.from) == shifts.of(place.parts_from)
    and is_close(
      was[at].rounded - rounded_under(was, at) + shifts.of(place.to) - shifts.of(place.parts_to),
      own_cents(was, at),
    )
}

proof fn stays_settled(now: [Cell], was: [Cell], shifts: Shifts, at: Size, place: Place) {
  require follows_points(now, was, shifts) and fits_parts(was, shifts, at, place)
  require is_in_reading_order(was) and is_exactly_added_up(was) and is_settled(was, at)
  claim is_settled(now, at)

  parts_follow(now, was, shifts, at, place)
  same_own_cents(now, was)
  if not was[at].is_sum_of_parts { runs_still_balance(now, was, shifts, :parts_of(at)) }
}

// The amount is what the cell comes to beyond its parts.
spec fn is_own_part(own: Cell, cells: [Cell], at: Size) -> Bool {
  at < cells.size
    and own.parent == at
    and own.level > 0
    and own.exact.units == own_cents(cells, at)
    and own.rounded == cells[at].rounded - rounded_under(cells, at)
    and is_in_range(own)
}

spec fn is_in_range(amount: Cell) -> Bool {
  amount.exact.units.abs() <= max_volume.units and is_close(amount.rounded, amount.exact.units)
}

spec fn is_span_of(span: Span, amount: Cell, from: Size, to: Size) -> Bool {
  span.from == from
    and span.to == to
    and span.number == amount.rounded
    and span.least <= span.number <= span.most
    and (amount.level == 0
      or (is_close(span.least, amount.exact.units) and is_close(span.most, amount.exact.units)))
}

spec fn are_amounts(amounts: [Cell], cells: [Cell]) -> Bool {
  amounts.size == 2 * cells.size + 1
    and (every amount in amounts {
      is_in_range(amount) and (amount.parent else 0) < amounts.size
    })
    and every at, cell in cells {
      amounts[at] == cell and is_own_part(amounts[cells.size + at], cells, at)
    }
}

spec fn is_laid_out(laid_out: [Span], amounts: [Cell], places: [Place]) -> Bool {
  count = places.size
  amounts.size == 2 * count + 1 and laid_out.size == 3 * count + 1 and every at, place in places {
    is_span_of(laid_out[at], amounts[at], place.from, place.to)
      and is_span_of(laid_out[count + at], amounts[count + at], place.parts_to, place.to)
      and laid_out[2 * count + 1 + at]
        == Span { from: place.from, to: place.parts_from, number: 0, least: 0, most: 0 }
  }
}

proof fn shifting_keeps_rules(
  now: [Cell],
  was: [Cell],
  amounts: [Cell],
  places: [Place],
  before: [Span],
  after: [Span],
  shifts: Shifts,
) {
  require is_in_reading_order(was) and is_exactly_added_up(was) and keeps_rules(was)
  require is_laid_out(before, amounts, places) and spans.is_shifted(after, before, shifts)
  require are_amounts(amounts, was)
  require every at in 0..was.size { is_place_of(places[at], was, at) }
  require same_amounts(now, was) and every at, cell in now { cell.rounded == after[at].number }
  claim keeps_rules(now)

  runs_still_balance(now, was, shifts, uncarried)
  prove every at in 0..was.size { is_settled(now, at) } by {
    stays_settled(now, was, shifts, at, places[at])
  }
}

spec fn Place.fits(self, cell_count: Int) -> Bool {
  max(max(@from, @to), max(@parts_from, @parts_to)) <= 2 * cell_count
}
