// Lays a rounded column out as spans, whose numbers can then be changed without breaking a rule.
//
// Each group's cells are laid end to end, within the cell that they're part of, and that cell's own
// figures cover the rest of it. Where a run of sections has to balance, it ends at the point where
// it began.
//
// With n cells, the spans and the points are numbered like this:
//
//     span at           the cell at that position
//     span n + at       that cell's own figures
//     span 2n           the grand total
//     span 2n + 1 + at  a tie, always 0, that makes the cell begin where its first part does
//
//     point 0           where the pages begin, and the sections that aren't carried
//     point at + 1      where the cell at that position ends, unless it closes a run that balances
//     point n + 1 + at  where the cell's parts begin, unless it's a page
//
// The spans before the ties are the *amounts*, and only they are given goals.
part of rounding

type Amount = cell(Size) | own_figures(Size) | grand_total

fn amount_at(cells: [Cell], span: Size) -> Amount {
  if span < cells.size {
    :cell(span)
  } else if span < grand_total_span(cells) {
    :own_figures(span - cells.size)
  } else {
    :grand_total
  }
}

fn grand_total_span(cells: [Cell]) -> Size { 2 * cells.size }

fn amount_count(cells: [Cell]) -> Size { grand_total_span(cells) + 1 }

fn start_of_parts(cells: [Cell], parent: Size) -> Size { cells.size + 1 + parent }

fn point_count(cells: [Cell]) -> Size { 2 * cells.size + 1 }

// Returns each amount as a cell, at the position of its span.
fn amounts_of(cells: [Cell]) -> List<Cell> {
  proved require is_in_reading_order(cells) and is_exactly_added_up(cells)
  proved require is_within_limit(cells) and keeps_rules(cells)
  proved require every cell in cells { is_close(cell.rounded, cell.exact.units) }
  proved require is_close(rounded_under(cells, none), exact_under(cells, none))
  claim never panics
  claim are_amounts(result, cells)

  proof each_is_within_limit(cells)
  List.filled_by(amount_count(cells), span => match amount_at(cells, span) {
    :cell(at) => cells[at]
    :own_figures(at) => own_part(cells, at)
    :grand_total => grand_total(cells)
  })
}

// A cell's own figures, with whatever its parts leave of its number.
fn own_part(cells: [Cell], at: Size) -> Cell {
  proved require at < cells.size and is_within_limit(cells) and is_exactly_added_up(cells)
  proved require is_in_reading_order(cells) and is_settled(cells, at)
  proved require every cell in cells { is_close(cell.rounded, cell.exact.units) }
  claim never panics
  claim is_own_part(result, cells, at)

  Cell { ..own_figures(cells, at), rounded: cells[at].rounded - printed_under(cells, at) }
}

fn grand_total(cells: [Cell]) -> Cell {
  proved require is_within_limit(cells)
    and is_close(rounded_under(cells, none), exact_under(cells, none))
  proved require every cell in cells { is_close(cell.rounded, cell.exact.units) }
  claim never panics
  claim result.parent is none and is_in_range(result)

  exact = total_under(cells, none)
  Cell { parent: none, level: 0, is_sum_of_parts: true, exact, rounded: printed_under(cells, none) }
}

fn lay_out(cells: [Cell], amounts: [Cell], places: [Place]) -> List<Span> {
  proved require amounts.size == 2 * cells.size + 1 and places.size == cells.size
  proved require every amount in amounts { is_in_range(amount) }
  proved require every place in places { place.fits(cells.size) }
  claim never panics
  claim is_laid_out(result, amounts, places)
  claim every span in result { span.fits(2 * cells.size + 1) }

  of_amounts = List.filled_by(amounts.size, span => match amount_at(cells, span) {
    :cell(at) => span_of(amounts[span], places[at].from, places[at].to)
    :own_figures(at) => span_of(amounts[span], places[at].parts_to, places[at].to)
    :grand_total => span_of(amounts[span], 0, point(cells, pages, cells.size))
  })

  of_amounts + places.map(place => tie(place.from, place.parts_from))
}

fn tie(from: Size, to: Size) -> Span { Span { from, to, number: 0, least: 0, most: 0 } }

// The pages' nets aren't printed, so they have no limit that a pin would have to give way to.
fn span_of(amount: Cell, from: Size, to: Size) -> Span {
  proved require is_in_range(amount)
  claim is_span_of(result, amount, from, to)

  if amount.level == 0 {
    Span { from, to, number: amount.rounded, least: Int.min_value(), most: Int.max_value() }
  } else {
    Span { from, to, number: amount.rounded, least: amount.floor(), most: amount.ceil() }
  }
}

fn Cell.floor(self) -> Int { @exact.units.floor_div(cents_per_unit) }

fn Cell.ceil(self) -> Int { @exact.units.ceil_div(cents_per_unit) }

// The points where a cell begins and ends, and those where its parts do.
data Place { from: Size, to: Size, parts_from: Size, parts_to: Size }

fn place_of(cells: [Cell], at: Size) -> Place {
  proved require at < cells.size and is_in_reading_order(cells)
  claim never panics
  claim terminates
  claim is_place_of(result, cells, at) and result.fits(cells.size)

  group = cells[at].group()
  (parts, start, end) = if cells[at].level == 0 {
    (uncarried, at, next_page(cells, at))
  } else {
    (Group.parts_of(at), 0, cells.size)
  }

  Place {
    from: point(cells, group, at),
    to: point(cells, group, at + 1),
    parts_from: point(cells, parts, start),
    parts_to: point(cells, parts, end),
  }
}

fn Cell.group(self) -> Group {
  if @level > 1 and @parent is some(parent) { :parts_of(parent) } else { :at_level(@level) }
}

// Where the next page begins, or else the end.
fn next_page(cells: [Cell], page: Size) -> Size {
  proved require page < cells.size
  claim result == page_end(cells, page + 1)

  var end = page + 1
  while end < cells.size and cells[end].level > 0 { end += 1 }
  end
}

// The point that a group has come to, after those of its cells that are before `end`. It's numbered
// by the end where the group first came to it. Each cell's parts start from a point of their own.
fn point(cells: [Cell], group: Group, end: Size) -> Size {
  proved require end <= cells.size and if group is :parts_of(parent) { parent < cells.size }
  claim never panics
  claim result == point_at(cells, group, end) and result <= 2 * cells.size

  keeps_runs = has_runs(cells, group)
  var first = end, since: i128 = 0
  for at in reverse 0..end {
    invariant since == distance_at(cells, group, end) - distance_at(cells, group, at)
    invariant since.abs() <= (end - at) * (1 << 63)
    invariant at <= first <= end
      and distance_at(cells, group, first) == distance_at(cells, group, end)
    invariant every other in at..first {
      distance_at(cells, group, other) != distance_at(cells, group, end)
    }

    if cells[at].is_in(group) {
      since += if keeps_runs { cells[at].exact.units } else { 1 }
    }

    if since == 0 { first = at }
  }

  if first == 0 and group is :parts_of(parent) { start_of_parts(cells, parent) } else { first }
}

// Says whether the group is of sections, whose runs have to balance.
fn has_runs(cells: [Cell], group: Group) -> Bool {
  match group {
    :at_level(level) => level == 1
    :parts_of(parent) => not cells[parent].is_sum_of_parts
  }
}
