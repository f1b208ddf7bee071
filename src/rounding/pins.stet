// Makes the pinned cells of a rounded column print their nearest thousand, wherever any rounding
// that keeps the rules would let them.
//
// The column is laid out as spans between points, as pin_spans.stet says. Then each goal in turn
// moves some points, which changes the numbers but can't spoil a sum.
//
// Say that the cells are a page, a subtotal T, and its lines a and b, of 450 and 400. With no pin,
// T prints 1, and a gives way and prints 1 too. The main spans, with their points in brackets, are:
//
//     (0) ------------- T: 1 ------------- (2)
//      | a tie: 0                           | T's own figures: 0
//     (6) --- a: 1 --- (3) --- b: 0 ------ (4)
//
// Now pin a. The first goal takes a to 0 by moving point 6 up. The tie drags point 0 along, so T
// falls to 0 too. The next goal takes T back to 1 by moving point 2 up. T can have no figures of
// its own, so that drags point 4, and b rises to 1. No later goal may undo either of those.
part of rounding

pub fn Cell.is_nearest(self) -> Bool {
  claim result == is_nearest_to(@rounded, @exact.units)

  @rounded == nearest(@exact)
}

// These are the rules that a pin has to give way to.
pub spec fn keeps_rules(cells: [Cell]) -> Bool {
  (every cell in cells { cell.level == 0 or is_close(cell.rounded, cell.exact.units) })
    and (every at in 0..cells.size { is_settled(cells, at) })
    and runs_balance(cells, uncarried)
}

pub fn hold_pins(edit cells: List<Cell>, pinned: [Size]) {
  proved require is_in_reading_order(cells) and is_exactly_added_up(cells)
  proved require is_within_limit(cells) and keeps_rules(cells)
  proved require every cell in cells { is_close(cell.rounded, cell.exact.units) }
  proved require is_close(rounded_under(cells, none), exact_under(cells, none))
  proved require every at in pinned { at < cells.size }
  claim never panics
  claim terminates
  claim same_amounts(cells, old cells) and keeps_rules(cells)

  // If every pin holds anyway, as when there are none, no number changes.
  claim if every at in pinned {
    is_nearest_to((old cells)[at].rounded, (old cells)[at].exact.units)
  } {
    cells == old cells
  }

  proof each_is_within_limit(cells)
  if pinned.all(at => cells[at].is_nearest()) { return }

  amounts = amounts_of(cells)
  places = List.filled_by(cells.size, at => place_of(cells, at))
  var laid_out = lay_out(cells, amounts, places)
  spec before = laid_out
  spans.settle(edit laid_out, point_count(cells), goals(amounts, pinned, grand_total_span(cells)))
  for at in 0..cells.size { cells[at].rounded = laid_out[at].number }

  prove every shifts: Shifts {
    if spans.is_shifted(laid_out, before, shifts) { keeps_rules(cells) }
  } by {
    shifting_keeps_rules(cells, old cells, amounts, places, before, laid_out, shifts)
  }
}

// What's wanted of the amounts, by the four steps that NOTES.md lists under "Pins". A cell's span
// has the cell's own position, so `pinned` and each `parent` name spans too.
fn goals(amounts: [Cell], pinned: [Size], total_span: Size) -> List<Goal> {
  proved require total_span < amounts.size and every at in pinned { at < amounts.size }
  proved require every amount in amounts {
    is_in_range(amount) and (amount.parent else 0) < amounts.size
  }

  claim never panics
  claim terminates
  claim every goal in result { goal.span < amounts.size and goal.least <= goal.most }

  positions = List.filled_by(amounts.size, at => Size(at))
  top_down = positions.sorted_by(at => (amounts[at].level, readiness(amounts[at], at)))
  var has_pin = List.filled(amounts.size, false)
  for at in pinned { has_pin[at] = true }
  for at in top_down.reversed() {
    if has_pin[at] and amounts[at].parent is some(parent) { has_pin[parent] = true }
  }

  // Step 1: each pinned heading takes its nearest thousand.
  at_nearest = amounts.map(amount => Cell { ..amount, rounded: nearest(amount.exact) })
  pins = pinned.sorted_by(at => readiness(at_nearest[at], at)).map(at => keep(at_nearest, at))

  // Step 2: each heading that counts a pinned one keeps its number.
  totals = top_down.filter(at => has_pin[at] and amounts[at].level > 0).map(at => keep(amounts, at))

  // Step 3: each page's net, and then the grand total, stays within a thousand.
  nets = positions
    .filter(at => amounts[at].level == 0)
    .map(at => Goal { span: at, least: amounts[at].floor(), most: amounts[at].ceil() })

  // Step 4: everything else keeps its number. The grand total is above the pages, so it's first.
  others = [keep(amounts, total_span)] + top_down.map(at => keep(amounts, at))

  pins + totals + nets + others
}

fn keep(amounts: [Cell], at: Size) -> Goal {
  Goal { span: at, least: amounts[at].rounded, most: amounts[at].rounded }
}

// This is larger for a number that's readier to change, so that the choice is the one that
// `share_out` would make. Of two that tie, the earlier gives way first, and goes back last.
fn readiness(amount: Cell, at: Size) -> (Int, Int) {
  error = (amount.rounded * cents_per_unit - amount.exact.units).abs()
  (error, if amount.is_nearest() { -at } else { at })
}
