// The first version of this program didn't save the numbers that an edition printed. So to compare
// with one of its editions, they're worked out again here, with the rounding that it had.
//
// Nothing else uses this. If the rounding changes, these numbers have to stay as they are.
import ./edition { Printed }
import ./figures { Year }
import ./rounding {
  Cell, exact_under, is_close, is_exactly_added_up, is_in_reading_order, is_settled,
  is_within_limit, rounded_under, same_amounts,
}
import ./statement { Statement, exact_column, follows_outline, turn_signs }

pub fn printed(statement: Statement) -> Printed {
  Printed.of_columns(
    statement.outline.headings,
    column(statement, :current),
    column(statement, :previous),
  )
}

fn column(statement: Statement, year: Year) -> List<Cell> {
  claim result.size == statement.outline.headings.size

  var cells = exact_column(statement.outline, statement.figures.all, year)
  proof rounding.each_is_within_limit(cells)
  proof follows_outline(cells, statement.outline)
  round(edit cells)
  turn_signs(edit cells, statement.outline.headings)
  cells
}

// A page is rounded as any subtotal is, so sections that balance exactly may not do so in print.
fn round(edit cells: List<Cell>) {
  proved require is_in_reading_order(cells) and is_exactly_added_up(cells)
  proved require is_within_limit(cells)
  claim never panics
  claim terminates
  claim same_amounts(cells, old cells)
  claim every cell in cells { is_close(cell.rounded, cell.exact.units) }
  claim every at in 0..cells.size { is_settled(cells, at) }
  claim is_close(rounded_under(cells, none), exact_under(old cells, none))

  rounding.round_pages(edit cells)
  for at in 0..cells.size {
    // Only numbers change, and the pages so far add up.
    invariant same_amounts(cells, old cells)
    invariant every done in 0..at {
      if cells[done].level == 0 { cells[done].rounded == rounded_under(cells, done) }
    }

    if cells[at].level > 0 { continue }
    proof rounding.same_volume(cells, old cells, at)
    rounding.share_out(edit cells, at, cells[at].rounded)
  }

  // So all that was required of the cells still holds.
  proof rounding.same_shape_and_limits(cells, old cells)
  rounding.share_out_sections(edit cells)
}
