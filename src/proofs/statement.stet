// Terms and lemmas for the claims in statement.stet.
part of statement

spec fn is_turned(turned: [Cell], cells: [Cell], headings: [Heading]) -> Bool {
  turned.size == cells.size and cells.size == headings.size and every at, cell in cells {
    turned[at].parent == cell.parent
      and turned[at].level == cell.level
      and turned[at].is_sum_of_parts == cell.is_sum_of_parts
      and turned[at].exact.units == signed(headings[at], cell.exact.units)
      and turned[at].rounded == signed(headings[at], cell.rounded)
  }
}

proof fn turned_sums(
  turned: [Cell],
  cells: [Cell],
  headings: [Heading],
  parent: Size,
  top: Heading,
) {
  require is_turned(turned, cells, headings)
  require every at, cell in cells {
    if cell.parent == parent { is_credit_positive(headings[at]) == is_credit_positive(top) }
  }

  claim exact_under(turned, parent) == signed(top, exact_under(cells, parent))
  claim rounded_under(turned, parent) == signed(top, rounded_under(cells, parent))

  if cells.size > 0 {
    last = cells.size - 1
    turned_sums(turned[..last], cells[..last], headings[..last], parent, top)
  }
}

proof fn signed_as_section(outline: Outline, top: Size, at: Size) {
  require top <= at < outline.headings.size
  require every below in top + 1..at + 1 { outline.headings[below].depth > 1 }
  claim outline.headings[at].positive_side == outline.headings[top].positive_side

  if at > top { signed_as_section(outline, top, at - 1) }
}

proof fn turning_keeps_sums(turned: [Cell], cells: [Cell], outline: Outline, parent: Size) {
  require is_turned(turned, cells, outline.headings) and mirrors(cells, outline.headings)
  require parent < cells.size
  claim if outline.headings[parent].kind is :subtotal | :note {
    exact_under(turned, parent) == signed(outline.headings[parent], exact_under(cells, parent))
      and rounded_under(turned, parent)
        == signed(outline.headings[parent], rounded_under(cells, parent))
  }

  top = outline.headings[parent]
  if top.kind is :subtotal | :note {
    prove every at, cell in cells {
      if cell.parent == parent {
        is_credit_positive(outline.headings[at]) == is_credit_positive(top)
      }
    } by {
      if cell.parent == parent { signed_as_section(outline, parent, at) }
    }

    turned_sums(turned, cells, outline.headings, parent, top)
  }
}

// The lists differ only in their numbers.
spec fn same_shape(a: [Cell], b: [Cell]) -> Bool {
  a.size == b.size and every at in 0..a.size {
    a[at].parent == b[at].parent
      and a[at].level == b[at].level
      and a[at].is_sum_of_parts == b[at].is_sum_of_parts
  }
}

// The cells before `next` are those at its level or below, or all of them if it's none.
spec fn is_before(cells: [Cell], at: Size?, next: Size?) -> Bool {
  if next is some(pending) {
    at is some(done)
      and done < cells.size
      and pending < cells.size
      and cells[done].level >= cells[pending].level
  } else {
    true
  }
}

// The cents have been added on the way from `line` to `next`, but not yet to `next` itself.
spec fn is_counted_up_to(cells: [Cell], was: [Cell], line: Size, next: Size?, cents: Int) -> Bool {
  cells.size == was.size
    and line < cells.size
    and (if next is some(pending) {
      pending < cells.size
        and (pending == line or was[pending].level < was[line].level)
        and every at, cell in was {
          if cell.level <= was[pending].level { cells[at].exact == cell.exact }
        }
    })
    and exact_under(cells, none) == exact_under(was, none) + (if next is none { cents } else { 0 })
    and (every at in 0..cells.size {
      own_cents(cells, at)
        == own_cents(was, at)
          + (if at == line { cents } else { 0 })
          - (if next == at { cents } else { 0 })
    })
    and every parent: Size? {
      volume_under(cells, parent)
        <= volume_under(was, parent)
          + if parent != line and is_before(was, parent, next) { cents.abs() } else { 0 }
    }
}

proof fn one_step_up(cells: [Cell], before: [Cell], was: [Cell], line: Size, at: Size, cents: Int) {
  require rounding.is_in_reading_order(was) and same_shape(before, was) and same_shape(cells, was)
  require is_counted_up_to(before, was, line, at, cents)
  require every index, cell in cells {
    cell.exact.units == before[index].exact.units + if index == at { cents } else { 0 }
  }

  claim is_counted_up_to(cells, was, line, was[at].parent, cents)

  prove every parent: Size? {
    exact_under(cells, parent)
        == exact_under(before, parent) + (if was[at].parent == parent { cents } else { 0 })
      and volume_under(cells, parent)
        <= volume_under(before, parent) + if was[at].parent == parent { cents.abs() } else { 0 }
  } by {
    one_cell_changes(cells, before, at, cents, parent)
  }
}

proof fn one_cell_changes(cells: [Cell], before: [Cell], at: Size, cents: Int, parent: Size?) {
  require same_shape(cells, before)
  require every index, cell in cells {
    cell.exact.units == before[index].exact.units + if index == at { cents } else { 0 }
  }

  spec change = if at < cells.size and cells[at].parent == parent { cents } else { 0 }
  claim exact_under(cells, parent) == exact_under(before, parent) + change
  claim volume_under(cells, parent) <= volume_under(before, parent) + change.abs()

  if cells.size > 0 {
    last = cells.size - 1
    one_cell_changes(cells[..last], before[..last], at, cents, parent)
  }
}

proof fn within_larger(cells: [Cell], limit: Int, larger: Int) {
  require rounding.is_within(cells, limit) and limit <= larger
  claim rounding.is_within(cells, larger)
}

proof fn zeros_add_up(cells: [Cell]) {
  require every cell in cells { cell.exact == 0 }
  claim every parent: Size? {
    exact_under(cells, parent) == 0 and volume_under(cells, parent) == 0
  }
}

proof fn subtotals_have_no_figures(outline: Outline, figures: [Figure], year: Year) {
  claim every at, each in outline.headings {
    if each.kind is not :line { line_total(outline, figures, year, at) == 0 }
  }
}

proof fn volume_grows(figures: [Figure], done: Size, year: Year) {
  require done < figures.size
  claim volume(figures[..done], year) + figures[done].amount(year).units.abs()
    <= volume(figures, year)
}

pub proof fn follows_outline(cells: [Cell], outline: Outline) {
  require mirrors(cells, outline.headings)
  claim rounding.is_in_reading_order(cells)
}

spec fn group_for(line: Size?) -> rounding.Group {
  if line is some(at) { :parts_of(at) } else { rounding.uncarried }
}

spec fn is_group(cells: [Cell], headings: [Heading], line: Size?) -> Bool {
  every at, cell in cells { cell.is_in(group_for(line)) == goes_to(headings, at, line) }
}

proof fn turned_run(
  turned: [Cell],
  cells: [Cell],
  headings: [Heading],
  line: Size?,
  start: Size,
  end: Size,
) {
  require is_turned(turned, cells, headings) and is_group(cells, headings, line)
  require start <= end <= cells.size

  spec group = group_for(line)
  claim exact_run(turned, headings, line, start, end)
    == rounding.exact_in(cells[..end], group) - rounding.exact_in(cells[..start], group)
  claim rounded_run(turned, headings, line, start, end)
    == rounding.rounded_in(cells[..end], group) - rounding.rounded_in(cells[..start], group)

  if end > start { turned_run(turned, cells, headings, line, start, end - 1) }
}

proof fn turned_group_balances(turned: [Cell], cells: [Cell], headings: [Heading], line: Size?) {
  require is_turned(turned, cells, headings) and is_group(cells, headings, line)
  require rounding.runs_balance(cells, group_for(line))
  claim balances_at(turned, headings, line)

  prove every end in 0..=cells.size {
    every start in 0..=end {
      if exact_run(turned, headings, line, start, end) == 0 {
        rounded_run(turned, headings, line, start, end) == 0
      }
    }
  } by {
    turned_run(turned, cells, headings, line, start, end)
  }
}

proof fn turned_runs_balance(turned: [Cell], cells: [Cell], outline: Outline) {
  require is_turned(turned, cells, outline.headings) and mirrors(cells, outline.headings)
  require rounding.runs_balance(cells, rounding.uncarried)
  require every at in 0..cells.size { rounding.is_settled(cells, at) }
  claim balances(turned, outline.headings)

  turned_group_balances(turned, cells, outline.headings, none)
  prove every line, each in outline.headings {
    if each.kind is :line { balances_at(turned, outline.headings, line) }
  } by {
    if each.kind is :line { turned_group_balances(turned, cells, outline.headings, line) }
  }
}

proof fn turned_nets(turned: [Cell], cells: [Cell], headings: [Heading], page: Size) {
  require is_turned(turned, cells, headings)
  claim exact_net(turned, headings, page) == exact_under(cells, page)
  claim rounded_net(turned, headings, page) == rounded_under(cells, page)
}

proof fn turned_column_adds_up(turned: [Cell], cells: [Cell], outline: Outline) {
  require is_turned(turned, cells, outline.headings) and mirrors(cells, outline.headings)
  require every at, cell in cells {
    if cell.is_sum_of_parts {
      cell.exact.units == exact_under(cells, at) and cell.rounded == rounded_under(cells, at)
    }
  }

  claim adds_up(turned, outline.headings)

  prove every at, each in outline.headings {
    if each.kind is :subtotal | :note {
      turned[at].exact.units == exact_under(turned, at)
        and turned[at].rounded == rounded_under(turned, at)
    }
  } by {
    turning_keeps_sums(turned, cells, outline, at)
  }

  prove every at, each in outline.headings {
    if each.kind is :page {
      turned[at].exact.units == exact_net(turned, outline.headings, at)
        and turned[at].rounded == rounded_net(turned, outline.headings, at)
    }
  } by {
    turned_nets(turned, cells, outline.headings, at)
  }
}

proof fn turned_lines_add_up(turned: [Cell], cells: [Cell], outline: Outline) {
  require is_turned(turned, cells, outline.headings)
  claim every at, each in outline.headings {
    signed(each, turned[at].exact.units) - exact_net(turned, outline.headings, at)
        == own_cents(cells, at)
      and signed(each, turned[at].rounded) - rounded_net(turned, outline.headings, at)
        == cells[at].rounded - rounded_under(cells, at)
  } by {
    turned_nets(turned, cells, outline.headings, at)
  }
}

proof fn turning_keeps_pages(turned: [Cell], cells: [Cell], outline: Outline) {
  require is_turned(turned, cells, outline.headings) and mirrors(cells, outline.headings)
  claim exact_under(turned, none) == exact_under(cells, none)
  claim rounded_under(turned, none) == rounded_under(cells, none)

  prove every at, cell in cells {
    if cell.parent is none { outline.headings[at].kind is :page }
  }
}

proof fn lines_have_only_carries(cells: [Cell], outline: Outline, line: Size) {
  require mirrors(cells, outline.headings) and outline.is_line(line)
  claim every at, cell in cells {
    (cell.parent == line) == (carry.line_of(outline.headings, at) == line)
  }
}

proof fn one_part_is_all(cells: [Cell], headings: [Heading], parent: Size, only: Size) {
  require cells.size == headings.size
  require every at, cell in cells { (cell.parent == parent) == (at == only) }
  claim rounded_net(cells, headings, parent)
    == if only < cells.size { signed(headings[only], cells[only].rounded) } else { 0 }
}

proof fn pages_are_at_the_top(cells: [Cell], outline: Outline) {
  require mirrors(cells, outline.headings)
  claim every at, cell in cells { (cell.level == 0) == (outline.headings[at].kind is :page) }
}
