// Terms and lemmas for the claims in statement.stet.
part of statement

spec fn is_turned(turned: [Cell], cells: [Cell], headings: [Heading]) -> Bool {
  turned.size == cells.size and cells.size == headings.size and every at, cell in cells {
    turned[at].parent == cell.parent
      and turned[at].depth == cell.depth
      and turned[at].is_subtotal == cell.is_subtotal
      and turned[at].exact.units == signed(headings[at], cell.exact.units)
      and turned[at].rounded == signed(headings[at], cell.rounded)
  }
}

proof fn turned_sums(
  turned: [Cell],
  cells: [Cell],
  headings: [Heading],
  parent: Size,
  top: Heading,
) {
  require is_turned(turned, cells, headings)
  require every at, cell in cells {
    if cell.parent == parent { is_credit_positive(headings[at]) == is_credit_positive(top) }
  }

  claim exact_under(turned, parent) == signed(top, exact_under(cells, parent))
  claim rounded_under(turned, parent) == signed(top, rounded_under(cells, parent))

  if cells.size > 0 {
    last = cells.size - 1
    turned_sums(turned[..last], cells[..last], headings[..last], parent, top)
  }
}

proof fn turning_keeps_sums(turned: [Cell], cells: [Cell], outline: Outline, parent: Size) {
  require is_turned(turned, cells, outline.headings) and mirrors(cells, outline.headings)
  require parent < cells.size
  claim if outline.headings[parent].kind is not :page {
    exact_under(turned, parent) == signed(outline.headings[parent], exact_under(cells, parent))
      and rounded_under(turned, parent)
        == signed(outline.headings[parent], rounded_under(cells, parent))
  }

  top = outline.headings[parent]
  if top.kind is not :page { turned_sums(turned, cells, outline.headings, parent, top) }
}

proof fn volume_grows(figures: [Figure], done: Size, year: Year) {
  require done < figures.size
  claim volume(figures[..done], year) + figures[done].amount(year).units.abs()
    <= volume(figures, year)
}

proof fn follows_outline(cells: [Cell], outline: Outline) {
  require mirrors(cells, outline.headings)
  claim rounding.is_in_reading_order(cells)
}

spec fn group_for(line: Size?) -> rounding.Group {
  if line is some(at) { :parts_of(at) } else { rounding.uncarried }
}

spec fn is_group(cells: [Cell], headings: [Heading], line: Size?) -> Bool {
  every at, cell in cells { cell.is_in(group_for(line)) == goes_to(headings, at, line) }
}

proof fn turned_run(
  turned: [Cell],
  cells: [Cell],
  headings: [Heading],
  line: Size?,
  start: Size,
  end: Size,
) {
  require is_turned(turned, cells, headings) and is_group(cells, headings, line)
  require start <= end <= cells.size

  spec group = group_for(line)
  claim exact_run(turned, headings, line, start, end)
    == rounding.exact_in(cells[..end], group) - rounding.exact_in(cells[..start], group)
  claim rounded_run(turned, headings, line, start, end)
    == rounding.rounded_in(cells[..end], group) - rounding.rounded_in(cells[..start], group)

  if end > start { turned_run(turned, cells, headings, line, start, end - 1) }
}

proof fn turned_group_balances(turned: [Cell], cells: [Cell], headings: [Heading], line: Size?) {
  require is_turned(turned, cells, headings) and is_group(cells, headings, line)
  require rounding.runs_balance(cells, group_for(line))
  claim balances_at(turned, headings, line)

  prove every end in 0..=cells.size {
    every start in 0..=end {
      if exact_run(turned, headings, line, start, end) == 0 {
        rounded_run(turned, headings, line, start, end) == 0
      }
    }
  } by {
    turned_run(turned, cells, headings, line, start, end)
  }
}

proof fn turned_runs_balance(turned: [Cell], cells: [Cell], outline: Outline) {
  require is_turned(turned, cells, outline.headings) and mirrors(cells, outline.headings)
  require rounding.runs_balance(cells, rounding.uncarried)
  require every at in 0..cells.size { rounding.is_settled(cells, at) }
  claim balances(turned, outline.headings)

  turned_group_balances(turned, cells, outline.headings, none)
  prove every line, each in outline.headings {
    if each.kind is :line { balances_at(turned, outline.headings, line) }
  } by {
    if each.kind is :line { turned_group_balances(turned, cells, outline.headings, line) }
  }
}

proof fn turned_nets(turned: [Cell], cells: [Cell], headings: [Heading], page: Size) {
  require is_turned(turned, cells, headings)
  claim exact_net(turned, headings, page) == exact_under(cells, page)
  claim rounded_net(turned, headings, page) == rounded_under(cells, page)
}

proof fn turned_column_adds_up(turned: [Cell], cells: [Cell], outline: Outline) {
  require is_turned(turned, cells, outline.headings) and mirrors(cells, outline.headings)
  require every at, cell in cells {
    if cell.is_subtotal {
      cell.exact.units == exact_under(cells, at) and cell.rounded == rounded_under(cells, at)
    }
  }

  claim adds_up(turned, outline.headings)

  prove every at, each in outline.headings {
    if each.kind is :subtotal | :note {
      turned[at].exact.units == exact_under(turned, at)
        and turned[at].rounded == rounded_under(turned, at)
    }
  } by {
    turning_keeps_sums(turned, cells, outline, at)
  }

  prove every at, each in outline.headings {
    if each.kind is :page {
      turned[at].exact.units == exact_net(turned, outline.headings, at)
        and turned[at].rounded == rounded_net(turned, outline.headings, at)
    }
  } by {
    turned_nets(turned, cells, outline.headings, at)
  }
}

proof fn turning_keeps_pages(turned: [Cell], cells: [Cell], outline: Outline) {
  require is_turned(turned, cells, outline.headings) and mirrors(cells, outline.headings)
  claim exact_under(turned, none) == exact_under(cells, none)
  claim rounded_under(turned, none) == rounded_under(cells, none)

  prove every at, cell in cells {
    if cell.parent is none { outline.headings[at].kind is :page }
  }
}
