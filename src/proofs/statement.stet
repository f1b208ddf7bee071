// Terms and lemmas for the claims in statement.stet.
part of statement

spec fn all_lines(cells: [Cell]) -> Int {
  cells.sum(cell => if cell.is_subtotal { 0 } else { cell.exact.units })
}

// The lists differ only in their subtotals' amounts.
spec fn same_lines(a: [Cell], b: [Cell]) -> Bool {
  a.size == b.size and every at in 0..a.size {
    a[at].parent == b[at].parent
      and a[at].is_subtotal == b[at].is_subtotal
      and (a[at].is_subtotal or a[at].exact == b[at].exact)
  }
}

spec fn is_turned(turned: [Cell], cells: [Cell], headings: [Heading]) -> Bool {
  turned.size == cells.size and cells.size == headings.size and every at, cell in cells {
    turned[at].parent == cell.parent
      and turned[at].is_subtotal == cell.is_subtotal
      and turned[at].exact.units == signed(headings[at], cell.exact.units)
      and turned[at].rounded == signed(headings[at], cell.rounded)
  }
}

spec fn parents_are_subtotals(cells: [Cell]) -> Bool {
  every at, cell in cells {
    if cell.parent is some(parent) { parent < at and cells[parent].is_subtotal }
  }
}

proof fn nothing_is_under_a_line(cells: [Cell], outline: Outline) {
  require mirrors(cells, outline.headings)
  claim parents_are_subtotals(cells)
}

// The cents in the cells that are at the top, or whose parents are before `from`.
spec fn hanging_before(cells: [Cell], from: Int) -> Int {
  cells.sum(cell => if cell.parent is some(parent) and parent >= from {
    0
  } else {
    cell.exact.units
  })
}

proof fn hanging_step(cells: [Cell], from: Size) {
  claim hanging_before(cells, from + 1) == hanging_before(cells, from) + exact_under(cells, from)

  if cells.size > 0 { hanging_step(cells[..cells.size - 1], from) }
}

// Opening the first subtotals, one at a time, leaves the total as it was.
proof fn opening_keeps_total(cells: [Cell], count: Size) {
  require count <= cells.size and parents_are_subtotals(cells)
  require every at, cell in cells {
    if cell.is_subtotal { cell.exact.units == exact_under(cells, at) }
  }

  claim hanging_before(cells, count)
    == exact_under(cells, none)
      + cells[..count].sum(cell => cell.exact.units)
      - all_lines(cells[..count])

  if count > 0 {
    opening_keeps_total(cells, count - 1)
    hanging_step(cells, count - 1)
    prove if not cells[count - 1].is_subtotal { exact_under(cells, count - 1) == 0 }
  }
}

proof fn top_equals_lines(cells: [Cell]) {
  require parents_are_subtotals(cells)
  require every at, cell in cells {
    if cell.is_subtotal { cell.exact.units == exact_under(cells, at) }
  }

  claim exact_under(cells, none) == all_lines(cells)

  opening_keeps_total(cells, cells.size)
  prove hanging_before(cells, cells.size) == cells.sum(cell => cell.exact.units)
}

// Everything beneath a subtotal or a note is signed as it is.
proof fn signed_as_ancestor(outline: Outline, top: Size, at: Size) {
  require top <= at < outline.headings.size and outline.headings[top].depth >= 1
  require every between in top + 1..at + 1 { outline.headings[between].depth > 1 }
  claim outline.headings[at].positive_side == outline.headings[top].positive_side

  if at > top { signed_as_ancestor(outline, top, at - 1) }
}

proof fn signed_as_parent(outline: Outline, at: Size, parent: Size) {
  require at < outline.headings.size
  claim if heading.parent_of(outline.headings, at) == parent
      and outline.headings[parent].depth >= 1 {
    outline.headings[at].positive_side == outline.headings[parent].positive_side
  }

  if heading.parent_of(outline.headings, at) == parent and outline.headings[parent].depth >= 1 {
    signed_as_ancestor(outline, parent, at)
  }
}

proof fn turned_sums(
  turned: [Cell],
  cells: [Cell],
  headings: [Heading],
  parent: Size,
  top: Heading,
) {
  require is_turned(turned, cells, headings)
  require every at, cell in cells {
    if cell.parent == parent { headings[at].positive_side == top.positive_side }
  }

  claim exact_under(turned, parent) == signed(top, exact_under(cells, parent))
  claim rounded_under(turned, parent) == signed(top, rounded_under(cells, parent))

  if cells.size > 0 {
    last = cells.size - 1
    turned_sums(turned[..last], cells[..last], headings[..last], parent, top)
  }
}

proof fn turning_keeps_sums(turned: [Cell], cells: [Cell], outline: Outline, parent: Size) {
  require is_turned(turned, cells, outline.headings) and mirrors(cells, outline.headings)
  require parent < cells.size
  claim if outline.headings[parent].kind is not :page {
    exact_under(turned, parent) == signed(outline.headings[parent], exact_under(cells, parent))
      and rounded_under(turned, parent)
        == signed(outline.headings[parent], rounded_under(cells, parent))
  }

  top = outline.headings[parent]
  if top.kind is not :page {
    prove every at, cell in cells {
      if cell.parent == parent { outline.headings[at].positive_side == top.positive_side }
    } by {
      signed_as_parent(outline, at, parent)
    }

    turned_sums(turned, cells, outline.headings, parent, top)
  }
}
