// Lemmas for the claims in rounding/runs.stet.
part of rounding

proof fn same_group_totals(a: [Cell], b: [Cell], group: Group) {
  require same_amounts(a, b)
  require every at, cell in a {
    if cell.is_in(group) { cell.rounded == b[at].rounded }
  }

  claim every end in 0..=a.size {
    exact_in(a[..end], group) == exact_in(b[..end], group)
      and rounded_in(a[..end], group) == rounded_in(b[..end], group)
  }
}

proof fn same_sections_balance(a: [Cell], b: [Cell]) {
  require same_amounts(a, b)
  require every at, cell in a {
    if cell.level == 1 { cell.rounded == b[at].rounded }
  }

  claim if runs_balance(b, uncarried) { runs_balance(a, uncarried) }

  same_group_totals(a, b, uncarried)
}

proof fn same_group_tracks(a: [Cell], b: [Cell], group: Group, half: Int) {
  require same_amounts(a, b) and tracks(b, group, half)
  require every at, cell in a {
    if cell.is_in(group) { cell.rounded == b[at].rounded }
  }

  claim tracks(a, group, half)
}

// Where the next page begins, or else the end.
spec fn page_end(cells: [Cell], from: Int) -> Int {
  require 0 <= from <= cells.size
  claim from <= result <= cells.size
  claim result == cells.size or cells[result].level == 0
  claim every at in from..result { cells[at].level > 0 }
  decreases cells.size - from

  if from == cells.size or cells[from].level == 0 { from } else { page_end(cells, from + 1) }
}

// A page's parts are the sections from there to the next page.
proof fn page_is_a_run(cells: [Cell], page: Size, end: Size) {
  require is_in_reading_order(cells) and page < end <= cells.size and cells[page].level == 0
  require every at in page + 1..end { cells[at].level > 0 }
  require end == cells.size or cells[end].level == 0
  claim exact_in(cells[..end], uncarried)
    == exact_in(cells[..page], uncarried) + exact_under(cells, page)
  claim rounded_in(cells[..end], uncarried)
    == rounded_in(cells[..page], uncarried) + rounded_under(cells, page)
  claim exact_in(cells[..end], pages) == exact_in(cells[..page], pages) + cells[page].exact.units
  claim rounded_in(cells[..end], pages) == rounded_in(cells[..page], pages) + cells[page].rounded

  // This is what reading order gives, and the rest is adding up.
  prove every at, cell in cells {
    (cell.parent == page) == (page < at < end and cell.level == 1)
  }

  parts_so_far(cells, page, end, cells.size)
}

proof fn parts_so_far(cells: [Cell], page: Size, end: Size, count: Size) {
  require page < end <= cells.size and page < count <= cells.size and cells[page].level == 0
  require every at in page + 1..end { cells[at].level > 0 }
  require every at, cell in cells {
    (cell.parent == page) == (page < at < end and cell.level == 1)
  }

  spec stop = min(count, end)
  claim exact_in(cells[..stop], uncarried)
    == exact_in(cells[..page], uncarried) + exact_under(cells[..count], page)
  claim rounded_in(cells[..stop], uncarried)
    == rounded_in(cells[..page], uncarried) + rounded_under(cells[..count], page)
  claim exact_in(cells[..stop], pages) == exact_in(cells[..page], pages) + cells[page].exact.units
  claim rounded_in(cells[..stop], pages) == rounded_in(cells[..page], pages) + cells[page].rounded

  if count > page + 1 { parts_so_far(cells, page, end, count - 1) }
}

// Between two pages, the pages so far come to the sections so far.
proof fn pages_meet_sections(cells: [Cell], end: Size) {
  require is_in_reading_order(cells) and is_exactly_added_up(cells) and end <= cells.size
  require end == cells.size or cells[end].level == 0
  claim exact_in(cells[..end], pages) == exact_in(cells[..end], uncarried)
  decreases end

  if cells[..end].find_last_where(cell => cell.level == 0) is some(page) {
    pages_meet_sections(cells, page)
    page_is_a_run(cells, page, end)
  }
}

proof fn page_adds_up(cells: [Cell], half: Int, page: Size) {
  require is_in_reading_order(cells) and is_exactly_added_up(cells)
  require tracks(cells, pages, half) and tracks(cells, uncarried, half)
  require page < cells.size and cells[page].level == 0
  claim cells[page].rounded == rounded_under(cells, page)

  spec end = page_end(cells, page + 1)
  pages_meet_sections(cells, page)
  page_is_a_run(cells, page, end)
}

proof fn tracking_adds_up(cells: [Cell], half: Int) {
  require is_in_reading_order(cells) and is_exactly_added_up(cells) and 0 <= half < 100_000
  require tracks(cells, pages, half) and tracks(cells, uncarried, half)
  claim pages_add_up(cells) and runs_balance(cells, uncarried)
  claim is_close(rounded_under(cells, none), exact_under(cells, none))

  prove every at, cell in cells {
    if cell.level == 0 { cell.rounded == rounded_under(cells, at) }
  } by {
    page_adds_up(cells, half, at)
  }

  prove rounded_under(cells, none) == rounded_in(cells[..cells.size], pages)
}

proof fn tracking_parts(cells: [Cell], line: Size, half: Int) {
  require tracks(cells, :parts_of(line), half)
  claim runs_balance(cells, :parts_of(line))
  claim 0 <= exact_under(cells, line) + half - rounded_under(cells, line) * 100_000 < 100_000

  prove exact_under(cells, line) == exact_in(cells[..cells.size], :parts_of(line))
}
