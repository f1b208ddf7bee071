// Lemmas for the claims in rounding/runs.stet.
part of rounding

proof fn same_depth_totals(a: [Cell], b: [Cell], depth: Size) {
  require same_amounts(a, b)
  require every at, cell in a {
    if cell.depth == depth { cell.rounded == b[at].rounded }
  }

  claim every end in 0..=a.size {
    exact_at(a[..end], depth) == exact_at(b[..end], depth)
      and rounded_at(a[..end], depth) == rounded_at(b[..end], depth)
  }
}

proof fn same_sections_balance(a: [Cell], b: [Cell]) {
  require same_amounts(a, b)
  require every at, cell in a {
    if cell.depth == 1 { cell.rounded == b[at].rounded }
  }

  claim if runs_balance(b) { runs_balance(a) }

  same_depth_totals(a, b, 1)
}

proof fn same_depth_tracks(a: [Cell], b: [Cell], depth: Size, half: Int) {
  require same_amounts(a, b) and tracks(b, depth, half)
  require every at, cell in a {
    if cell.depth == depth { cell.rounded == b[at].rounded }
  }

  claim tracks(a, depth, half)
}

// Where the next page begins, or else the end.
spec fn page_end(cells: [Cell], from: Int) -> Int {
  require 0 <= from <= cells.size
  claim from <= result <= cells.size
  claim result == cells.size or cells[result].depth == 0
  claim every at in from..result { cells[at].depth > 0 }
  decreases cells.size - from

  if from == cells.size or cells[from].depth == 0 { from } else { page_end(cells, from + 1) }
}

// A page's parts are the sections from there to the next page.
proof fn page_is_a_run(cells: [Cell], page: Size, end: Size) {
  require is_in_reading_order(cells) and page < end <= cells.size and cells[page].depth == 0
  require every at in page + 1..end { cells[at].depth > 0 }
  require end == cells.size or cells[end].depth == 0
  claim exact_at(cells[..end], 1) == exact_at(cells[..page], 1) + exact_under(cells, page)
  claim rounded_at(cells[..end], 1) == rounded_at(cells[..page], 1) + rounded_under(cells, page)
  claim exact_at(cells[..end], 0) == exact_at(cells[..page], 0) + cells[page].exact.units
  claim rounded_at(cells[..end], 0) == rounded_at(cells[..page], 0) + cells[page].rounded

  // This is what reading order gives, and the rest is adding up.
  prove every at, cell in cells {
    (cell.parent == page) == (page < at < end and cell.depth == 1)
  }

  parts_so_far(cells, page, end, cells.size)
}

proof fn parts_so_far(cells: [Cell], page: Size, end: Size, count: Size) {
  require page < end <= cells.size and page < count <= cells.size and cells[page].depth == 0
  require every at in page + 1..end { cells[at].depth > 0 }
  require every at, cell in cells {
    (cell.parent == page) == (page < at < end and cell.depth == 1)
  }

  spec stop = min(count, end)
  claim exact_at(cells[..stop], 1) == exact_at(cells[..page], 1) + exact_under(cells[..count], page)
  claim rounded_at(cells[..stop], 1)
    == rounded_at(cells[..page], 1) + rounded_under(cells[..count], page)
  claim exact_at(cells[..stop], 0) == exact_at(cells[..page], 0) + cells[page].exact.units
  claim rounded_at(cells[..stop], 0) == rounded_at(cells[..page], 0) + cells[page].rounded

  if count > page + 1 { parts_so_far(cells, page, end, count - 1) }
}

// Between two pages, the pages so far come to the sections so far.
proof fn pages_meet_sections(cells: [Cell], end: Size) {
  require is_in_reading_order(cells) and is_exactly_added_up(cells) and end <= cells.size
  require end == cells.size or cells[end].depth == 0
  claim exact_at(cells[..end], 0) == exact_at(cells[..end], 1)
  decreases end

  if cells[..end].find_last_where(cell => cell.depth == 0) is some(page) {
    pages_meet_sections(cells, page)
    page_is_a_run(cells, page, end)
  }
}

proof fn page_adds_up(cells: [Cell], half: Int, page: Size) {
  require is_in_reading_order(cells) and is_exactly_added_up(cells)
  require tracks(cells, 0, half) and tracks(cells, 1, half)
  require page < cells.size and cells[page].depth == 0
  claim cells[page].rounded == rounded_under(cells, page)

  spec end = page_end(cells, page + 1)
  pages_meet_sections(cells, page)
  page_is_a_run(cells, page, end)
}

proof fn tracking_adds_up(cells: [Cell], half: Int) {
  require is_in_reading_order(cells) and is_exactly_added_up(cells) and 0 <= half < 100_000
  require tracks(cells, 0, half) and tracks(cells, 1, half)
  claim pages_add_up(cells) and runs_balance(cells)
  claim is_close(rounded_under(cells, none), exact_under(cells, none))

  prove every at, cell in cells {
    if cell.depth == 0 { cell.rounded == rounded_under(cells, at) }
  } by {
    page_adds_up(cells, half, at)
  }

  prove exact_under(cells, none) == exact_at(cells[..cells.size], 0)
  prove rounded_under(cells, none) == rounded_at(cells[..cells.size], 0)
}
