// Lemmas for the claims in rounding.stet.
part of rounding

// If the rounded parts are short of the true total, then one was rounded down, and vice versa.
proof fn some_part_can_give(cells: [Cell], parent: Size?) {
  claim if rounded_under(cells, parent) * 100_000 < exact_under(cells, parent) {
    any cell in cells {
      cell.parent == parent and cell.rounded * 100_000 < cell.exact.units
    }
  }

  claim if rounded_under(cells, parent) * 100_000 > exact_under(cells, parent) {
    any cell in cells {
      cell.parent == parent and cell.rounded * 100_000 > cell.exact.units
    }
  }

  if cells.size > 0 { some_part_can_give(cells[..cells.size - 1], parent) }
}

proof fn running_totals_fit(cells: [Cell], parent: Size?) {
  claim every count in 0..=cells.size {
    exact_under(cells[..count], parent).abs() <= volume_under(cells, parent)
  }

  claim if every cell in cells { is_close(cell.rounded, cell.exact.units) } {
    every count in 0..=cells.size {
      rounded_under(cells[..count], parent).abs() <= volume_under(cells, parent)
    }
  }

  claim every cell in cells {
    if cell.parent == parent { cell.exact.units.abs() <= volume_under(cells, parent) }
  }

  if cells.size > 0 { running_totals_fit(cells[..cells.size - 1], parent) }
}

pub proof fn each_is_within_limit(cells: [Cell]) {
  require is_within_limit(cells)
  claim every cell in cells { cell.exact.units.abs() <= max_volume.units }
}

pub proof fn same_volume(a: [Cell], b: [Cell], parent: Size?) {
  require same_amounts(a, b)
  claim volume_under(a, parent) == volume_under(b, parent)
}

proof fn same_totals(a: [Cell], b: [Cell], parent: Size?) {
  require same_amounts(a, b)
  claim every end in 0..=a.size {
    exact_under(a[..end], parent) == exact_under(b[..end], parent)
  }
}

proof fn totals_split(cells: [Cell], start: Size, end: Size, parent: Size?) {
  require start <= end <= cells.size
  claim exact_under(cells[..end], parent)
    == exact_under(cells[..start], parent) + exact_under(cells[start..end], parent)
  claim rounded_under(cells[..end], parent)
    == rounded_under(cells[..start], parent) + rounded_under(cells[start..end], parent)
  claim volume_under(cells[start..end], parent) <= volume_under(cells, parent)
}

pub proof fn same_own_cents(a: [Cell], b: [Cell]) {
  require same_amounts(a, b)
  claim every at in 0..a.size { own_cents(a, at) == own_cents(b, at) }
}

proof fn same_limits(a: [Cell], b: [Cell]) {
  require same_amounts(a, b) and is_within_limit(b)
  claim is_within_limit(a)

  prove every parent: Size? { volume_under(a, parent) == volume_under(b, parent) }

  same_own_cents(a, b)
}

// Only the parts of `parent` differ between the lists.
proof fn others_stay_settled(a: [Cell], b: [Cell], parent: Size) {
  require same_amounts(a, b)
  require every at, cell in a {
    if cell.parent != parent { cell.rounded == b[at].rounded }
  }

  claim rounded_under(a, none) == rounded_under(b, none)
  claim every at, cell in b {
    if at != parent and cell.parent != parent {
      rounded_under(a, at) == rounded_under(b, at) and is_settled(a, at) == is_settled(b, at)
    }
  } by {
    if at != parent {
      same_totals(a, b, at)
      same_group_totals(a, b, :parts_of(at))
    }
  }
}

pub proof fn same_shape_and_limits(a: [Cell], b: [Cell]) {
  require same_amounts(a, b)
  require is_in_reading_order(b) and is_exactly_added_up(b) and is_within_limit(b)
  claim is_in_reading_order(a) and is_exactly_added_up(a) and is_within_limit(a)
  claim exact_under(a, none) == exact_under(b, none)

  same_limits(a, b)
}

// So no level is as large as the number of cells.
proof fn has_a_cell_at_each_level(cells: [Cell], at: Size) {
  require at < cells.size and is_in_reading_order(cells)
  claim cells[at].level < cells.count(cell => cell.level <= cells[at].level)
  decreases cells[at].level

  if cells[at].parent is some(parent) { has_a_cell_at_each_level(cells, parent) }
}
