// Picking several figures, to move or mark them together.
part of app

// Goes on to the next row too, so that a run of figures takes one key each.
pub fn App.toggle_pick(edit self) {
  :figure(row) = @selected() else return @say("Only figures can be picked.")
  if @picked.has(row.figure) {
    _ = @picked.swap_remove(row.figure)
  } else {
    @picked.add(row.figure)
  }

  if @cursor + 1 < @listing.rows.size { @cursor += 1 }
}

pub fn App.clear_picks(edit self) { @picked = Set() }

// Picks just the figures that match what was typed. Their lines are opened, so that none of them
// is moved unseen.
pub fn App.pick_matches(edit self) {
  @close_dialog()
  if @typed.is_blank() { return }

  @clear_picks()
  for at, figure in @statement.figures.all {
    if search.matches_figure(figure, @typed) { @picked.add(at) }
  }

  if @picked.is_empty() { return @say("No figure matches.") }
  for lines in Set.of(@picked.filter_map(figure => @placement(figure))) {
    for side in Side.all {
      @folds.uncover(@statement.outline.headings, lines.line(side))
      @folds.set_open(@statement.outline.headings[lines.line(side)], true)
    }
  }

  @relist()
  var found = List<Size>()
  for at, row in @listing.rows {
    if row is :figure(listed) and @picked.has(listed.figure) { found.push(at) }
  }

  // Going to the far end of them scrolls the others into view too.
  @cursor = if found[0] < @cursor { found[0] } else { found[found.size - 1] }
}
