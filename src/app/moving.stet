// Moving figures and headings to a place that's chosen from a list, and taking them out again.
part of app

pub fn App.start_move(edit self) {
  if not @picked.is_empty() { return @open_dialog(:move(:figures(@picked.keys(), none))) }

  move: Move = match @selected() {
    :heading(at) if @headings()[at].kind is :page =>
      return @say(heading.Refusal.page_inside.message)
    :heading(at) => :heading(at)
    :figure(row) => :figures([row.figure], row.only_if)
    :received(_, _) | :unplaced_title => return @say("Select a figure or a heading first.")
  }

  @open_dialog(:move(move))
}

// Asks where a figure belongs in a year when its balance is on this side.
pub fn App.start_mark(edit self, side: Side) {
  var chosen = @picked.keys()
  if chosen.is_empty() {
    :figure(row) = @selected() else return @say("Select a figure first.")
    chosen.push(row.figure)
  }

  if chosen.any(figure => @placement(figure) is none) {
    return @say("Move a figure under its usual line before you mark it.")
  }

  @open_dialog(:move(:figures(chosen, side)))
}

fn App.placement(self, figure: Size) -> Placement? {
  @statement.outline.placement(@statement.figures.all[figure].account)
}

// The headings that can take the move, and that match what was typed.
pub fn App.destinations(self, move: Move) -> List<Size> {
  :heading(moved) = move else return @matching_lines()
  end = heading.end_of(@headings(), moved)
  @matching_headings(at => @headings()[at].kind is not :line and not (moved <= at < end))
}

pub fn App.matching_lines(self) -> List<Size> {
  @matching_headings(at => @headings()[at].kind is :line)
}

// Of the headings that are offered, those whose paths have each of the words that were typed. Those
// that match by their own titles come first.
fn App.matching_headings(self, is_offered: fn(Size) -> Bool) -> List<Size> {
  headings = @headings()
  var places = List<Size>()
  for at in 0..headings.size {
    if is_offered(at) and search.has_words(heading.path_of(headings, at), @typed) {
      places.push(at)
    }
  }

  places.sorted_by(at => search.distance(headings[at].title, @typed))
}

pub fn App.finish_move(edit self, move: Move, place: Size) {
  @close_dialog()
  match move {
    :heading(at) => @edit_headings((edit outline) => outline.move_under(at, place))
    :figures(chosen, only_if) => {
      @clear_picks()
      @move_figures(chosen, only_if, place)
    }
  }
}

fn App.move_figures(edit self, chosen: [Size], only_if: Side?, line: Size) {
  marked = chosen.filter(figure => @placement(figure) is some(lines) and lines.is_marked())
  var outline = copy @statement.outline
  for figure in chosen {
    account = @statement.figures.all[figure].account
    var lines = Placement { debit: line, credit: line }
    if only_if is some(side) {
      before = outline.placement(account) else panic("only a placed figure is marked")
      if side is :debit { lines.credit = before.credit } else { lines.debit = before.debit }
    }

    outline.place(account, lines)
  }

  @commit_figures(outline)
  condition = if only_if is some(side) { " when it's a {side}" } else { "" }
  @say("Put {@describe(chosen)} under {@name_of(line)}{condition}.")
  if only_if is none and not marked.is_empty() {
    @notice.add(" That unmarked {@describe(marked)}.")
  }
}

pub fn App.remove_selected(edit self) {
  match @selected() {
    :heading(at) => @remove_heading(at)
    :figure(row) => @remove_figure(row)
    :received(_, _) => @say("To end this carry, press = on its section's own row.")
    :unplaced_title => {}
  }
}

// Takes a figure off the line that this row is under. A marked figure is left on its other line.
fn App.remove_figure(edit self, row: rows.FigureRow) {
  account = @statement.figures.all[row.figure].account
  lines = @placement(row.figure) else return @say("It's unplaced already.")
  if lines.is_marked() {
    return @move_figures(
      [row.figure],
      none,
      if row.line == lines.debit { lines.credit } else { lines.debit },
    )
  }

  var outline = copy @statement.outline
  outline.unplace(account)
  @commit_figures(outline)
  @say("{@describe([row.figure])} is unplaced now.")
}

// The cursor stays on its row if that's still there, and otherwise goes on to the next that is.
fn App.commit_figures(edit self, take outline: Outline) {
  onward = @listing.rows[@cursor..].map(rows.without_mark)
  @commit(outline)

  var positions = Map<Row, Size>()
  for at, row in @listing.rows { positions[rows.without_mark(row)] = at }
  @cursor = onward.filter_map(row => positions.get(row)).first() else @listing.rows.size - 1
}

pub fn App.describe(self, chosen: [Size]) -> Text {
  if chosen is [only] { @statement.figures.all[only].label() } else { "{chosen.size} figures" }
}
