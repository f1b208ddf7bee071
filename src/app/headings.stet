// What the user can do to headings.
part of app

pub fn App.start_heading(edit self, kind: Kind) {
  near = match @selected() {
    :heading(at) | :received(_, at) => at
    :figure(row) => row.line else return @ask_for_heading()
    :unplaced_title => return @ask_for_heading()
  }

  @open_dialog(:new_title(near, kind))
}

pub fn App.add_heading(edit self, near: Size, kind: Kind) {
  title = @accept_title() else return
  @edit_headings((edit outline) => outline.add(near, kind, title))
}

pub fn App.start_rename(edit self) {
  at = @selected_heading() else return @ask_for_heading()
  @open_dialog(:rename, @headings()[at].title)
}

pub fn App.rename_heading(edit self) {
  title = @accept_title() else return
  @edit_selected((edit outline, at) => outline.rename(at, title))
}

pub fn App.toggle_note(edit self) {
  @edit_selected((edit outline, at) => outline.toggle_note(at))
}

pub fn App.flip_signs(edit self) { @edit_selected((edit outline, at) => outline.flip_signs(at)) }

pub fn App.toggle_pin(edit self) {
  selected = @selected_heading() else return @say(heading.Refusal.no_number.message)
  @edit_selected((edit outline, at) => outline.toggle_pin(at))
  if @headings()[selected].is_pinned and @pin_warning() is some(warning) { @say(warning) }
}

pub fn App.shift(edit self, step: Step) {
  at = @selected_heading() else return @ask_for_heading()
  @edit_headings((edit outline) => outline.shift(at, step))
}

fn App.remove_heading(edit self, at: Size) {
  name = @name_of(at)
  count = @listing.figure_counts[at]
  ended = @carries_ended_with(at)
  if not @try_edit((edit outline) => outline.remove(at)) { return }
  if count > 0 {
    @say("Removed {name}, so {count.with_noun("figure", "figures")} became unplaced.")
  } else if not ended.is_empty() {
    @say("Removed {name}.")
  }

  for sentence in ended { @notice.add(" {sentence}") }
}

fn App.selected_heading(self) -> Size? {
  if @selected() is :heading(at) { at } else { none }
}

fn App.ask_for_heading(edit self) { @say("Select a heading first.") }

// Closes the dialog and returns what was typed, unless that's blank.
fn App.accept_title(edit self) -> Text? {
  title = figures.clean(@typed)
  if title.is_empty() { return none }
  @close_dialog()
  title
}

// For a change that leaves the selected heading where it is.
fn App.edit_selected(edit self, change: fn(edit Outline, Size) fails heading.Refusal) {
  at = @selected_heading() else return @ask_for_heading()
  @edit_headings((edit outline) => {
    change(edit outline, at)
    at
  })
}

// For a change that returns the heading to select afterward.
fn App.edit_headings(edit self, change: fn(edit Outline) -> Size fails heading.Refusal) {
  var at: Size = 0
  if not @try_edit((edit outline) => { at = change(edit outline) }) { return }
  @folds.uncover(@statement.outline.headings, at)
  @relist()
  @select(:heading(at))
}

// Makes a change, or says why it's refused and returns false.
fn App.try_edit(edit self, change: fn(edit Outline) fails heading.Refusal) -> Bool {
  var outline = copy @statement.outline
  change(edit outline) catch refusal {
    @say(refusal.message)
    return false
  }

  @commit(outline)
  true
}
