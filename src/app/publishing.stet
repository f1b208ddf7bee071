// Publishing, and all that she's warned of first.
part of app

// What needs the disk, and so is left for main to do.
pub type Request = check_source | publish

pub fn App.take_request(edit self) -> Request? { @request.take() }

pub fn App.start_publishing(edit self) {
  @open_dialog(:publish)
  @request = :check_source
}

pub fn App.confirm_publishing(edit self) {
  @close_dialog()
  @request = :publish
}

// Takes the editions as they are now, with the new one as the last.
pub fn App.finish_publishing(edit self, take editions: Editions) {
  name = edition_files.folder_name(editions.last_number())
  @say("Published in {name}, with both notes of what was reclassified.")
  @editions = editions
}

// What she's told before she confirms, in order. None of it stops her.
pub fn App.warnings(self) -> List<Text> {
  [@source_warning(), @balance_warning(), @pin_warning(), @unplaced_warning()].filter_map(
    warning => warning
  )
}

fn App.source_warning(self) -> Text? {
  advice = "To use it, quit and start again."
  match @source_status {
    :same => none
    :changed => "The figures' file has changed. {advice}"
    :unreadable => "The figures' file can't be read now. {advice}"
  }
}

// The amount has its own row, so that it isn't parted from its side.
fn App.balance_warning(self) -> Text? {
  (page, year) = try @statement.first_unbalanced_page()
  name = @statement.figures.year_name(year)
  amount = money.exact_text(@statement.balance(page, year))
  "{@name_of(page)} doesn't net to zero in {name}.\nIt nets to {amount}."
}

// Returns none if every pinned heading prints its nearest thousand.
fn App.pin_warning(self) -> Text? {
  unheld = @statement.unheld_pins()
  (at, year) = try unheld.first()
  name = @statement.figures.year_name(year)
  others = (unheld.size - 1).with_noun("other pinned number", "other pinned numbers")
  "{@name_of(at)} is pinned, but gives way in {name} so that the statement adds up."
    + if unheld.size > 1 { " The same goes for {others}." } else { "" }
}

fn App.unplaced_warning(self) -> Text? {
  if @listing.unplaced_count == 0 { return none }
  "It will list {@listing.unplaced_count.with_noun("figure", "figures")} as unplaced."
}
