// The state of the interface, and what the user can do to it. This module does no input or output.
import ./carry
import ./change_note
import ./edition { Editions }
import ./edition_files
import ./figures { Figures }
import ./heading { Heading, Kind }
import ./money { Side }
import ./outline { Outline, Placement, Step }
import ./printing
import ./rows { Folds, Listing, Row }
import ./search
import ./source
import ./statement { Statement }

part app/carrying, app/headings, app/moving, app/picking, app/publishing

// What the user is being asked or shown, over the outline.
pub type Dialog =
  | new_title(near: Size, kind: Kind)
  | rename
  | move(Move)
  | carry(section: Size)
  | find
  | publish

// What's waiting for a place to go. With `only_if`, just the balances on that side are moved.
pub type Move = heading(Size) | figures(chosen: List<Size>, only_if: Side?)

// A text that fills the screen in place of the outline.
pub data Document { title: Text, lines: Frozen<List<Text>>, first_column: Size = 0 }

// An outline to go back to, and where the cursor was in it.
type Version { outline: Outline, folds: Folds, cursor: Size }

// The state is copied for each key, so what's large is frozen.
pub type App {
  pub readonly statement: Frozen<Statement>,
  pub readonly listing: Frozen<Listing>,
  pub readonly folds: Folds,
  pub cursor: Size = 0,
  pub readonly picked: Set<Size> = Set(),  // figures that the next move or mark applies to
  pub readonly dialog: Dialog? = none,
  pub document: Document? = none,
  pub typed: Text = "",            // in the dialog's input
  pub choice: Size = 0,            // in the dialog's list
  pub notice: Text = "",           // what the last key did
  pub save_failure: Text? = none,  // why the outline isn't saved, for as long as that lasts
  pub readonly revision: Int = 0,  // goes up whenever the outline changes
  pub readonly editions: Editions,
  pub source_status: source.Status = :same,  // as of the last p
  request: Request? = none,
  past: List<Frozen<Version>> = [],
  future: List<Frozen<Version>> = [],
}

pub fn App.new(
  take outline: Outline,
  take figures: Figures,
  take editions: Editions = Editions {},
) -> App {
  statement = Frozen.of(Statement.new(outline, figures))
  listing = Frozen.of(rows.list(statement.value, Folds.new()))
  App { statement, listing, folds: Folds.new(), editions }
}

pub fn App.headings(self) -> [Heading] { @statement.outline.headings }

pub fn App.name_of(self, at: Size) -> Text { heading.name_of(@headings(), at) }

pub fn App.selected(self) -> Row { @listing.rows[@cursor] }

pub fn App.open_selected(edit self) {
  :heading(at) = @selected() else return
  @folds.set_open(@statement.outline.headings[at], true)
  @relist()
}

// Closes the selected heading if it's open, and otherwise goes to what the selection is under.
pub fn App.close_selected(edit self) {
  match @selected() {
    :heading(at) if @folds.is_open(@headings()[at]) => {
      @folds.set_open(@statement.outline.headings[at], false)
      @relist()
    }
    :heading(at) => if heading.parent_of(@headings(), at) is some(parent) {
      @select(:heading(parent))
    }
    :figure(row) => @select(if row.line is some(line) { :heading(line) } else { :unplaced_title })
    :received(_, line) => @select(:heading(line))
    :unplaced_title => {}
  }
}

pub fn App.open_dialog(edit self, dialog: Dialog, take typed: Text = "") {
  @dialog = dialog
  @typed = typed
  @choice = 0
}

pub fn App.close_dialog(edit self) { @dialog = none }

pub fn App.open_document(edit self, take title: Text, text: Str) {
  lines = text.lines().map(line => Text(if line == "\x0c" { "" } else { line }))
  @document = Document { title, lines: Frozen.of(lines) }
}

pub fn App.preview_statement(edit self) {
  @open_document("The statement", printing.statement_text(@statement.value))
}

pub fn App.preview_note(edit self) {
  @open_document("The note", change_note.since(@editions.last, @statement.value))
}

pub fn App.preview_note_since_last_year(edit self) {
  note = change_note.since_last_year(@editions.last_year, @statement.value)
  @open_document("The note since last year", note)
}

pub fn App.undo(edit self) {
  version = @past.pop() else return @say("There's nothing to undo.")
  @future.push(@version())
  @restore(version.value)
  @say("Undone. U redoes it.")
}

pub fn App.redo(edit self) {
  version = @future.pop() else return @say("There's nothing to redo.")
  @past.push(@version())
  @restore(version.value)
}

pub fn App.say(edit self, notice: Str) { @notice = notice }

fn App.version(self) -> Frozen<Version> {
  Frozen.of(Version { outline: @statement.outline, folds: @folds, cursor: @cursor })
}

fn App.restore(edit self, version: Version) {
  @folds = version.folds
  @cursor = version.cursor
  @show(version.outline)
}

// Adopts an edited outline, as one step that can be undone.
fn App.commit(edit self, take outline: Outline) {
  if outline == @statement.outline { return }
  @past.push(@version())
  @future.clear()
  @show(outline)
}

fn App.show(edit self, take outline: Outline) {
  @statement = Frozen.of(Statement.new(outline, copy @statement.figures))
  @revision += 1
  @relist()
}

fn App.select(edit self, row: Row) {
  @cursor = @listing.rows.find(row) else panic("only a row that's listed is selected")
}

// If the list gets shorter than the cursor's position, the last row is selected.
fn App.relist(edit self) {
  @listing = Frozen.of(rows.list(@statement.value, @folds))
  @cursor = min(@cursor, @listing.rows.size - 1)
}
