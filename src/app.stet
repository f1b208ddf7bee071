// The state of the interface, and what the user can do to it. This module uses no ports.
import ./figures { Figures }
import ./heading { Heading }
import ./outline { Outline }
import ./rows { Folds, Listing, Row }
import ./statement { Statement }

// The state is copied for each key, so what's large is frozen.
pub type App {
  pub readonly statement: Frozen<Statement>,
  pub readonly listing: Frozen<Listing>,
  pub readonly folds: Folds,
  pub cursor: Size = 0,
}

pub fn App.new(take outline: Outline, take figures: Figures) -> App {
  statement = Frozen.of(Statement.new(outline, figures))
  App { statement, listing: Frozen.of(rows.list(statement.value, Folds.new())), folds: Folds.new() }
}

pub fn App.headings(self) -> [Heading] { @statement.outline.headings }

pub fn App.selected(self) -> Row { @listing.rows[@cursor] }

pub fn App.open_selected(edit self) {
  :heading(at) = @selected() else return
  @folds.set_open(@statement.outline.headings[at], true)
  @relist()
}

// Closes the selected heading if it's open, and otherwise goes to what the selection is under.
pub fn App.close_selected(edit self) {
  match @selected() {
    :heading(at) if @folds.is_open(@headings()[at]) => {
      @folds.set_open(@statement.outline.headings[at], false)
      @relist()
    }
    :heading(at) => if heading.parent_of(@headings(), at) is some(parent) {
      @select(:heading(parent))
    }
    :figure(row) => @select(if row.line is some(line) { :heading(line) } else { :unplaced_title })
    :unplaced_title => {}
  }
}

fn App.select(edit self, row: Row) {
  @cursor = @listing.rows.find(row) else panic("only a row that's listed is selected")
}

// If the list gets shorter than the cursor's position, the last row is selected.
fn App.relist(edit self) {
  @listing = Frozen.of(rows.list(@statement.value, @folds))
  @cursor = min(@cursor, @listing.rows.size - 1)
}
