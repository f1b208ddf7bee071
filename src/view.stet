// What the screen shows, and what each key does.
import extra/term_ui as ui
import extra/tui { Style }
import ./app { App, Document }
import ./dialogs
import ./drawing
import ./help

// How far Left and Right scroll a document.
const sideways_step = 8

// This runs again after every key or timer, so the state changes only inside a handler.
pub fn show(edit app: App) {
  // A notice lasts until the next key.
  ui.intercept_keys(_ => {
    app.notice.clear()
    false
  })

  if edit app.document is some(document) {
    if not read(edit document) { app.document = none }
  } else {
    show_outline(edit app)
  }
}

// Shows a document, and returns false when the user closes it.
fn read(edit document: Document) -> Bool {
  ui.label(document.title, style: Style { color: :cyan, bold: true })
  ui.scroll_list("document", document.lines.size, at => {
    ui.label(document.lines[at], first_column: document.first_column)
  })

  ui.key_help()

  if ui.is_pressed(:right) { document.first_column += sideways_step }
  if ui.is_pressed(:left) {
    document.first_column = max(document.first_column - sideways_step, 0)
  }

  not (ui.is_pressed(:escape, help: "back") or ui.is_pressed(:char('q')))
}

fn show_outline(edit app: App) {
  drawing.column_titles(app)
  app.cursor = ui.list("outline", app.listing.rows.size, app.cursor, at => {
    drawing.row(app, app.listing.rows[at])
  })

  ui.separator()
  if app.save_failure is some(reason) { ui.text("Not saved: {reason}", style: ui.theme().error) }
  status_line(app)
  ui.key_help()

  if ui.is_pressed(:char('?'), help: "keys") { app.open_document("Keys", help.text) }
  if ui.is_pressed(:right) { app.open_selected() }
  if ui.is_pressed(:left) { app.close_selected() }
  moving_keys(edit app)
  heading_keys(edit app)
  if ui.is_pressed(:char('u')) { app.undo() }
  if ui.is_pressed(:char('U')) { app.redo() }
  if ui.is_pressed(:char('v'), help: "preview") { app.preview_statement() }
  if ui.is_pressed(:char('w')) { app.preview_note() }
  if ui.is_pressed(:char('W')) { app.preview_note_since_last_year() }
  if ui.is_pressed(:char('p'), help: "publish") { app.start_publishing() }
  if ui.is_pressed(:char('q'), help: "quit") { ui.quit() }
  dialogs.show(edit app)
}

fn status_line(app: App) {
  if app.notice.is_empty() {
    ui.label(drawing.details(app), style: Style { dim: true })
  } else {
    ui.text(app.notice, style: Style { color: :yellow, bold: true })
  }
}

fn moving_keys(edit app: App) {
  if ui.is_pressed(:char(' ')) { app.toggle_pick() }
  if ui.is_pressed(:char('/'), help: "find") { app.open_dialog(:find) }
  if ui.is_pressed(:escape) { app.clear_picks() }
  if ui.is_pressed(:char('m'), help: "move") { app.start_move() }
  if ui.is_pressed(:char('c')) { app.start_mark(:credit) }
  if ui.is_pressed(:char('d')) { app.start_mark(:debit) }
  if ui.is_pressed(:char('x')) { app.remove_selected() }
}

fn heading_keys(edit app: App) {
  if ui.is_pressed(:char('l'), help: "line") { app.start_heading(:line) }
  if ui.is_pressed(:char('s')) { app.start_heading(:subtotal) }
  if ui.is_pressed(:char('n')) { app.start_heading(:note) }
  if ui.is_pressed(:char('P')) { app.start_heading(:page) }
  if ui.is_pressed(:char('r')) { app.start_rename() }
  if ui.is_pressed(:char('t')) { app.toggle_note() }
  if ui.is_pressed(:char('-')) { app.flip_signs() }
  if ui.is_pressed(:char('=')) { app.toggle_carry() }
  if ui.is_pressed(:char('!')) { app.toggle_pin() }
  if ui.is_pressed(:char('[')) { app.shift(:up) }
  if ui.is_pressed(:char(']')) { app.shift(:down) }
  if ui.is_pressed(:char('>')) { app.shift(:inward) }
  if ui.is_pressed(:char('<')) { app.shift(:outward) }
}
