// What the screen shows, and what each key does.
import extra/term_ui as ui
import extra/tui { Style }
import ./app { App }
import ./drawing

// This runs again after every key or timer, so the state changes only inside a handler.
pub fn show(edit app: App) {
  drawing.column_titles(app)
  app.cursor = ui.list("outline", app.listing.rows.size, app.cursor, at => {
    drawing.row(app, app.listing.rows[at])
  })

  ui.separator()
  ui.label(drawing.details(app), style: Style { dim: true })
  ui.key_help()

  if ui.is_pressed(:right) { app.open_selected() }
  if ui.is_pressed(:left) { app.close_selected() }
  if ui.is_pressed(:char('q'), help: "quit") { ui.quit() }
}
