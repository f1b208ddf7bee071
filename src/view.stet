// What the screen shows, and what each key does.
import extra/term_ui as ui
import ./app { App }
import ./figures { Year }
import ./money

// This runs again after every key or timer, so the state changes only inside a handler.
pub fn show(edit app: App) {
  app.cursor = ui.list("figures", app.figures.all.size, app.cursor, at => {
    figure = app.figures.all[at]
    ui.row(() => {
      ui.label(figure.label(), width: :fill)
      for year in Year.all {
        ui.label(money.exact_text(figure.amount(year)), align: :right, width: :fixed(22))
      }
    })
  })

  if ui.is_pressed(:char('q'), help: "quit") { ui.quit() }
  ui.key_help()
}
