// The questions that are asked over the outline.
import extra/term_ui as ui
import ./app { App }

const width: ui.Length = :percent(85)

pub fn show(edit app: App) {
  dialog = app.dialog else return
  match dialog {
    :new_title(near, kind) => if ask(edit app, "Title of the new {kind}") {
      app.add_heading(near, kind)
    }
    :rename => if ask(edit app, "Rename") { app.rename_heading() }
  }
}

// Asks for a line of text, and returns true when Enter is pressed.
fn ask(edit app: App, question: Str) -> Bool {
  var is_answered = false
  ui.dialog("question", question, width: width, () => {
    is_answered = ui.text_input("answer", edit app.typed)
    if ui.is_pressed(:escape, help: "cancel") { app.close_dialog() }
  })

  is_answered
}
