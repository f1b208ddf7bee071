// The questions that are asked over the outline.
import extra/term_ui as ui
import ./app { App, Move }
import ./heading

const width: ui.Length = :percent(85)

pub fn show(edit app: App) {
  dialog = app.dialog else return
  match dialog {
    :new_title(near, kind) => if ask(edit app, "Title of the new {kind}") {
      app.add_heading(near, kind)
    }
    :rename => if ask(edit app, "Rename") { app.rename_heading() }
    :find => if ask(edit app, "Pick figures by the start of the account, or by name") {
      app.pick_matches()
    }
    :publish => ask_to_publish(edit app)
    :move(move) => {
      place = choose(edit app, move_question(app, move), now => now.destinations(move)) else return
      app.finish_move(move, place)
    }
    :carry(section) => {
      question = "Carry {app.name_of(section)} to"
      line = choose(edit app, question, now => now.matching_lines()) else return
      app.finish_carry(section, line)
    }
  }
}

// Asks for a line of text, and returns true when Enter is pressed.
fn ask(edit app: App, question: Str) -> Bool {
  var is_answered = false
  ui.dialog("question", question, width: width, () => {
    is_answered = ui.text_input("answer", edit app.typed)
    if ui.is_pressed(:escape, help: "cancel") { app.close_dialog() }
  })

  is_answered
}

// Lists the headings that match what's typed, and returns the selected one when Enter is pressed.
fn choose(edit app: App, question: Str, matching: fn(App) -> List<Size>) -> Size? {
  var chosen: Size? = none
  ui.dialog("destination", question, width: width, height: :percent(80), () => {
    is_chosen = ui.text_input("filter", edit app.typed, placeholder: "Type to narrow the list")
    if ui.has_changed("filter", app.typed) { app.choice = 0 }

    places = matching(app)
    if places.is_empty() {
      ui.text("Nothing matches. Press Esc, and add it to the outline first.")
    }

    app.choice = ui.list("places", places.size, app.choice, takes_focus: false, at => {
      destination_row(app, places[at])
    })

    if is_chosen and not places.is_empty() { chosen = places[app.choice] }
    if ui.is_pressed(:escape, help: "cancel") { app.close_dialog() }
  })

  chosen
}

fn destination_row(app: App, at: Size) {
  ui.row(gap: 2, () => {
    ui.label(app.headings()[at].title, width: :percent(50))
    if heading.parent_of(app.headings(), at) is some(parent) {
      ui.label(app.name_of(parent), style: ui.theme().muted, width: :fill)
    }
  })
}

fn move_question(app: App, move: Move) -> Text {
  match move {
    :heading(at) => "Move {app.name_of(at)} under"
    :figures(chosen, none) => "Move {app.describe(chosen)} under"
    :figures(chosen, some(side)) => "When it's a {side}, show {app.describe(chosen)} under"
  }
}

fn ask_to_publish(edit app: App) {
  question = "Publish edition {app.editions.next_number()}?"
  ui.dialog("publish", question, width: width, gap: 1, () => {
    ui.text(
      "This saves the statement, and both notes of what's been reclassified: since the last edition, and since last year."
    )
    for warning in app.warnings() { ui.text(warning, style: ui.theme().error) }

    if ui.is_pressed(:char('y'), help: "publish") { app.confirm_publishing() }
    if ui.is_pressed(:escape, help: "cancel") or ui.is_pressed(:char('n')) { app.close_dialog() }
    ui.key_help()
  })
}
