// The outline is saved as it changes, and the next run carries on from it.
import io
import extra/term_ui as ui
import ../app { App }
import ../figures
import ../main
import ../outline { Outline }
import ../view
import ./runs { ctrl_c, next_turn, run_while, run_with_keys, saved_outline, screen, to_last_row }

with main

// Types the keys on a full disk, and returns the screen a second later, and again once there's
// room.
fn screens_on_full_disk(keys: Str) -> (Text, Text) {
  Fs.free_bytes = 0
  (_, screens) = run_while([keys, "", ctrl_c], () => {
    next_turn()
    while_full = screen()
    Fs.free_bytes = 1_000_000
    next_turn()
    (while_full, screen())
  })

  screens
}

test "the next run carries on from the saved outline" {
  run_as_written()
  Stdin.after(1s, "lCash\r/1\rm\rq")
  expect main.main() == 0
  Stdin.after(1s, "lOverdraft\r/1\rcover\rq")
  expect main.main() == 0
  expect saved_outline().line_for("1920", 1) == 1 and saved_outline().line_for("1920", -1) == 2
}

test "an outline that can't be saved is printed at the end" {
  run_as_written()
  Fs.free_bytes = 0
  Stdin.after(1s, "lCash\r")
  Stdin.after(2s, "q")
  expect main.main() == 1
  expect Stdout.out.contains("Not saved") and Stdout.out.contains(`"title": "Cash"`)
}

test "a save that failed is made once there's room, without waiting for the end" {
  run_as_written()
  Fs.free_bytes = 0
  _ = run_while(["lCash\r", "", "q"], () => {
    next_turn()
    expect not io.exists("work/outline.json")
    Fs.free_bytes = 1_000_000
    next_turn()
    expect saved_outline().headings[1].title == "Cash"
  })
}

test "news of the outline's save doesn't hide that an edition wasn't published" {
  run_as_written()
  (while_full, afterward) = screens_on_full_disk("lCash\rpy")
  expect while_full.contains("Not saved") and while_full.contains("Not published")
  expect not afterward.contains("Not saved") and afterward.contains("Not published")
}

test "whatever a key says stays on the screen, as saves fail and recover" (choices: [u8; 4]) {
  run_as_written()
  presses = ["x", "u", "U", "<", "t", "-", " ", "c\r", "/1\rm\r", "/2\r", "\x1b[A", "\x1b[B"]
  keys = "lCash\r/1\rm\r" + choices.map(choice => presses[Int(choice) % presses.size]).join("")

  // This is the same view, with no disk.
  var app = App.new(Outline.new(), figures.parse(io.read_text("figures.csv")))
  var session = ui.Session.new((80, 24))
  session.send_keys(keys, uses_alt: false)
  _ = session.render((edit provider) => with ui.View = edit provider { view.show(edit app) })

  (while_full, afterward) = screens_on_full_disk(keys)
  expect while_full.contains(app.notice) and afterward.contains(app.notice)
  expect while_full.contains("Not saved") and not afterward.contains("Not saved")
}

test "a damaged outline is left alone" {
  run_as_written()
  good = Outline.new().to_json()
  damaged = each(
    "shopping list",
    good.replace(`"id": 2`, `"id": 1`),
    good.replace(`"next_id": 3`, `"next_id": 2`),
    good.replace(`"depth": 0`, `"depth": 1`),
    good.replace(`"is_pinned": false`, `"is_pinned": true`),
    `{"headings":[],"rules":{},"next_id":1}`,
  )
  io.make_folders("work")
  io.save("work/outline.json", damaged)
  expect main.main() == 1 and Log.lines[0].contains("outline.json is damaged")
  expect io.read_text("work/outline.json") == damaged
}

test "an outline that's deleted comes back from the last edition" {
  run_as_written()
  run_with_keys("lCash\rpylStock\r")
  io.remove("work/outline.json")
  expect saved_outline().headings.map(each => each.title)
    == ["Income statement", "Cash", "Balance sheet"]
}

test "keys that can do nothing say why, and nothing is saved" {
  run_as_written()
  answers: List<(Text, Text)> = [
    ("u", "There's nothing to undo."),
    ("U", "There's nothing to redo."),
    (" ", "Only figures can be picked."),
    ("c", "Select a figure first."),
    ("m", "A page can't go under anything."),
    (to_last_row + "x", "It's unplaced already."),
    ("m", "Nothing matches. Press Esc, and add it to the outline first."),
  ]
  (exit_code, _) = run_while(answers.map(((keys, _)) => keys) + ["\x1b", "q"], () => {
    for (_, answer) in answers {
      next_turn()
      expect screen().contains(answer)
    }
  })

  expect exit_code == 0 and io.list_names("work").is_empty()
}
