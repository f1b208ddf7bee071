// Helpers that run the program on the machine in main.fakes, set up its folder and read it back.
import io
import tasks
import ../figures
import ../folder
import ../main
import ../outline { Outline }
import ../samples { OldEdition, example_figures, example_outline, screen_of, squeezed_rows }

with main

pub const down = "\x1b[B"
pub const to_last_row = "\x1b[F"
pub const ctrl_c = "\x03"

// These keys are for the example.
pub const pin_revenue = down + "!"
pub const move_hedging = "/3200\rmother rev\r"

// Half of this is long enough for the program to draw the screen and to save the outline.
const turn = 1s

// Runs the program, and types one string of keys in each turn. `meanwhile` starts before the first
// is typed, and `next_turn` takes it past each one. Returns the exit code and its result.
pub fn run_while<T, E>(keys: [Text], meanwhile: concurrent fn() -> T fails E) -> (u8, T) {
  Log.lines.clear()
  for at, typed in keys { Stdin.after(turn * (at + 1), typed) }
  results = tasks.all(
    () => main.main(),
    () => {
      _ = tasks.sleep(turn / 2)
      meanwhile()
    },
  )

  Stdin.scheduled.clear()  // Keys that a run doesn't read aren't left for the next one.
  results
}

pub fn next_turn() { _ = tasks.sleep(turn) }

// Types the keys and quits, in a run that may not start. Returns the exit code.
pub fn try_with_keys(keys: Str) -> u8 {
  (exit_code, _) = run_while([keys + "q"], () => {})
  exit_code
}

pub fn run_with_keys(keys: Str) { expect try_with_keys(keys) == 0 }

pub fn screen() -> Text { screen_of(Stdout.out) }

// Runs the program, and returns the screen after `meanwhile` and then the keys.
pub fn screen_after(meanwhile: fn(), keys: Str) -> Text {
  (_, shown) = run_while([keys, ctrl_c], () => {
    meanwhile()
    next_turn()
    screen()
  })

  shown
}

// Returns what the program says as it refuses to start, having changed nothing.
pub fn refusal_to_start() -> Text {
  before = copy Fs.files
  expect try_with_keys(move_hedging + "py") == 1 and Fs.files == before
  Log.lines.join("\n")
}

pub fn saved_outline() -> Outline { folder.load("work", figures.parse(figures_2026)).outline }

pub fn note(number: Int) -> Text { io.read_text("work/edition-{number}/reclassified.txt") }

pub fn yearly_note(number: Int) -> Text {
  io.read_text("work/edition-{number}/reclassified-since-last-year.txt")
}

pub fn statement_rows(number: Int) -> List<Text> {
  squeezed_rows(io.read_text("work/edition-{number}/statement.txt"))
}

pub const figures_2026 = """
  account,name,2026,2025
  3000,Power,-900000,-800000
  3100,Certificates,-50000,-40000
  3900,Rent,-10000,-10000
  """

pub fn publish_from(source: Str, keys: Str = "") {
  io.save("figures.csv", source)
  run_with_keys(keys + "py")
}

pub fn start_from_example() {
  run_as_written()
  io.make_folders("work")
  io.save("work/outline.json", example_outline)
  io.save("figures.csv", example_figures)
}

pub fn publish_example() {
  start_from_example()
  run_with_keys("py")
}

// Leaves the example's figures to run on, with an old edition as edition 1.
pub fn start_from_old(edition: OldEdition) {
  start_from_example()
  edition.save_as_edition_1()

  // Every version published this note, but golden/before-carries was kept without it.
  io.save(
    "work/edition-1/reclassified.txt",
    "This is the first edition, so nothing has been reclassified.\n",
  )
}

// Makes edition 1 like one that was published before there were checksums.
pub fn take_away_checksums() {
  io.remove("work/edition-1/checksums.sha256")
  saved = io.read_text("work/edition-1/printed.json")
  io.save("work/edition-1/printed.json", saved.replace(",\n  \"has_checksums\": true", ""))
}
