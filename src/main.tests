// These tests run the real main on a fake terminal. Time is simulated, so waiting takes no time.
import file_details
import json
import ./heading
import ./outline { Outline }
import ./samples { OldEdition, files_in, position, squeezed }
import ./end_to_end/runs {
  down, move_hedging, note, pin_revenue, publish_example, refusal_to_start, run_while,
  run_with_keys, saved_outline, screen_after, start_from_example, start_from_old,
  take_away_checksums, try_with_keys,
}

with main

test "q quits, and the terminal is put back" {
  // If the q were lost, the program would rightly keep running.
  run_as_written()
  Stdin.after(2s, "q")
  expect main() == 0 and Terminal.mode is :normal
  expect Stdout.out.contains("1920 Bank")
}

test "Ctrl-C isn't a success, but the work is saved" {
  run_as_written()
  Stdin.after(1s, "lCash\r\x03")
  expect main() == 130 and saved_outline().headings[1].title == "Cash"
}

test "the terminal is put back after SIGTERM" {
  run_as_written()  // If the signal were lost, the program would rightly keep running.
  Stdin.after(990ms, "lCash\r")
  Signals.after(1s, :term)
  _ = main()
  expect Terminal.mode is :normal and Signals.exit_signal == :term
  expect saved_outline().headings[1].title == "Cash"
}

test "it says so if there's no terminal" {
  Terminal.attached = false
  expect main() == 1 and Log.lines.any(line => line.contains("can't use the terminal"))
}

test "a bad figure stops the program, which names the line" {
  run_as_written()
  Fs.files["figures.csv"].extend("1920,Bank again,1,1\n")
  expect main() == 1
  expect Log.lines
    == ["outliner: can't read the figures: line 3: this account is on an earlier row too"]
}

test "a line that's added to an old outline doesn't pass for a published one" {
  run_as_written()
  run_with_keys("lCash\r/1\rm\rpy")
  io.save("work/outline.json", Outline.new().to_json())
  run_with_keys("lDeposits\r/1\rm\rpy")
  expect io.read_text("work/edition-2/reclassified.txt").contains("From: Cash, in Income statement")
}

test "a damaged edition isn't taken for a missing one" {
  run_as_written()
  run_with_keys("py")
  take_away_checksums()
  io.save("work/edition-1/figures.csv", "nonsense")
  expect main() == 1 and Log.lines[0].contains("edition-1/figures.csv is damaged: line 1")
}

test "an edition's damaged numbers aren't taken for missing ones" {
  run_as_written()
  run_with_keys("lCash\rpy")
  if each(false, true) { take_away_checksums() }
  io.save("work/edition-1/printed.json", each("nonsense", `{"by_heading":{}}`))
  expect main() == 1 and Log.lines[0].contains("edition-1/printed.json is damaged")
}

fn copy_edition(number: Int, to: Path) {
  io.make_folders(to)
  for name in io.list_names("work/edition-{number}") {
    io.save("{to}/{name}", io.read("work/edition-{number}/{name}"))
  }
}

test "an edition's folder is refused, and the one that holds it is named" {
  publish_example()
  Env.arguments = ["work/edition-1/figures.csv", each("work/edition-1", "work/edition-1/.")]
  message = refusal_to_start()
  expect message.contains("is a published edition") and message.ends_with("instead: /here/work")

  Env.arguments = ["figures.csv", "work"]
  run_with_keys(move_hedging + "py")
  expect note(2).contains("""
    From: Power sales, in Revenue, in Blue Fell Hydro: income statement
    To:   Other revenue, in Revenue, in Blue Fell Hydro: income statement
    Figure               Year            Amount
    -------------------------------------------
    3200 Hedging result  2026  13,658,238.07 Dr
    """)
}

test "a copy of an edition is refused too, even from inside it" {
  publish_example()
  copy_edition(1, "final")
  copy_edition(1, ".")
  Env.arguments = ["figures.csv", each("final", ".")]
  message = refusal_to_start()
  expect message.contains("is a published edition")
    and message.contains("Give the folder that it was published in instead")
}

test "a folder with copies of an edition's outline, figures and statement isn't an edition" {
  publish_example()
  for name in ["figures.csv", "statement.txt"] {
    io.save("work/{name}", io.read("work/edition-1/{name}"))
  }

  run_with_keys("py")
  expect note(2).count("None.") == 4

  io.make_folders("new")
  io.save("new/outline.json", io.read("work/edition-1/outline.json"))
  Env.arguments = ["figures.csv", "new"]
  run_with_keys("py")
  expect io.read("new/edition-1/statement.txt") == io.read("work/edition-1/statement.txt")
}

type Route = own_name | roundabout | linked_folder | renamed | linked_outline | working_folder

// Returns the folder to give the program, and the one where edition 1 then is.
fn Route.prepare(self) -> (Text, Path) {
  match self {
    :own_name => ("work/edition-1", "work/edition-1")
    :roundabout => ("/here/work/edition-1/../edition-1/", "work/edition-1")
    :linked_folder => {
      file_details.make_symlink("work/edition-1", "latest")
      ("latest", "work/edition-1")
    }
    :renamed => {
      io.rename("work/edition-1", "final")
      ("final", "final")
    }
    :linked_outline => {
      io.remove("work/outline.json")
      file_details.make_symlink("edition-1/outline.json", "work/outline.json")
      ("work", "work/edition-1")
    }
    :working_folder => ("work", "work/edition-1")
  }
}

test "no run changes an edition, however it's reached, and even if it has lost a file" {
  old_edition = each<OldEdition?>(:first_version, :before_carries, none)
  if old_edition is some(edition) { start_from_old(edition) } else { publish_example() }
  lost = each<Text?>(none, "figures.csv", "outline.json", "printed.json")
  if lost is some(name) { io.remove("work/edition-1/{name}") }
  route = each(Route.all)
  (given, published) = route.prepare()
  before = files_in(published)

  Env.arguments = ["figures.csv", given]
  exit_code = try_with_keys("lNew\rpy")
  expect files_in(published) == before
  if lost is none {
    expect exit_code == if route is :working_folder { 0 } else { 1 }
  }
}

test "an outline that becomes a link into an edition during a run isn't saved through it" {
  publish_example()
  before = files_in("work/edition-1")
  (exit_code, _) = run_while(["lNew\rq"], () => Route.linked_outline.prepare())
  expect exit_code == 1 and Log.lines[0].contains("is a link into /here/work/edition-1")
  expect files_in("work/edition-1") == before
}

test "an outline can still be a link to a folder that isn't an edition" {
  start_from_example()
  io.make_folders("work/kept")
  io.rename("work/outline.json", "work/kept/outline.json")
  file_details.make_symlink(
    each("kept/outline.json", "../work/kept/outline.json"),
    "work/outline.json",
  )
  run_with_keys("lStock\r")
  expect io.read_text("work/kept/outline.json").contains("Stock")
}

// The keys that select a heading of the saved outline, in a run that has just started.
fn to_heading(title: Str) -> Text { down.repeat(position(saved_outline(), title)) }

// The keys that add a line and move 3200 there.
fn hedge_in(line: Str, parent: Str) -> Text { to_heading(parent) + "l{line}\r/3200\rm{line}\r" }

test "lines that were added to two copies of the outline aren't taken for one" {
  publish_example()
  run_with_keys(hedge_in("Hedging", "Revenue"))
  kept = io.read("work/outline.json")
  io.save("work/outline.json", io.read("work/edition-1/outline.json"))
  run_with_keys(hedge_in("Derivatives", "Net finance costs") + "py")
  io.save("work/outline.json", kept)
  run_with_keys("py")

  expect note(3).contains("""
    From: Derivatives, in Net finance costs, in Blue Fell Hydro: income statement
    To:   Hedging, in Revenue, in Blue Fell Hydro: income statement
    Figure               Year            Amount
    -------------------------------------------
    3200 Hedging result  2026  13,658,238.07 Dr
    3200 Hedging result  2025  12,472,397.86 Dr

    Headings that changed
    =====================
    Added: Hedging, in Revenue, in Blue Fell Hydro: income statement
    Removed: Derivatives, in Net finance costs, in Blue Fell Hydro: income statement

    """)

  // The first is in the column for "Was", and the second in that for "Now".
  expect note(3).contains("Derivatives        2026   -13,658\n")
    and note(3).contains("Hedging            2026             -13,659\n")
}

test "a line is the same line in every copy of the outline that it was added to" {
  publish_example()
  run_with_keys(hedge_in("Hedging", "Revenue") + "py")
  kept = io.read("work/outline.json")
  run_with_keys(to_heading("Hedging") + "r\x15Price hedges\rpy")
  io.save("work/outline.json", kept)
  run_with_keys("py")
  expect note(4).count("None.") == 3 and note(4).contains("""
    =====================
    Renamed: Price hedges
         to: Hedging, in Revenue, in Blue Fell Hydro: income statement

    Source figures
    """)
}

// A run that adds a heading. It starts from a kept copy of the outline, or else with none.
type Sitting { kept_copy: u8?, kind: heading.Kind, ending: Ending }
type Ending = quit | publish | publish_and_undo | publish_and_withdraw

fn titles_in(path: Path) -> List<Text> {
  json.decode_saved<Outline>(io.read(path)).headings.map(each => each.title)
}

// Publishes an edition, and checks that its note has just the titles that came and went.
fn publish_and_check_headings(number: Int) {
  run_with_keys("py")
  if number == 1 { return }

  before = titles_in("work/edition-{number - 1}/outline.json")
  now = titles_in("work/edition-{number}/outline.json")
  expected = now.filter(title => not before.has(title)).map(title => "Added: {title}")
    + before.filter(title => not now.has(title)).map(title => "Removed: {title}")
  listed = note(number).lines().filter(line => line.contains(": ")).map(line => line.cut(',').0)
  expect listed.map(line => Text(line)) == expected
}

// Each heading gets a title of its own and keeps it, so the titles say which headings are the same.
test "a note matches just the headings that were added once, whichever copies they've been in" (
  sittings: [Sitting; 4],
) {
  run_as_written()
  io.make_folders("work")
  var copies: List<Text> = [Outline.new().to_json()], editions = 0
  for at, sitting in sittings {
    io.remove("work/outline.json")
    if sitting.kept_copy is some(choice) {
      io.save("work/outline.json", copies[Int(choice) % copies.size])
    }

    adding = "{["P", "s", "n", "l"][Int(sitting.kind)]}h{at}\r"
    run_with_keys(match sitting.ending {
      :quit => adding
      :publish | :publish_and_withdraw => adding + "py"
      :publish_and_undo => adding + "pyu" + adding.replace("h", "again")
    })

    if sitting.ending is :publish | :publish_and_undo { editions += 1 }
    if sitting.ending is :publish_and_withdraw { io.remove_tree("work/edition-{editions + 1}") }
    copies.push(io.read_text("work/outline.json"))
  }

  for at, kept in copies {
    io.save("work/outline.json", kept)
    publish_and_check_headings(editions + at + 1)
  }
}

fn expect_to_name_damaged(message: Str, name: Str) {
  expect message.contains("{name} is damaged")
    and message.contains("Restore it, or withdraw the edition")
}

fn first_lines(text: Str, count: Size) -> Text { text.lines()[..count].join("\n") + "\n" }

test "an edition's figures that are cut short or out by a cent stop the program until restored" {
  publish_example()
  whole = io.read_text("work/edition-1/figures.csv")
  altered = each(first_lines(whole, 54), whole.replace("60789823.68", "60789823.69"))
  io.save("work/edition-1/figures.csv", altered)
  expect_to_name_damaged(refusal_to_start(), "edition-1/figures.csv")

  io.save("work/edition-1/figures.csv", whole)
  run_with_keys("py")
  expect note(2).count("None.") == 4
}

test "an edition's figures that are cut short during a run stop the publishing" {
  publish_example()
  cut = first_lines(io.read_text("work/edition-1/figures.csv"), 54)
  shown = screen_after(() => io.save("work/edition-1/figures.csv", cut), "py")
  expect_to_name_damaged(squeezed(shown), "Not published: edition-1/figures.csv")
  expect not io.exists("work/edition-2") and io.read_text("work/edition-1/figures.csv") == cut
}

test "an edition's lost numbers or altered outline stop the program until it's withdrawn" {
  publish_example()
  run_with_keys(pin_revenue + "py")
  io.rename("work/edition-2/printed.json", "printed.json")
  expect_to_name_damaged(refusal_to_start(), "edition-2/printed.json")

  io.rename("printed.json", "work/edition-2/printed.json")
  outline = io.read_text("work/edition-2/outline.json")
  io.save("work/edition-2/outline.json", outline.replace("Power sales", "Sales"))
  expect_to_name_damaged(refusal_to_start(), "edition-2/outline.json")

  io.remove_tree("work/edition-2")
  run_with_keys("")
}
