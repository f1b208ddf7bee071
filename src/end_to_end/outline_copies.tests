// The notes tell headings apart when a kept copy of the outline is put back.
import io
import json
import ../heading
import ../main
import ../outline { Outline }
import ../samples { position }
import ./runs { down, note, publish_example, run_with_keys, saved_outline }

with main

// The keys that select a heading of the saved outline, in a run that has just started.
fn to_heading(title: Str) -> Text { down.repeat(position(saved_outline(), title)) }

// The keys that add a line and move 3200 there.
fn hedge_in(line: Str, parent: Str) -> Text { to_heading(parent) + "l{line}\r/3200\rm{line}\r" }

// A run that adds a heading. It starts from a kept copy of the outline, or else with none.
type Sitting { kept_copy: u8?, kind: heading.Kind, ending: Ending }

type Ending = quit | publish | publish_and_undo | publish_and_withdraw

fn titles_in(path: Path) -> List<Text> {
  json.decode_saved<Outline>(io.read(path)).headings.map(each => each.title)
}

// Publishes an edition, and checks that its note has just the titles that came and went.
fn publish_and_check_headings(number: Int) {
  run_with_keys("py")
  if number == 1 { return }

  before = titles_in("work/edition-{number - 1}/outline.json")
  now = titles_in("work/edition-{number}/outline.json")
  expected = now.filter(title => not before.has(title)).map(title => "Added: {title}")
    + before.filter(title => not now.has(title)).map(title => "Removed: {title}")
  listed = note(number).lines().filter(line => line.contains(": ")).map(line => line.cut(',').0)
  expect listed.map(line => Text(line)) == expected
}

test "a line that's added to an old outline doesn't pass for a published one" {
  run_as_written()
  run_with_keys("lCash\r/1\rm\rpy")
  io.save("work/outline.json", Outline.new().to_json())
  run_with_keys("lDeposits\r/1\rm\rpy")
  expect io.read_text("work/edition-2/reclassified.txt").contains("From: Cash, in Income statement")
}

test "lines that were added to two copies of the outline aren't taken for one" {
  publish_example()
  run_with_keys(hedge_in("Hedging", "Revenue"))
  kept = io.read("work/outline.json")
  io.save("work/outline.json", io.read("work/edition-1/outline.json"))
  run_with_keys(hedge_in("Derivatives", "Net finance costs") + "py")
  io.save("work/outline.json", kept)
  run_with_keys("py")

  expect note(3).contains("""
    From: Derivatives, in Net finance costs, in Blue Fell Hydro: income statement
    To:   Hedging, in Revenue, in Blue Fell Hydro: income statement
    Figure               Year            Amount
    -------------------------------------------
    3200 Hedging result  2026  13,658,238.07 Dr
    3200 Hedging result  2025  12,472,397.86 Dr

    Headings that changed
    =====================
    Added: Hedging, in Revenue, in Blue Fell Hydro: income statement
    Removed: Derivatives, in Net finance costs, in Blue Fell Hydro: income statement

    """)

  // The first is in the column for "Was", and the second in that for "Now".
  expect note(3).contains("Derivatives        2026   -13,658\n")
    and note(3).contains("Hedging            2026             -13,659\n")
}

test "a line is the same line in every copy of the outline that it was added to" {
  publish_example()
  run_with_keys(hedge_in("Hedging", "Revenue") + "py")
  kept = io.read("work/outline.json")
  run_with_keys(to_heading("Hedging") + "r\x15Price hedges\rpy")
  io.save("work/outline.json", kept)
  run_with_keys("py")
  expect note(4).count("None.") == 3 and note(4).contains("""
    =====================
    Renamed: Price hedges
         to: Hedging, in Revenue, in Blue Fell Hydro: income statement

    Source figures
    """)
}

// Each heading gets a title of its own and keeps it, so the titles say which headings are the same.
test "a note matches just the headings that were added once, whichever copies they've been in" (
  sittings: [Sitting; 4],
) {
  run_as_written()
  io.make_folders("work")
  var copies: List<Text> = [Outline.new().to_json()], editions = 0
  for at, sitting in sittings {
    io.remove("work/outline.json")
    if sitting.kept_copy is some(choice) {
      io.save("work/outline.json", copies[Int(choice) % copies.size])
    }

    adding = "{["P", "s", "n", "l"][Int(sitting.kind)]}h{at}\r"
    run_with_keys(match sitting.ending {
      :quit => adding
      :publish | :publish_and_withdraw => adding + "py"
      :publish_and_undo => adding + "pyu" + adding.replace("h", "again")
    })

    if sitting.ending is :publish | :publish_and_undo { editions += 1 }
    if sitting.ending is :publish_and_withdraw { io.remove_tree("work/edition-{editions + 1}") }
    copies.push(io.read_text("work/outline.json"))
  }

  for at, kept in copies {
    io.save("work/outline.json", kept)
    publish_and_check_headings(editions + at + 1)
  }
}
