// Each y saves an edition, with a note of what has changed since the one before.
import io
import ../main
import ../samples { OldEdition, files_in, squeezed_rows }
import ./runs {
  note, pin_revenue, run_while, run_with_keys, screen_after, start_from_example, start_from_old,
  take_away_checksums,
}

with main

test "each edition is kept, and its note is about the one before" {
  run_as_written()
  run_with_keys("lCash\r/1\rm\rpy")
  first = io.read_text("work/edition-1/statement.txt")
  expect first.contains("Cash") and not first.contains("Unplaced")
  expect io.read_text("work/edition-1/reclassified.txt").contains("first edition")

  io.save("figures.csv", "account,name,2027,2026\n1920,Bank,700,1500\n")
  run_with_keys("lDeposits\r/1\rmdep\rpypypn")
  expect io.read_text("work/edition-1/statement.txt") == first
  expect io.read_text("work/edition-2/reclassified.txt").contains("1920 Bank  2026  1,500.00 Dr")
  expect io.read_text("work/edition-3/reclassified.txt").count("None.") == 4
  expect not io.exists("work/edition-4")
}

test "the message after publishing speaks of both notes" {
  run_as_written()
  shown = screen_after(() => {}, "py")
  expect shown.contains("Published in edition-1, with both notes of what was reclassified.")
}

test "an edition that can't be saved is reported, and leaves nothing" {
  run_as_written()
  Fs.free_bytes = 0
  expect run_while(["py", "q"], () => {}).0 == 0
  expect Stdout.out.contains("Not published") and not io.exists("work/edition-1")
}

test "the note says what the last edition printed, even if that would now be rounded differently" {
  run_as_written()
  run_with_keys("lCash\r/1\rm\rpy")
  take_away_checksums()
  saved = io.read_text("work/edition-1/printed.json")
  io.save("work/edition-1/printed.json", saved.replace(`"current": 2`, `"current": 1`))
  run_with_keys("py")
  expect io.read_text("work/edition-2/reclassified.txt")
    .ends_with("-\nCash          2026    1    2\n")
}

test "an edition from before there were checksums is compared with, and is left without them" {
  start_from_old(each(OldEdition.all))
  before = files_in("work/edition-1")
  io.remove("work/outline.json")
  io.save("figures.csv", io.read("work/edition-1/figures.csv"))
  run_with_keys("py")
  expect note(2).count("None.") == 4 and files_in("work/edition-1") == before
}

test "undo doesn't withdraw an edition, so w lists the numbers that it changed back" {
  start_from_example()
  rows = squeezed_rows(screen_after(() => {}, pin_revenue + "pyuw"))
  expect io.exists("work/edition-1") and rows.has("Reclassified since edition 1")
  expect rows.count(row => row == "None.") == 3
  expect rows.filter(row => row.contains(" 202")) == [
    "Revenue 2026 902,233 902,232",
    "System services and certificates 2026 41,890 41,889",
    "Operating costs 2026 -300,614 -300,613",
    "Depreciation 2026 -71,576 -71,575",
  ]
}
