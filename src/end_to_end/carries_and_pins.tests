// Carries and pins are saved with the outline, and show in the editions and their notes.
import io
import ../folder
import ../main
import ../samples { carried_outline, example_figures, open_year, pins_in, position }
import ./runs {
  down, note, pin_revenue, publish_from, run_with_keys, saved_outline, start_from_example,
  statement_rows, to_last_row, yearly_note,
}

with main

test "a carry is saved, and lasts into next year, whose note lists it only if it changes" {
  run_as_written()
  io.make_folders("work")
  folder.save_outline("work", carried_outline())
  io.save("figures.csv", "account,name,2026,2025\n" + open_year.join("\n"))
  run_with_keys(to_last_row + "xu")
  expect saved_outline() == carried_outline()
  run_with_keys("py")

  next_year = open_year.map(row => {
    cells = row.split(',').list()
    "{cells[0]},{cells[1]},0,{cells[2]}"
  })

  publish_from("account,name,2027,2026\n" + next_year.join("\n"))
  expect yearly_note(2).count("None.") == 4
  expect io.read_text("work/edition-2/statement.txt")
    .lines()
    .any(line => line.words().list() == ["Result", "0", "501"])

  run_with_keys(to_last_row + "xpypy")
  ended = "No longer carried: Profit, in Income statement\n               to: Result, in Equity,"
  expect note(3).contains(ended) and yearly_note(4).contains(ended) and not note(4).contains(ended)
}

test "a pin isn't a reclassification, so the note lists just the numbers that it changed" {
  start_from_example()
  run_with_keys("py" + pin_revenue + "py")
  expect statement_rows(2).has("Operating profit 601,619 524,730")
  expect note(2) == """
    Reclassified since edition 1

    Figures that moved
    ==================
    None.

    Headings that changed
    =====================
    None.

    Source figures that changed
    ===========================
    None.

    Printed numbers that changed
    ============================
    In thousands                      Year       Was       Now
    ----------------------------------------------------------
    Revenue                           2026   902,232   902,233
    System services and certificates  2026    41,889    41,890
    Operating costs                   2026  -300,613  -300,614
    Depreciation                      2026   -71,575   -71,576

    """
}

test "a pin lasts through a new title and a restart" {
  start_from_example()
  to_spare_parts = down.repeat(position(saved_outline(), "Spare parts"))
  run_with_keys(to_spare_parts + "!r in store\r")
  expect pins_in(saved_outline()) == ["Spare parts in store"]

  run_with_keys("py" + to_spare_parts + "!py")
  expect statement_rows(1).has("Spare parts in store 11,239 10,991")
    and statement_rows(1).has("Cash 190,662 135,236")
  expect statement_rows(2).has("Spare parts in store 11,240 10,991")
    and statement_rows(2).has("Cash 190,661 135,236")
}

test "a pin lasts into next year, whose comparatives are then as they were published" {
  start_from_example()
  run_with_keys(pin_revenue + "py")
  next_year = example_figures.utf8_lossy().lines()[1..].map(row => {
    cells = row.split(',').list()
    "{cells[0]},name,0,{cells[cells.size - 2]}"
  })

  publish_from("account,name,2027,2026\n" + next_year.join("\n"))
  expect pins_in(saved_outline()) == ["Revenue"]
  expect yearly_note(2).count("None.") == 4
  expect statement_rows(2).has(
    each(
      "Revenue 1 0 902,233",
      "System services and certificates 0 41,890",
      "Operating costs 0 -300,614",
      "Depreciation 0 -71,576",
      "Operating profit 0 601,619",
    )
  )
}
