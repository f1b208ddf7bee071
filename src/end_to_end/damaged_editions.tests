// A file of an edition that's lost or altered stops the program, which names it.
import io
import ../main
import ../samples { squeezed }
import ./runs {
  note, pin_revenue, publish_example, refusal_to_start, run_with_keys, screen_after,
  take_away_checksums,
}

with main

fn expect_to_name_damaged(message: Str, name: Str) {
  expect message.contains("{name} is damaged")
    and message.contains("Restore it, or withdraw the edition")
}

fn first_lines(text: Str, count: Size) -> Text { text.lines()[..count].join("\n") + "\n" }

test "a damaged edition isn't taken for a missing one" {
  run_as_written()
  run_with_keys("py")
  take_away_checksums()
  io.save("work/edition-1/figures.csv", "nonsense")
  expect main.main() == 1 and Log.lines[0].contains("edition-1/figures.csv is damaged: line 1")
}

test "an edition's damaged numbers aren't taken for missing ones" {
  run_as_written()
  run_with_keys("lCash\rpy")
  if each(false, true) { take_away_checksums() }
  io.save("work/edition-1/printed.json", each("nonsense", `{"by_heading":{}}`))
  expect main.main() == 1 and Log.lines[0].contains("edition-1/printed.json is damaged")
}

test "an edition's figures that are cut short or out by a cent stop the program until restored" {
  publish_example()
  whole = io.read_text("work/edition-1/figures.csv")
  altered = each(first_lines(whole, 54), whole.replace("60789823.68", "60789823.69"))
  io.save("work/edition-1/figures.csv", altered)
  expect_to_name_damaged(refusal_to_start(), "edition-1/figures.csv")

  io.save("work/edition-1/figures.csv", whole)
  run_with_keys("py")
  expect note(2).count("None.") == 4
}

test "an edition's figures that are cut short during a run stop the publishing" {
  publish_example()
  cut = first_lines(io.read_text("work/edition-1/figures.csv"), 54)
  shown = screen_after(() => io.save("work/edition-1/figures.csv", cut), "py")
  expect_to_name_damaged(squeezed(shown), "Not published: edition-1/figures.csv")
  expect not io.exists("work/edition-2") and io.read_text("work/edition-1/figures.csv") == cut
}

test "an edition's lost numbers or altered outline stop the program until it's withdrawn" {
  publish_example()
  run_with_keys(pin_revenue + "py")
  io.rename("work/edition-2/printed.json", "printed.json")
  expect_to_name_damaged(refusal_to_start(), "edition-2/printed.json")

  io.rename("printed.json", "work/edition-2/printed.json")
  outline = io.read_text("work/edition-2/outline.json")
  io.save("work/edition-2/outline.json", outline.replace("Power sales", "Sales"))
  expect_to_name_damaged(refusal_to_start(), "edition-2/outline.json")

  io.remove_tree("work/edition-2")
  run_with_keys("")
}
