// A file of an edition that's lost or altered stops the program, which names it.
import io
import ../main
import ../samples { squeezed }
import ./runs {
  note, pin_revenue, publish_example, refusal_to_start, run_with_keys, screen_after,
  take_away_checksums,
}

with main

fn expect_to_name_damaged(message: Str, name: Str) {
  expect message.contains("{name} is damaged")
    and message.contains("Restore it, or withdraw the edition")
}

fn first_lines(text: Str, count: Size) -> Text { text.lines()[..count].join("\n") + "\n" }

test "a damaged edition isn't taken for a missing one" {
  run_as_written()
  run_with_keys("py")
  take_away_checksums()
  io.save("work/edition-1/figures.csv", "nonsense")
  expect main.main() == 1 and Log.lines[0].contains("edition-1/figures.csv is damaged: line 1")
}

test "an edition's damaged numbers aren't taken for missing ones" {
  run_as_written()
  run_with_keys("lCash\rpy")
  if each(false, true) { take_away_checksums() }
  io.save("work/edition-1/printed.json", each("nonsense", `{"by_heading":{}}`))
  expect main.main() == 1 and Log.lines[0].contains("edition-1/printed.json is damaged")
}

test "an edition's figures that are cut short or out by a cent stop the program until restored" {
  publish_example()
  whole = io.read_text("work/edition-1/figures.csv")
  altered = each(first_lines(whole, 54), whole.replace("60789823.68", "60789823.69"))
  io.save("work/edition-1/figures.csv", altered)
  expect_to_name_damaged(refusal_to_start(), "edition-1/figures.csv")

  io.save("work/edition-1/figures.csv", whole)
  run_with_keys("py")
  expect note(2).count("None.") == 4
}

test "an edition's figures that are cut short during a run stop the publishing" {
  publish_example()
  cut = first_lines(io.read_text("work/edition-1/figures.csv"), 54)
  shown = screen_after(() => io.save("work/edition-1/figures.csv", cut), "py")
  expect_to_name_damaged(squeezed(shown), "Not published: edition-1/figures.csv")
  expect not io.exists("work/edition-2") and io.read_text("work/edition-1/figures.csv") == cut
}

test "an edition's lost numbers or altered outline stop the program until it's withdrawn" {
  publish_example()
  run_with_keys(pin_revenue + "py")
  io.rename("work/edition-2/printed.json", "printed.json")
  expect_to_name_damaged(refusal_to_start(), "edition-2/printed.json")

  io.rename("printed.json", "work/edition-2/printed.json")
  outline = io.read_text("work/edition-2/outline.json")
  io.save("work/edition-2/outline.json", outline.replace("Power sales", "Sales"))
  expect_to_name_damaged(refusal_to_start(), "edition-2/outline.json")

  io.remove_tree("work/edition-2")
  run_with_keys("")
}

test "an edition can't lose just its checksums, but can pass for an old one without its numbers" {
  publish_example()
  io.remove("work/edition-1/checksums.sha256")
  expect refusal_to_start().contains("edition-1/checksums.sha256 is damaged: it's missing.")

  io.remove("work/edition-1/printed.json")
  run_with_keys("")
}

test "a pinned page is damage, in an edition's outline and in the folder's own" {
  publish_example()
  for name in ["checksums.sha256", "printed.json"] { io.remove("work/edition-1/{name}") }
  (start, some(rest)) = io.read_text("work/edition-1/outline.json").cut_text(`"is_pinned": false`)
    else panic("the first page isn't pinned")
  pinned = start + `"is_pinned": true` + rest
  io.save("work/edition-1/outline.json", pinned)
  expect refusal_to_start().contains(
    "edition-1/outline.json is damaged: a page is pinned. Restore it, or withdraw the edition by deleting its folder."
  )

  io.save("work/outline.json", pinned)
  io.remove_tree("work/edition-1")
  expect refusal_to_start()
    == "outliner: can't read the folder: outline.json is damaged: a page is pinned"
}

test "an edition with no checksums is still checked for files that make no sense" {
  publish_example()
  take_away_checksums()
  (name, contents, reason) = each<(Text, List<u8>, Text)>(
    ("figures.csv", [0xff], "it isn't UTF-8"),
    ("printed.json", copy `{"by_heading":[]}`.bytes, "its headings aren't those of the outline"),
  )
  io.save("work/edition-1/{name}", contents)
  expect refusal_to_start().contains("edition-1/{name} is damaged: {reason}. Restore it")
}
