// What p warns of, above all a figures' file that has changed since the start.
import file_details
import io
import ../folder
import ../main
import ../samples { example_figures, outline_of, put, squeezed, with_pins }
import ./runs {
  figures_2026, next_turn, publish_example, run_while, run_with_keys, screen, screen_after,
  statement_rows,
}

with main

const changed_warning = "The figures' file has changed. To use it, quit and start again."
const unreadable_warning = "The figures' file can't be read now. To use it, quit and start again."

// What's between the borders of the dialog that p opens, as one line.
fn publish_dialog_in(shown: Str) -> Text {
  dialog = squeezed(shown.lines().filter_map(row => row.split_text("│").get(1)).join(" "))
  expect dialog.contains("y publish")
  dialog
}

fn publish_dialog_after(meanwhile: fn()) -> Text { publish_dialog_in(screen_after(meanwhile, "p")) }

fn export_corrected_figures() {
  corrected = example_figures.utf8_lossy()
    .replace("60789823.68", "60889823.68")
    .replace("-45892985.69", "-45992985.69")
  io.save("figures.csv", corrected)
}

// What's at the figures' path.
type Export = same | flipped(at: u8, bit: u8) | cut(at: u8) | longer | nothing | folder | pipe

fn Export.put_in_place(self) {
  io.remove("figures.csv")
  var bytes = copy figures_2026.bytes
  match self {
    :same => {}
    :flipped(at, bit) => bytes[Int(at) % bytes.size] ^= u8(1) << (bit % 8)
    :cut(at) => bytes.truncate(Int(at) % bytes.size)
    :longer => bytes.push('\n')
    :nothing => return
    :folder => return io.make_folders("figures.csv")
    :pipe => return file_details.make_pipe("figures.csv", 0o600)
  }

  io.save("figures.csv", bytes)
}

fn Export.warning(self) -> Text? {
  match self {
    :same => none
    :flipped(_, _) | :cut(_) | :longer => changed_warning
    :nothing | :folder | :pipe => unreadable_warning
  }
}

test "p warns of a corrected export, which is used after a restart" {
  publish_example()
  expect publish_dialog_after(() => export_corrected_figures()).contains(changed_warning)

  expect not publish_dialog_after(() => {}).contains("figures' file")
  run_with_keys("py")
  expect statement_rows(2).any(row => row.starts_with("Staff costs -84,952 "))
}

test "y publishes the figures on the screen, and not a corrected export" {
  publish_example()
  _ = screen_after(() => export_corrected_figures(), "py")
  expect statement_rows(2).any(row => row.starts_with("Staff costs -84,852 "))
  expect io.read("work/edition-2/figures.csv") == example_figures
}

test "p doesn't warn of an export that's the same, but does of one that's gone" {
  publish_example()
  dialog = publish_dialog_after(() => io.save("figures.csv", example_figures))
  expect not dialog.contains("figures' file")
  expect publish_dialog_after(() => io.remove("figures.csv")).contains(unreadable_warning)
}

test "each p warns just if the file isn't what was read, and y publishes what was" (
  rounds: [(Export, Bool); 5],
) {
  run_as_written()
  Export.same.put_in_place()
  var keys = List<Text>()
  for (_, publishes) in rounds {
    keys += ["p", if publishes { "y" } else { "n" }]
  }

  keys.push("q")

  _ = run_while(keys, () => {
    var editions = 0
    for (export, publishes) in rounds {
      export.put_in_place()
      next_turn()
      dialog = publish_dialog_in(screen())
      expect dialog.contains("figures' file") == (export is not :same)
      if export.warning() is some(warning) { expect dialog.contains(warning) }

      next_turn()
      if not publishes { continue }
      editions += 1
      expect io.read_text("work/edition-{editions}/figures.csv") == figures_2026
    }
  })
}

test "all four warnings can be read on an ordinary terminal" {
  run_as_written()
  var outline = with_pins(outline_of("Total(a b c)"), ["a", "b", "c"])
  for title in ["a", "b", "c"] { put(edit outline, title, title) }
  page = "Blue Fell Hydro and its subsidiaries: consolidated income statement for the year"
  line = "Guarantees of origin, certificates and other services to the transmission system"
  outline.rename(0, page)
  outline.rename(2, line)
  io.make_folders("work")
  folder.save_outline("work", outline)
  io.save("figures.csv", "account,name,2026,2025\na,,400,400\nb,,400,400\nc,,400,400\nd,,1,1\n")

  dialog = publish_dialog_after(() => io.remove("figures.csv"))
  expect dialog.contains(
    each(
      unreadable_warning,
      "{page} doesn't net to zero in 2026. It nets to 1,200.00 Dr.",
      "{line} is pinned, but gives way in 2026 so that the statement adds up. The same goes for 1 other pinned number.",
      "It will list 1 figure as unplaced.",
    )
  )
}

test "the warnings come in a fixed order, and y publishes in spite of them" {
  run_as_written()
  lines = ["a", "b", "c", "d", "e"]
  var outline = with_pins(outline_of("Total(a b c d e)"), lines)
  for title in lines { put(edit outline, title, title) }
  io.make_folders("work")
  folder.save_outline("work", outline)
  rows = lines.map(title => "{title},,400,400\n").join("")
  io.save("figures.csv", "account,name,2026,2025\n{rows}f,,1,1\n")

  (_, dialog) = run_while(["p", "yq"], () => {
    io.save("figures.csv", figures_2026)
    next_turn()
    publish_dialog_in(screen())
  })

  warnings = [
    changed_warning,
    "Income statement doesn't net to zero in 2026. It nets to 2,000.00 Dr.",
    "a is pinned, but gives way in 2026 so that the statement adds up. The same goes for 3 other pinned numbers.",
    "It will list 1 figure as unplaced.",
  ]
  expect dialog.contains(warnings.join(" "))
  expect statement_rows(1)[4..10] == ["Total 2 2", "a 1 1", "b 1 1", "c 0 0", "d 0 0", "e 0 0"]
}
