import system { FakeDisk }
import tasks
import unix { FakeProcess }
import extra/tui
import server/scenarios { HostProcess, becomes_true, start_command }
import ./main
import ./samples { outline_of }

// Runs the real main on a simulated machine, where it can be killed or run twice.
fn with_figures(scene: fn()) {
  files = [("figures.csv", "account,name,2026,2025\n1920,Bank,1500,-2400\n")]
  scenarios.run(main.main, autostart: false, files: files.map(x => (x.0, x.1.bytes)), scene)
}

fn start() -> HostProcess { start_command("figures.csv work", has_terminal: true) }

fn screen(run: HostProcess) -> Text {
  var pane = tui.Pane.new(80, 24, 0)
  _ = pane.push(run.terminal_output().bytes)
  pane.frame(0).text()
}

// Types the keys, and waits for the screen to show the text.
fn press(run: HostProcess, keys: Str, expected: Str) {
  run.type_text(keys)
  expect becomes_true(2s, () => screen(run).contains(expected))
}

test "a second run is kept out, and a kill doesn't lose what the first had done" with scenarios {
  with_figures(() => {
    first = start()
    press(first, "lCash\r", "Cash (0)")
    second = start()
    expect second.wait_for_exit(2s) == 1

    _ = tasks.sleep(1s)
    first.signal(:kill)
    _ = first.wait_for_exit(1s)
    third = start()
    press(third, "", "Cash (0)")
    third.type_text("q")
    expect third.wait_for_exit(2s) == 0
  })
}

const source = "account,name,2026,2025\n1920,Bank,1500,-2400\n"

fn publish_with_line(title: Str) -> Int {
  publish("work", Statement.new(outline_of(title), figures.parse(source)), source).number
}

test "a power cut leaves a whole edition or none"
    with Fs, Disk, FileInfo, FileControl = FakeDisk.new(), Process = FakeProcess.new() {
  run_as_written()
  io.make_folders("work")
  _ = publish_with_line("Cash")
  first = io.read("work/edition-1/statement.txt")

  Disk.power_loss_after = each(0..40)
  number = publish_with_line("Stock") catch _ { 0 }
  Disk.restart(each(0..6))

  is_saved = io.exists("work/edition-2")
  if number == 2 { expect is_saved }
  if is_saved {
    expect io.read_text("work/edition-2/statement.txt").contains("Stock")
    expect io.read_text("work/edition-2/reclassified.txt").contains("Renamed: Cash")
  }

  expect publish_with_line("Dams") == if is_saved { 3 } else { 2 }
  expect io.read("work/edition-1/statement.txt") == first
}

test "only an edition's own name counts" {
  expect edition_number("edition-12") == 12
  expect edition_number(each("edition-0", "edition-02", "edition-2 copy", "outline.json")) is none
}

// The first version of the program published this, without a printed.json. Never regenerate it.
const old_edition = embed "golden/edition-1/"

// If the rounding changes, load_printed has to keep the old one for such editions.
test "an edition that didn't save its numbers is loaded with those in its statement"
    with Fs, Disk, FileInfo, FileControl = FakeDisk.new() {
  run_as_written()
  io.make_folders("work/edition-1")
  for (name, bytes) in old_edition { io.save("work/edition-1/{name}", bytes) }

  last = load("work").last_edition else panic("there's an edition")
  text = io.read_text("work/edition-1/statement.txt")
  for each in last.statement.outline.headings[1..] {
    row = text.lines().first_where(line => line.trim().starts_with(each.title))
      else panic("each heading is printed")
    numbers = row.words().list().last_items(2).map(word => word.to_int())
    expect numbers == figures.Year.all.map(year => last.printed.number(each.id, year))
  }
}
