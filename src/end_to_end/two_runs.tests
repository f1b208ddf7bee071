// Only one run can use a folder at a time.
import tasks
import server/scenarios { HostProcess, becomes_true, start_command }
import ../main
import ../samples { screen_of }

// Runs the real main on a simulated machine, where it can be killed or run twice.
fn with_figures(scene: fn()) {
  files = [("figures.csv", "account,name,2026,2025\n1920,Bank,1500,-2400\n")]
  scenarios.run(main.main, autostart: false, files: files.map(x => (x.0, x.1.bytes)), scene)
}

fn start() -> HostProcess { start_command("figures.csv work", has_terminal: true) }

// Types the keys, and waits for the screen to show the text.
fn press(run: HostProcess, keys: Str, expected: Str) {
  run.type_text(keys)
  expect becomes_true(2s, () => screen_of(run.terminal_output()).contains(expected))
}

test "a second run is kept out, and a kill doesn't lose what the first had done" with scenarios {
  with_figures(() => {
    first = start()
    press(first, "lCash\r", "Cash (0)")
    second = start()
    expect second.wait_for_exit(2s) == 1
    expect second.stderr() == "outliner: another run is using that folder\n"

    _ = tasks.sleep(1s)
    first.signal(:kill)
    _ = first.wait_for_exit(1s)
    third = start()
    press(third, "", "Cash (0)")
    third.type_text("q")
    expect third.wait_for_exit(2s) == 0
  })
}
