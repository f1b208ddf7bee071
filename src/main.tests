// Starting and stopping. The other tests of the whole program are in end_to_end/, by subject.
import ./end_to_end/runs { refusal_to_start, saved_outline }

with main

test "q quits, and the terminal is put back" {
  // If the q were lost, the program would rightly keep running.
  run_as_written()
  Stdin.after(2s, "q")
  expect main() == 0 and Terminal.mode is :normal
  expect Stdout.out.contains("1920 Bank")
}

test "Ctrl-C isn't a success, but the work is saved" {
  run_as_written()
  Stdin.after(1s, "lCash\r\x03")
  expect main() == 130 and saved_outline().headings[1].title == "Cash"
}

test "the terminal is put back after SIGTERM" {
  run_as_written()  // If the signal were lost, the program would rightly keep running.
  Stdin.after(990ms, "lCash\r")
  Signals.after(1s, :term)
  _ = main()
  expect Terminal.mode is :normal and Signals.exit_signal == :term
  expect saved_outline().headings[1].title == "Cash"
}

test "it says so if there's no terminal" {
  Terminal.attached = false
  expect main() == 1 and Log.lines.any(line => line.contains("can't use the terminal"))
}

test "a bad figure stops the program, which names the line" {
  run_as_written()
  Fs.files["figures.csv"].extend("1920,Bank again,1,1\n")
  expect main() == 1
  expect Log.lines
    == ["outliner: can't read the figures: line 3: this account is on an earlier row too"]
}

test "a figures' file that doesn't exist stops the program before it makes a folder" {
  run_as_written()
  io.remove("figures.csv")
  expect refusal_to_start().contains("can't read the figures") and not io.exists("work")
}
