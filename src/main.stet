// outliner FIGURES
//
// Arranges year-end figures into a published statement.
import cli
import csv
import io
import screen_io { ScreenIo }
import system
import terminal
import extra/term_ui as ui
import ./app { App }
import ./figures { Figures }
import ./outline { Outline }
import ./view

// Arranges year-end figures into a statement in thousands.
data Options {
  figures: cli.File,  // a CSV file whose first row is like account,name,2026,2025
}

Options is cli.Cli { figures as "FIGURES" }

// How long the program has to finish after a signal such as SIGTERM.
const time_to_stop = 5s

type Failure { message: LogLine }

fn read_figures(path: Path) -> Figures {
  text = io.read_text(path) catch e { fail Failure { message: "can't read the figures: {e}" } }
  figures.parse(text) catch e {
    reason: LogLine = match e {
      csv.ParseError(problem) => "{problem}"
      figures.BadRow(row) => "line {row.line}: {system.unquoted_line(row.problem.message)}"
    }

    fail Failure { message: "can't read the figures: {reason}" }
  }
}

// Takes over the terminal, runs the view until it ends, and then puts the terminal back.
fn run_on_screen(edit app: App) -> ui.Ending {
  (ending, received) = terminal.full_screen(time_to_stop, screen => with ScreenIo = screen.io() {
    ui.run(edit app, (edit draft, edit provider) => with ui.View = edit provider {
      view.show(edit draft)
    })
  }) catch e {
    fail Failure { message: "can't use the terminal: {e}" }
  }

  // If a signal stopped the program, it exits by that signal once main has returned.
  if received is some(signal) { Signals.exit_with_signal(signal) }
  ending
}

fn run(figures_path: Path) -> ui.Ending {
  var app = App.new(Outline.new(), read_figures(figures_path))
  run_on_screen(edit app)
}

fn main() -> u8 {
  options = cli.read<Options>("outliner") catch e { return cli.report(e) }
  ending = run(options.figures.path()) catch failure {
    return io.report(1, "outliner: {failure.message}")
  }

  match ending {
    :quit => 0
    :interrupted => 130  // as a shell reports Ctrl-C
  }
}
