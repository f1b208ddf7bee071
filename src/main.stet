// outliner FIGURES FOLDER
//
// Arranges year-end figures into a published statement. The outline is saved in FOLDER as it
// changes, and the next run carries on from it.
import cli
import csv
import io
import screen_io { ScreenIo }
import system
import terminal
import extra/term_ui as ui
import ./app { App }
import ./figures { Figures }
import ./folder
import ./outline { Outline }
import ./view

// Arranges year-end figures into a statement in thousands.
data Options {
  figures: cli.File,  // a CSV file whose first row is like account,name,2026,2025
  folder: cli.File,   // where the outline and the editions are kept
}

Options is cli.Cli { figures as "FIGURES", folder as "FOLDER" }

// How long the program has to finish after a signal such as SIGTERM.
const time_to_stop = 5s

const save_interval = 250ms

type Failure { message: LogLine }

// `saved_revision` is the app's revision that the folder holds.
type State { app: App, saved_revision: Int = 0 }

fn read_figures(path: Path) -> Figures {
  text = io.read_text(path) catch e { fail Failure { message: "can't read the figures: {e}" } }
  figures.parse(text) catch e {
    reason: LogLine = match e {
      csv.ParseError(problem) => "{problem}"
      figures.BadRow(row) => "line {row.line}: {system.unquoted_line(row.problem.message)}"
    }

    fail Failure { message: "can't read the figures: {reason}" }
  }
}

fn open_app(take closing_figures: Figures, path: Path) -> App {
  saved = folder.load_outline(path) catch e {
    reason: LogLine = match e {
      io.Error(problem) => "{problem}"
      folder.Damaged(file) => "{system.unquoted_line(file.name)} is damaged: {file.error}"
    }

    fail Failure { message: "can't read the folder: {reason}" }
  }

  App.new(saved else Outline.new(), closing_figures)
}

fn State.has_changes(self) -> Bool { @app.revision != @saved_revision }

fn State.save(edit self, path: Path) {
  if not @has_changes() { return }
  folder.save_outline(path, @app.statement.outline)
  @saved_revision = @app.revision
}

// Work goes on after a failure, and the save is tried again.
fn State.autosave(edit self, path: Path) {
  if @has_changes() and ui.every("save", save_interval) {
    @save(path) catch e { return @app.say("Not saved: {e}") }
    if @app.notice.starts_with("Not saved") { @app.say("Saved.") }
  }
}

// Takes over the terminal, runs the view until it ends, and then puts the terminal back.
fn run_on_screen(edit state: State, path: Path) -> ui.Ending {
  // No key uses Alt, so Esc and a quick second key are two keys.
  options = ui.Options { uses_alt: false }
  (ending, received) = terminal.full_screen(time_to_stop, screen => with ScreenIo = screen.io() {
    ui.run(edit state, options, (edit draft, edit provider) => with ui.View = edit provider {
      view.show(edit draft.app)
      draft.autosave(path)
    })
  }) catch e {
    fail Failure { message: "can't use the terminal: {e}" }
  }

  // If a signal stopped the program, it exits by that signal once main has returned.
  if received is some(signal) { Signals.exit_with_signal(signal) }
  ending
}

fn run(figures_path: Path, path: Path) -> ui.Ending {
  closing_figures = read_figures(figures_path)
  _lock = folder.lock(path) catch e {
    if e.reason is :busy { fail Failure { message: "another run is using that folder" } }
    fail Failure { message: "can't use the folder: {e}" }
  }

  var state = State { app: open_app(closing_figures, path) }
  ending = run_on_screen(edit state, path)
  state.save(path) catch e {
    Console.print(state.app.statement.outline.to_json())
    fail Failure { message: "can't save the outline, so it's printed above: {e}" }
  }

  ending
}

fn main() -> u8 {
  options = cli.read<Options>("outliner") catch e { return cli.report(e) }
  ending = run(options.figures.path(), options.folder.path()) catch failure {
    return io.report(1, "outliner: {failure.message}")
  }

  match ending {
    :quit => 0
    :interrupted => 130  // as a shell reports Ctrl-C
  }
}
