// outliner FIGURES FOLDER
//
// Arranges year-end figures into a published statement. The outline is saved in FOLDER as it
// changes, and the next run carries on from it.
import cli
import io
import screen_io { ScreenIo }
import terminal
import extra/term_ui as ui
import ./app { App }
import ./figures
import ./folder
import ./source { Source }
import ./view

// Nothing else writes, so nothing else can touch an edition.
claim never uses files except [files.read, folder.lock, folder.save_outline, folder.publish]

// Arranges year-end figures into a statement in thousands.
data Options {
  figures: cli.File,  // a CSV file whose first row is like account,name,2026,2025
  folder: cli.File,   // where the outline and the editions are kept
}

Options is cli.Cli { figures as "FIGURES", folder as "FOLDER" }

// How long the program has to finish after a signal such as SIGTERM.
const time_to_stop = 5s

const save_interval = 250ms

type Failure { message: LogLine }

type State {
  app: App,
  source: Frozen<Source>,
  saved_revision: Int = 0,  // the app's revision that the folder holds
}

fn State.has_changes(self) -> Bool { @app.revision != @saved_revision }

fn State.save(edit self, path: Path) {
  if not @has_changes() { return }
  folder.save_outline(path, @app.statement.outline)
  @saved_revision = @app.revision
}

// Work goes on after a failure, and the save is tried again.
fn State.autosave(edit self, path: Path) {
  if @has_changes() and ui.every("save", save_interval) {
    @app.save_failure = none
    @save(path) catch e { @app.save_failure = "{e}" }
  }
}

fn State.answer_request(edit self, path: Path) {
  request = @app.take_request() else return
  match request {
    :check_source => @app.source_status = @source.status()
    :publish => @publish(path)
  }
}

fn State.publish(edit self, path: Path) {
  editions = folder.publish(path, @app.statement.value, @source.text) catch e {
    return @app.say("Not published: {e}")
  }

  @app.finish_publishing(editions)
}

// Takes over the terminal, runs the view until it ends, and then puts the terminal back.
fn run_on_screen(edit state: State, path: Path) -> ui.Ending {
  // No key uses Alt, so Esc and a quick second key are two keys.
  options = ui.Options { uses_alt: false }
  (ending, received) = terminal.full_screen(time_to_stop, screen => with ScreenIo = screen.io() {
    ui.run(edit state, options, (edit draft, edit provider) => with ui.View = edit provider {
      view.show(edit draft.app)
      draft.answer_request(path)
      draft.autosave(path)
    })
  }) catch e {
    fail Failure { message: "can't use the terminal: {e}" }
  }

  // If a signal stopped the program, it exits by that signal once main has returned.
  if received is some(signal) { Signals.exit_with_signal(signal) }
  ending
}

fn run(figures_path: Path, path: Path) -> ui.Ending {
  file = source.read(figures_path) catch e {
    fail Failure { message: "can't read the figures: {e}" }
  }

  closing_figures = figures.parse(file.text) catch e {
    fail Failure { message: "can't read the figures: {e}" }
  }

  _lock = folder.lock(path) catch e {
    if e is io.Error { reason: :busy, .. } {
      fail Failure { message: "another run is using that folder" }
    }

    fail Failure { message: "can't use the folder: {e}" }
  }

  saved = folder.load(path, closing_figures) catch e {
    fail Failure { message: "can't read the folder: {e}" }
  }

  app = App.new(saved.outline, closing_figures, saved.editions)
  var state = State { app, source: Frozen.of(file) }
  ending = run_on_screen(edit state, path)
  state.save(path) catch e {
    Console.print(state.app.statement.outline.to_json())
    fail Failure { message: "can't save the outline, so it's printed above: {e}" }
  }

  ending
}

fn main() -> u8 {
  options = cli.read<Options>("outliner") catch e { return cli.report(e) }
  ending = run(options.figures.path(), options.folder.path()) catch failure {
    return io.report(1, "outliner: {failure.message}")
  }

  match ending {
    :quit => 0
    :interrupted => 130  // as a shell reports Ctrl-C
  }
}
