// chain
//
// A trainer for remembering long numbers as chains of words.
import cli
import io
import screen_io { ScreenIo }
import terminal
import extra/term_ui as ui
import ./app { App }
import ./list_file
import ./notebook { Notebook }
import ./storage
import ./theme
import ./view

// Helps you to remember a long number as a chain of words.
data Options is cli.Cli {}

// How long the program has to finish after a signal such as SIGTERM.
const time_to_stop = 5s

const save_delay = 200ms

// No key uses Alt, so a key that quickly follows Esc is a key of its own. With the mouse off, a
// number can be selected and copied as usual.
const screen_options = ui.Options { uses_alt: false, uses_mouse: false }

type Failure { message: LogLine }

Failure is Shown {
  fn text(self) -> LogLine { @message }
}

// `saved` is what the file holds.
type State { app: App, saved: Frozen<Notebook>, save_problem: Text? = none }

fn State.is_saved(self) -> Bool { @app.notebook == @saved.value }

fn save(folder: Path, edit state: State) {
  if state.is_saved() { return }
  storage.save_notebook(folder, state.app.notebook)
  state.saved = Frozen.of(state.app.notebook)
}

// After a failure the user can go on working, and the save is tried again until it succeeds.
fn autosave(folder: Path, edit state: State) {
  if state.is_saved() { return }
  if state.save_problem is some(problem) { ui.text(problem, style: theme.bad) }
  if ui.every("save", save_delay) {
    state.save_problem = none
    save(folder, edit state) catch e { state.save_problem = "Not saved: {e}" }
  }
}

fn train(folder: Path) -> ui.Ending {
  // A second copy would save over the first one's work.
  _lock = io.lock("{folder}/", 0s) catch io.Error { reason: :busy, .. } {
    fail Failure { message: "it's already running, so close that copy first" }
  }

  notebook = storage.load_notebook(folder) catch storage.Damaged(_) {
    path = storage.notebook_path(folder)
    fail Failure {
      message: "{path} is damaged or from a newer version. Move it away to start afresh",
    }
  }

  list = Frozen.of(list_file.built_in())
  var state = State { app: App.new(notebook), saved: Frozen.of(notebook) }
  (ending, received) = terminal.full_screen(time_to_stop, screen => with ScreenIo = screen.io() {
    ui.run(edit state, screen_options, (edit draft, edit provider) => with ui.View = edit provider {
      view.show(list.value, edit draft.app)
      autosave(folder, edit draft)
    })
  }) catch e {
    fail Failure { message: "can't use the terminal: {e}" }
  }

  // If a signal stopped the program, it exits by that signal once main has returned.
  if received is some(signal) { Signals.exit_with_signal(signal) }
  save(folder, edit state) catch e {
    fail Failure { message: "your latest changes weren't saved: {e}" }
  }

  ending
}

fn main() -> u8 {
  _ = cli.read<Options>("chain") catch e { return cli.report(e) }
  ending = train(storage.open_folder()) catch e { return io.report(1, "chain: {e}") }
  match ending {
    :quit => 0
    :interrupted => 130  // as a shell reports Ctrl-C
  }
}
