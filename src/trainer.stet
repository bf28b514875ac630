// Runs the full-screen trainer, and saves the user's work as it goes.
import screen_io { ScreenIo }
import terminal
import extra/term_ui as ui
import ./app { App }
import ./folder_lock
import ./list_file
import ./notebook { Notebook }
import ./report { Failure, report_kept }
import ./storage { NotebookFile }
import ./view

// How long the program has to finish after a signal such as SIGTERM.
const time_to_stop = 5s

const save_delay = 200ms

// No key uses Alt, so a key that quickly follows Esc is a key of its own. With the mouse off, a
// number can be selected and copied as usual.
const screen_options = ui.Options { uses_alt: false, uses_mouse: false }

// `saved` is the notebook as it was loaded or last saved. It's none after a save has failed, since
// one can fail before or after it replaces the file.
type State { app: App, file: NotebookFile, saved: Frozen<Notebook>?, save_problem: Text = "" }

fn State.file_holds(self, notebook: Notebook) -> Bool {
  @saved is some(held) and notebook == held.value
}

fn State.is_saved(self) -> Bool { @file_holds(@app.notebook) }

fn save(folder: Path, edit state: State) {
  claim state.app.notebook == old state.app.notebook
  claim if succeeds { state.is_saved() }

  // A notebook only counts as saved if the latest write was of that notebook, and succeeded.
  claim every notebook: Notebook {
    if state.file_holds(notebook) {
      (storage.save_notebook never called and (old state).file_holds(notebook))
        or any storage.save_notebook(_, _, written) returned _ { written == notebook }
    }
  }

  claim storage.save_notebook.calls.size <= 1

  if state.is_saved() { return }
  state.saved = none
  storage.save_notebook(folder, edit state.file, state.app.notebook)
  state.saved = Frozen.of(state.app.notebook)
}

// After a failure the user can go on working, and the save is tried again until it succeeds.
fn autosave(folder: Path, edit state: State) {
  if state.is_saved() { return }
  if ui.every("save", save_delay) {
    state.save_problem.clear()
    save(folder, edit state) catch e { state.save_problem = "Not saved: {e}" }
    state.app.newly_kept.extend(state.file.take_newly_kept())
  }
}

pub fn run(folder: Path) -> ui.Ending {
  folder_lock.lock_at_start(folder)
  (notebook, file) = storage.load_notebook(folder)
  list = storage.load_list(folder) catch list_file.ListError(problem) {
    fail Failure {
      message: "the imported list is damaged: {problem}. Import it again, or run `chain built-in`",
    }
  }

  var state = State { app: App.new(list, notebook), file, saved: Frozen.of(notebook) }
  outcome = run_and_save(folder, edit state)
  report_kept(folder, state.file.kept)
  match outcome {
    :ended(ending) => ending
    :failed(message) => fail Failure { message }
  }
}

type Outcome = ended(ui.Ending) | failed(message: LogLine)

fn run_and_save(folder: Path, edit state: State) -> Outcome {
  (ending, received) = terminal.full_screen(time_to_stop, screen => with ScreenIo = screen.io() {
    ui.run(edit state, screen_options, (edit draft, edit provider) => with ui.View = edit provider {
      view.show(edit draft.app, draft.save_problem)
      autosave(folder, edit draft)
    })
  }) catch e {
    return :failed("can't use the terminal: {e}")
  }

  // If a signal stopped the program, it exits by that signal once main has returned.
  if received is some(signal) { Signals.exit_with_signal(signal) }
  save(folder, edit state) catch e { return :failed("your latest changes weren't saved: {e}") }

  :ended(ending)
}
