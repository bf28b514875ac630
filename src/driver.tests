// Runs the whole interface with no terminal.
import extra/term_ui as ui
import extra/tui { Frame }
import ./app { App }
import ./list_file
import ./notebook { Notebook }
import ./samples
import ./view

pub const up = "\x1b[A"
pub const down = "\x1b[B"
pub const right = "\x1b[C"
pub const left = "\x1b[D"
pub const home = "\x1b[H"
pub const end = "\x1b[F"
pub const delete = "\x1b[3~"
pub const backspace = "\x7f"
pub const escape = "\x1b"
pub const interrupt = "\x03"  // Ctrl-C
pub const remove = "\x04"     // Ctrl-D
pub const new_word = "\x0e"   // Ctrl-N
pub const recall = "\x12"     // Ctrl-R
pub const clear = "\x15"      // Ctrl-U
pub const undo = "\x1a"       // Ctrl-Z

const words = "meter M T R\nmotor M T R\nmat M T\near R\nrat R T\ntulip T L P\nnotch N CH"

pub data Driver { app: App, session: ui.Session, save_problem: Text = "" }

pub fn Driver.new(list_text: Str = words, notebook: Notebook = Notebook {}) -> Driver {
  Driver { app: App.new(list_file.parse(list_text), notebook), session: ui.Session.new((80, 24)) }
}

pub fn Driver.built_in(notebook: Notebook = Notebook {}) -> Driver {
  Driver { app: App.new(list_file.built_in(), notebook), session: ui.Session.new((80, 24)) }
}

// On the list of numbers, with 31415926 as meter, tulip and notch, each recalled once.
pub fn Driver.with_pi() -> Driver {
  var user = Driver.built_in()
  _ = user.press("31415926\rmeter tulip notch {recall}meter tulip notch {escape}")
  user
}

pub fn Driver.frame(edit self) -> Frame {
  @session.render((edit provider) => with ui.View = edit provider {
    view.show(edit @app, @save_problem)
  })
}

// Types the keys, and returns the text that's then on the screen.
pub fn Driver.press(edit self, keys: Str) -> Text {
  @session.send_keys(keys, uses_alt: false)
  @frame().text()
}

// Checks the screen at each size from 40 by 12 to 90 by 24.
pub fn Driver.at_each_size(edit self, column_step: Size = 1, check: fn(Str)) {
  for columns in 40..=90 by column_step {
    for rows in 12..=24 {
      @session.resize((columns, rows))
      check(@press(""))
    }
  }
}

pub fn Driver.warn_of_kept_file(edit self) { @app.newly_kept.push("notebook.kept-1") }

// The path is long enough to take several rows.
pub fn Driver.warn_of_failed_save(edit self, depth: Size = 20, reason: Str = "it's full") {
  @save_problem = "Not saved: {"folder/".repeat(depth)}notebook: {reason}"
}

pub fn Driver.outline(self) -> Text { samples.outline(@app.entry().chain) }

pub fn Driver.titles(self) -> List<Text> { @app.notebook.entries.map(entry => entry.title()) }

pub fn Driver.my_words(self) -> List<Text> {
  @app.notebook.my_words.value.map(word => list_file.line_of(word))
}

// Returns the editor's choices on a screen, as in "frodo mine" or "fruit".
pub fn listed(screen: Str) -> List<Text> {
  lines = screen.lines()
  input = lines.find_where(line => line.starts_with(" Word:") or line.starts_with(" Replace with:"))
  rows = lines[(input else panic("no editor in {screen}")) + 1..]
  rows
    .filter(row => row.starts_with("  ") and not row.is_blank())
    .map(row => unwrapped(row.first_bytes(20)))
}

pub fn unwrapped(text: Str) -> Text { text.words().list().join(" ") }
