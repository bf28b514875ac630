// Runs the whole interface with no terminal.
import extra/term_ui as ui
import extra/tui { Frame }
import ./app { App }
import ./notebook { Notebook }
import ./view

pub const up = "\x1b[A"
pub const down = "\x1b[B"
pub const escape = "\x1b"

pub data Driver { app: App, session: ui.Session }

pub fn Driver.new() -> Driver {
  Driver { app: App.new(Notebook {}), session: ui.Session.new((80, 24)) }
}

pub fn Driver.frame(edit self) -> Frame {
  @session.render((edit provider) => with ui.View = edit provider { view.show(edit @app) })
}

// Types the keys, and returns the text that's then on the screen.
pub fn Driver.press(edit self, keys: Str) -> Text {
  @session.send_keys(keys, uses_alt: false)
  @frame().text()
}
