// chain
//
// A trainer for remembering long numbers as chains of words.
import cli
import io
import screen_io { ScreenIo }
import terminal
import extra/term_ui as ui
import ./app { App }
import ./list_file
import ./notebook { Notebook }
import ./view
import ./word_list { WordList }

// Helps you to remember a long number as a chain of words.
data Options is cli.Cli {}

// How long the program has to finish after a signal such as SIGTERM.
const time_to_stop = 5s

// No key uses Alt, so a key that quickly follows Esc is a key of its own. With the mouse off, a
// number can be selected and copied as usual.
const screen_options = ui.Options { uses_alt: false, uses_mouse: false }

// Takes over the terminal, runs the view until it ends, and then puts the terminal back.
fn run_on_screen(list: WordList, edit app: App) -> ui.Ending {
  (ending, received) = terminal.full_screen(time_to_stop, screen => with ScreenIo = screen.io() {
    ui.run(edit app, screen_options, (edit draft, edit provider) => with ui.View = edit provider {
      view.show(list, edit draft)
    })
  })

  // If a signal stopped the program, it exits by that signal once main has returned.
  if received is some(signal) { Signals.exit_with_signal(signal) }
  ending
}

fn main() -> u8 {
  _ = cli.read<Options>("chain") catch e { return cli.report(e) }
  var app = App.new(Notebook {})
  ending = run_on_screen(list_file.built_in(), edit app) catch e {
    return io.report(1, "chain: can't use the terminal: {e}")
  }

  // Save the user's work however it ended, but act on what they chose only after a quit.
  match ending {
    :quit => 0
    :interrupted => 130  // as a shell reports Ctrl-C
  }
}
