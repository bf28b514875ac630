// Shares out a window's rows, so that a small one still shows what matters most.
import extra/tui { Run }
import ./strip

// The link at the cursor, what's typed and the chosen word.
const essential_rows = strip.line_height + 2

// Warnings leave room for those, and for four rows of messages.
const rows_for_screen = essential_rows + 4
const least_warning_rows = 3

// Which parts the editor shows. The chain takes whatever rows are left.
pub data EditorLayout {
  message_rows: Size,
  choice_rows: Size,
  has_heading: Bool,
  has_history: Bool,
  has_separator: Bool,
  has_hints: Bool,
  has_key: Bool,
}

pub fn rows_of(runs: [Run], columns: Size) -> Size { tui.wrap(runs, columns).size }

pub fn text_rows(text: Str, columns: Size) -> Size {
  if text.is_empty() { 0 } else { rows_of([Run { text }], columns) }
}

// Takes the rows that the message, a notice, the key hints and the key to the sounds would need.
// The other choices are given up first, then the key, the hints, the separator, the history and the
// heading, and last the end of the message.
pub fn editor(rows: Size, message: Size, notice: Size, hints: Size, key: Size) -> EditorLayout {
  spare = rows - essential_rows - message - notice
  EditorLayout {
    message_rows: max(message + min(spare, 0), 0),
    has_heading: spare >= 1,
    has_history: spare >= 2,
    has_separator: spare >= 3,
    has_hints: spare >= 3 + hints,
    has_key: spare >= 3 + hints + key,
    choice_rows: max(min(1 + spare - (3 + hints + key), rows / 4), 1),
  }
}

// Takes the rows that two warnings would need, and returns those that they get. The first comes
// first, but never hides the second altogether.
pub fn warnings(rows: Size, first: Size, second: Size) -> (Size, Size) {
  room = max(rows - rows_for_screen, least_warning_rows)
  given = min(first, room - min(second, 1))
  (given, min(second, room - given))
}
