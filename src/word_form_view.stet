// The screen on which a word of the user's own is given.
import extra/term_ui as ui
import extra/tui { Style }
import ./app { App }
import ./bars
import ./layout
import ./sounds { digits_text }
import ./theme
import ./word_form { Refusal, WordForm }

const key_hints = "enter add  tab next field  esc cancel"

// The heading, the free digits, the two fields and the word's digits.
const fixed_rows = 5

// A message quotes no more bytes than this, so that it needs only two rows.
const longest_quote = 12

pub fn show(edit app: App, columns: Size, rows: Size) {
  ui.column(padding: (1, 0), () => contents(edit app, max(columns - 2, 0), rows))
}

fn contents(edit app: App, columns: Size, rows: Size) {
  shown = app.word_form else return
  var form = copy shown
  ui.label("New word", style: theme.strong)
  if app.free_digits() is some(free) {
    line("Free:", () => ui.label(digits_text(free.first_items(columns))))
  }

  // The spelling has the same name as the editor's input, so the caret is still there after Esc.
  var on_spelling = false, on_sounds = false
  line("Spelling:", () => { on_spelling = ui.text_input("word", edit form.spelling) })
  line("Sounds:", () => { on_sounds = ui.text_input("sounds", edit form.sounds) })
  if app.screen is :editor(editor) and not editor.typed.is_empty() { ui.autofocus("sounds") }
  if form != shown { form.refusal = none }
  line("Digits:", () => ui.label(digits_text(form.draft().digits()) catch _ { "" }))

  // A refusal takes the place of the hints, and its reason isn't given twice.
  notice = if form.refusal is some(refusal) { "Not added. {worded(refusal)}" } else { "" }
  (message, style) = outlook(app, form)
  if not notice.ends_with(message) { ui.text(message, style: style) }
  ui.spacer()

  key = bars.sound_key()
  used = fixed_rows
    + layout.text_rows(message, columns)
    + layout.text_rows(if notice.is_empty() { key_hints } else { notice }, columns)
  if rows - used > layout.rows_of(key, columns) {
    ui.separator()
    ui.styled_text(key)
  }

  bars.footer(notice, key_hints)
  app.word_form = form
  if on_spelling or on_sounds { app.submit_word(form) }
  if ui.is_pressed(:escape) { app.word_form = none }
}

fn line(title: Str, content: fn()) {
  ui.row(() => {
    ui.label(title, style: theme.strong, width: :fixed(10))
    content()
  })
}

// What can be said of the sounds so far.
fn outlook(app: App, form: WordForm) -> (Text, Style) {
  if form.sounds.is_blank() { return ("Give its sounds, such as m-t-r.", theme.muted) }
  word = form.draft() catch refusal { return (worded(refusal), theme.bad) }
  :editor(editor) = app.screen else return ("", theme.good)
  chain = app.entry().chain
  if word_form.misfit(word, chain.room(editor.cursor)) is some(refusal) {
    (worded(refusal), theme.bad)
  } else if word_form.can_finish_with(app.vocabulary.value, chain, editor.cursor, word) {
    ("It fits, and the chain can then be finished.", theme.good)
  } else {
    ("It fits, but then the chain can't be finished.", theme.bad)
  }
}

fn worded(refusal: Refusal) -> Text {
  match refusal {
    :unknown_sound(name) => "\"{quote(name)}\" is an unknown sound."
    :no_consonant => "It has no consonant sound."
    :blank_spelling => "The spelling is blank."
    :comma => "A spelling can't have a comma after its first character."
    :odd_spelling => "A spelling can't have a space or #, start ;;; or end like (2)."
    :other_digits(digits) => "{quote(digits_text(digits))} doesn't fit the free digits."
    :too_long(digits) => "{quote(digits_text(digits))} doesn't fit: it's too long."
  }
}

fn quote(text: Str) -> Text {
  if text.size <= longest_quote { text } else { "{text.first_bytes(longest_quote)}…" }
}
