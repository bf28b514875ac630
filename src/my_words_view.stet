// The list of the user's own words, and the dialog that deletes one.
import extra/term_ui as ui
import ./app { App }
import ./bars
import ./sounds { Word, digits_text }
import ./word_form { WordForm }

pub fn show(edit app: App) {
  words = app.notebook.my_words
  count = words.value.size
  ui.column(padding: (1, 0), () => {
    bars.heading("My words", count.with_noun("word", "words"))
    ui.separator()
    if count == 0 {
      ui.text("You have no words of your own yet.")
      ui.spacer()
    } else {
      app.selected_word = ui.list("mine", count, app.selected_word, at => word_row(words.value[at]))
      if ui.is_pressed(:char('x')) { app.ask_to_delete_word() }
    }

    bars.footer("", "n new  x delete  esc back")
  })

  if ui.is_pressed(:char('n')) { app.word_form = WordForm {} }
  if ui.is_pressed(:escape) { app.go_home() }
  if app.screen is :confirm_delete_word { delete_dialog(edit app, words.value[app.selected_word]) }
}

// The columns wrap, so that a narrow window cuts nothing off.
fn word_row(word: Word) {
  ui.row(gap: 1, () => {
    ui.text(word.spelling, width: :weighted(2))
    ui.text(word.sounds_text(), width: :weighted(2))
    ui.text(digits_text(word.digits()), width: :fill)
  })
}

fn delete_dialog(edit app: App, word: Word) {
  ui.dialog("delete", "Delete {word.spelling}?", gap: 1, () => {
    ui.text("Its sounds are {word.sounds_text()}. Chains that use it will keep it.")
    ui.key_help()
    if ui.is_pressed(:char('y'), help: "delete") { app.delete_word() }
    if ui.is_pressed(:escape, help: "keep") { app.close_dialog() }
  })
}
