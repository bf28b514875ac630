// The question that's asked before a change to a number drops words.
import extra/term_ui as ui
import ./app { App, NumberChange }
import ./bars
import ./theme

// The question takes the whole screen, to name as many words as it can beside any warnings.
pub fn show(edit app: App, change: NumberChange, cells: Size) {
  count = change.dropped.size
  whose = if count == 1 { "its" } else { "their" }
  loss = "{count.with_noun("word", "words")} would be lost, with {whose} practice:"

  // There may be far more names than there are cells to show them in.
  names = change.dropped.first_items(cells).map(link => link.word.spelling)
  ui.column(padding: (1, 0), () => {
    ui.label("Change this number?", style: theme.strong)
    ui.text(loss, style: theme.bad)
    ui.column(height: :fill, () => ui.text(names.join(", ")))
    bars.footer("", "y change  esc back")
  })

  if ui.is_pressed(:char('y')) { app.confirm_change() }
  if ui.is_pressed(:escape) { app.show_number_form(change.form) }
}
