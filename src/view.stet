// Chooses what to draw, and has the keys that lead from one screen to another. The view runs again
// after every key or timer, so the state changes only inside a handler, such as
// `if ui.is_pressed(…)`.
import extra/term_ui as ui
import ./app { App }
import ./editor_view
import ./home_view
import ./theme
import ./word_list { WordList }

pub fn show(list: WordList, edit app: App) {
  match app.screen {
    :home | :new_number(_) | :confirm_delete => home_view.show(list, edit app)
    :editor(_) => editor_screen(list, edit app)
  }
}

fn editor_screen(list: WordList, edit app: App) {
  ui.column(padding: (1, 0), () => {
    heading(app.entry().title(), app.entry().progress())
    if edit app.screen is :editor(editor) {
      editor_view.show(list, edit app.notebook.entries[app.selected].chain, edit editor)
    }

    ui.text("enter place  ←→ move  del remove  ctrl-z undo  esc back", style: theme.muted)
  })

  if ui.is_pressed(:escape) { app.screen = :home }
}

fn heading(title: Str, detail: Str) {
  ui.row(gap: 2, () => {
    ui.label(title, style: theme.strong, width: :fill)
    ui.label(detail, style: theme.muted)
  })
}
