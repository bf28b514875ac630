// Chooses which screen to draw, and puts the warnings about saving under it. Each screen and its
// keys are in a `_view` module. The view runs again after every key or timer, so the state changes
// only inside a handler, such as `if ui.is_pressed(…)`.
import extra/term_ui as ui
import ./app { App }
import ./change_view
import ./editor_view
import ./home_view
import ./layout
import ./my_words_view
import ./round_view
import ./theme
import ./word_form_view

pub fn show(edit app: App, save_problem: Str) {
  // A notice lasts until the next key.
  ui.intercept_keys(_ => {
    app.notice.clear()
    false
  })

  ui.with_size((columns, rows) => {
    kept = kept_warning(app.newly_kept)
    (kept_rows, problem_rows) = layout.warnings(
      rows,
      layout.text_rows(kept, columns),
      layout.text_rows(save_problem, columns),
    )
    screen(edit app, columns, max(rows - kept_rows - problem_rows, 0))
    warning(kept, kept_rows)

    // This one floats over the rows that are left for it, so that no dialog covers it.
    if problem_rows > 0 {
      warning("", problem_rows)
      ui.overlay(:bottom_left, width: :fixed(columns), () => warning(save_problem, problem_rows))
    }
  })
}

// The latest comes first, in case there's no room for them all.
fn kept_warning(names: [Text]) -> Text {
  if names.is_empty() { return "" }
  "The notebook had changed on disk. Kept as {names.reversed().join(", ")}"
}

fn warning(text: Str, rows: Size) {
  if rows > 0 {
    ui.column(height: :fixed(rows), () => ui.text(text, style: theme.bad))
  }
}

fn screen(edit app: App, columns: Size, rows: Size) {
  if app.word_form is not none { return word_form_view.show(edit app, columns, rows) }

  match app.screen {
    :home | :number_form(_) | :confirm_delete => home_view.show(edit app, columns)
    :confirm_change(change) => change_view.show(edit app, change, columns * rows)
    :my_words | :confirm_delete_word => my_words_view.show(edit app)
    :editor(_) => editor_view.show(edit app, columns, rows)
    :round(round) => round_view.show(edit app, round)
  }
}
