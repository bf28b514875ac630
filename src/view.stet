// Chooses what to draw, and has the keys that lead from one screen to another. The view runs again
// after every key or timer, so the state changes only inside a handler, such as
// `if ui.is_pressed(…)`.
import extra/term_ui as ui
import ./app { App, NumberChange }
import ./bars { footer, heading }
import ./editor_view
import ./home_view
import ./layout
import ./my_words_view
import ./round { Round }
import ./round_view
import ./theme
import ./word_form_view

pub fn show(edit app: App, save_problem: Str) {
  // A notice lasts until the next key.
  ui.intercept_keys(_ => {
    app.notice.clear()
    false
  })

  ui.with_size((columns, rows) => {
    kept = kept_warning(app.newly_kept)
    (kept_rows, problem_rows) = layout.warnings(
      rows,
      layout.text_rows(kept, columns),
      layout.text_rows(save_problem, columns),
    )
    screen(edit app, columns, max(rows - kept_rows - problem_rows, 0))
    warning(kept, kept_rows)

    // This one floats over the rows that are left for it, so that no dialog covers it.
    if problem_rows > 0 {
      warning("", problem_rows)
      ui.overlay(:bottom_left, width: :fixed(columns), () => warning(save_problem, problem_rows))
    }
  })
}

// The latest comes first, in case there's no room for them all.
fn kept_warning(names: [Text]) -> Text {
  if names.is_empty() { return "" }
  "The notebook had changed on disk. Kept as {names.reversed().join(", ")}"
}

fn warning(text: Str, rows: Size) {
  if rows > 0 {
    ui.column(height: :fixed(rows), () => ui.text(text, style: theme.bad))
  }
}

fn screen(edit app: App, columns: Size, rows: Size) {
  if app.word_form is not none {
    return ui.column(
      padding: (1, 0),
      () => word_form_view.show(edit app, max(columns - 2, 0), rows),
    )
  }

  match app.screen {
    :home | :number_form(_) | :confirm_delete => home_view.show(edit app, columns)
    :confirm_change(change) => change_screen(edit app, change, columns * rows)
    :my_words | :confirm_delete_word => my_words_view.show(edit app)
    :editor(_) => editor_screen(edit app, columns, rows)
    :round(round) => if round.is_over(app.entry().chain) {
      summary_screen(edit app, round)
    } else {
      round_screen(edit app)
    }
  }
}

// The question takes the whole screen, to name as many words as it can beside any warnings.
fn change_screen(edit app: App, change: NumberChange, cells: Size) {
  count = change.dropped.size
  whose = if count == 1 { "its" } else { "their" }
  loss = "{count.with_noun("word", "words")} would be lost, with {whose} practice:"

  // There may be far more names than there are cells to show them in.
  names = change.dropped.first_items(cells).map(link => link.word.spelling)
  ui.column(padding: (1, 0), () => {
    ui.label("Change this number?", style: theme.strong)
    ui.text(loss, style: theme.bad)
    ui.column(height: :fill, () => ui.text(names.join(", ")))
    footer("", "y change  esc back")
  })

  if ui.is_pressed(:char('y')) { app.confirm_change() }
  if ui.is_pressed(:escape) { app.show_form(change.form) }
}

fn editor_screen(edit app: App, columns: Size, rows: Size) {
  ui.column(padding: (1, 0), () => editor_view.show(edit app, max(columns - 2, 0), rows))

  if ui.is_pressed(:char('r'), mods: :ctrl) { app.start_round(:word) }
  if ui.is_pressed(:escape) { app.go_home() }
}

fn round_screen(edit app: App) {
  ui.column(padding: (1, 0), () => {
    if app.screen is :round(round) {
      entry = app.entry()

      // An unnamed number's title would give its digits away.
      task = if round.question is :word { "Recall the words" } else { "Recall the digits" }
      title = if entry.name.is_empty() { "{task}" } else { "{task}: {entry.name}" }
      heading(title, "link {round.results.size + 1} of {entry.chain.pieces.size}")
    }

    round_view.ask(edit app)
    footer(app.notice, "enter answer  tab show me  esc stop")
  })

  if ui.is_pressed(:escape) { app.go_home() }
}

fn summary_screen(edit app: App, round: Round) {
  ui.column(padding: (1, 0), () => {
    heading(app.entry().title(), app.entry().progress())
    round_view.summary(app.entry().chain, round)
    footer(app.notice, "w recall words  d recall digits  e edit the chain  esc back")
  })

  if ui.is_pressed(:char('w')) { app.start_round(:word) }
  if ui.is_pressed(:char('d')) { app.start_round(:digits) }
  if ui.is_pressed(:char('e')) { app.open_editor() }
  if ui.is_pressed(:escape) { app.go_home() }
}
