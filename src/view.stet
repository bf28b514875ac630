// Chooses what to draw, and has the keys that lead from one screen to another. The view runs again
// after every key or timer, so the state changes only inside a handler, such as
// `if ui.is_pressed(…)`.
import extra/term_ui as ui
import ./app { App }
import ./editor_view
import ./home_view
import ./round { Round }
import ./round_view
import ./theme

pub fn show(edit app: App) {
  // A notice lasts until the next key.
  ui.intercept_keys(_ => {
    app.notice.clear()
    false
  })

  match app.screen {
    :home | :new_number(_) | :confirm_delete => home_view.show(edit app)
    :editor(_) => editor_screen(edit app)
    :round(round) => if round.is_over(app.entry().chain) {
      summary_screen(edit app, round)
    } else {
      round_screen(edit app)
    }
  }

  if not app.newly_kept.is_empty() {
    names = app.newly_kept.reversed().join(", ")
    ui.text("The notebook had changed on disk. Kept as {names}", style: theme.bad)
  }
}

fn editor_screen(edit app: App) {
  ui.column(padding: (1, 0), () => {
    heading(app.entry().title(), app.entry().progress())
    editor_view.show(edit app)
    footer(app, "enter place  ←→ move  del remove  ctrl-z undo  ctrl-r recall  esc back")
  })

  if ui.is_pressed(:char('r'), mods: :ctrl) { app.start_round(:word) }
  if ui.is_pressed(:escape) { app.go_home() }
}

fn round_screen(edit app: App) {
  ui.column(padding: (1, 0), () => {
    if app.screen is :round(round) {
      entry = app.entry()

      // An unnamed number's title would give its digits away.
      task = if round.question is :word { "Recall the words" } else { "Recall the digits" }
      title = if entry.name.is_empty() { "{task}" } else { "{task}: {entry.name}" }
      heading(title, "link {round.results.size + 1} of {entry.chain.pieces.size}")
    }

    round_view.ask(edit app)
    footer(app, "enter answer  tab show me  esc stop")
  })

  if ui.is_pressed(:escape) { app.go_home() }
}

fn summary_screen(edit app: App, round: Round) {
  ui.column(padding: (1, 0), () => {
    heading(app.entry().title(), app.entry().progress())
    round_view.summary(app.entry().chain, round)
    footer(app, "w recall words  d recall digits  e edit the chain  esc back")
  })

  if ui.is_pressed(:char('w')) { app.start_round(:word) }
  if ui.is_pressed(:char('d')) { app.start_round(:digits) }
  if ui.is_pressed(:char('e')) { app.open_editor() }
  if ui.is_pressed(:escape) { app.go_home() }
}

fn footer(app: App, keys: Str) {
  if app.notice.is_empty() {
    ui.text(keys, style: theme.muted)
  } else {
    ui.text(app.notice, style: theme.bad)
  }
}

fn heading(title: Str, detail: Str) {
  ui.row(gap: 2, () => {
    ui.label(title, style: theme.strong, width: :fill)
    ui.label(detail, style: theme.muted)
  })
}
