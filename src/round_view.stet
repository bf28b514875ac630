// The screen of a recall round, and its summary.
import extra/term_ui as ui
import ./app { App }
import ./bars
import ./chain { Chain }
import ./practice
import ./round { Action, Round, word_at }
import ./sounds { Word, digits_text }
import ./strip { LinkTile, Tile }
import ./theme

pub fn show(edit app: App, round: Round) {
  if round.is_over(app.entry().chain) {
    summary_screen(edit app, round)
  } else {
    question_screen(edit app)
  }
}

fn question_screen(edit app: App) {
  ui.column(padding: (1, 0), () => {
    if app.screen is :round(round) {
      entry = app.entry()

      // An unnamed number's title would give its digits away.
      task = if round.question is :word { "Recall the words" } else { "Recall the digits" }
      title = if entry.name.is_empty() { "{task}" } else { "{task}: {entry.name}" }
      bars.heading(title, "link {round.results.size + 1} of {entry.chain.pieces.size}")
    }

    ask(edit app)
    bars.footer(app.notice, "enter answer  tab show me  esc stop")
  })

  if ui.is_pressed(:escape) { app.go_home() }
}

// Shows the story so far, and asks for the next link.
fn ask(edit app: App) {
  :round(round) = app.screen else return
  actions = draw_question(app.entry().chain, round)
  for action in actions { app.play_round(action) }
}

// Returns what the user did.
fn draw_question(chain: Chain, round: Round) -> List<Action> {
  proved require round.is_about(chain)

  ui.canvas(
    (edit frame) => strip.draw(edit frame, question_tiles(chain, round), round.results.size)
  )

  last_result(chain, round)
  ui.separator()
  var typed = copy round.typed, is_entered = false
  ui.row(gap: 1, () => {
    ui.label(
      if round.question is :word { "Next word:" } else { "Next digits:" },
      style: theme.strong,
    )
    is_entered = ui.text_input("answer", edit typed)
  })

  ui.separator()
  var actions: List<Action> = [:set_typed(typed)]
  ui.intercept_keys(event => {
    match event {
      :key(:char(' '), :plain) if round.is_ended_by_space(chain) => actions.push(:submit)
      :key(:tab, :plain) => actions.push(:give_up)
      else => return false
    }

    true
  })

  if is_entered { actions.push(:submit) }
  actions
}

fn summary_screen(edit app: App, round: Round) {
  ui.column(padding: (1, 0), () => {
    bars.heading(app.entry().title(), app.entry().progress())
    draw_summary(app.entry().chain, round)
    bars.footer(app.notice, "w recall words  d recall digits  e edit the chain  esc back")
  })

  if ui.is_pressed(:char('w')) { app.start_round(:word) }
  if ui.is_pressed(:char('d')) { app.start_round(:digits) }
  if ui.is_pressed(:char('e')) { app.open_editor() }
  if ui.is_pressed(:escape) { app.go_home() }
}

fn draw_summary(chain: Chain, round: Round) {
  weakest = practice.weakest(chain)
  ui.canvas((edit frame) => {
    var tiles = answered_tiles(chain, round)
    if weakest is some(at) and edit tiles[at] is :link(tile) { tile.mark_weakest() }
    strip.draw(edit frame, tiles, weakest else tiles.size - 1)
  })

  last_result(chain, round)
  ui.separator()
  right = round.results.count(was_right => was_right)
  ui.label("You recalled {right} of {round.results.size}.", style: theme.strong)
  ui.text(if weakest is some(at) { about_weakest(chain, at) } else { "No link is weak." })
  ui.separator()
}

fn about_weakest(chain: Chain, at: Size) -> Text {
  place = if at == 0 { "at the start" } else { "after {word_at(chain, at - 1).spelling}" }
  "The weakest link is {described(word_at(chain, at))}, {place}. Picture it anew, or replace it."
}

fn described(word: Word) -> Text { "{word.spelling} ({digits_text(word.digits())})" }

fn last_result(chain: Chain, round: Round) {
  was_right = round.results.last() else return ui.label("")
  answer = described(word_at(chain, round.results.size - 1))
  if was_right {
    ui.label("✓ Right: {answer}", style: theme.good)
  } else {
    ui.label("✗ It was {answer}", style: theme.bad)
  }
}

// The link that's shown as the question is the one for which the answer will be recorded.
fn question_tiles(chain: Chain, round: Round) -> List<Tile> {
  claim result.size == round.results.size + 1
  claim result.last() is some(:link(tile))
    and tile.caption == "?"
    and tile.sounds.is_empty()
    and tile.digits == match round.question {
      :word => digits_text(round.asked_word(chain).digits())
      :digits => "_".repeat(round.asked_word(chain).sounds.size)
    }

  var tiles = answered_tiles(chain, round)
  tiles.push(hidden_tile(round.asked_word(chain), round))
  tiles
}

fn answered_tiles(chain: Chain, round: Round) -> List<Tile> {
  claim result.size == round.results.size

  var tiles = List<Tile>()
  for at, was_right in round.results {
    var tile =
      LinkTile.of(word_at(chain, at), :plain, if was_right { theme.good } else { theme.bad })
    if not was_right { tile.caption.add(" ✗") }
    tiles.push(:link(tile))
  }

  tiles
}

// A word round gives the digits as a cue. A digit round gives only how many there are.
fn hidden_tile(word: Word, round: Round) -> Tile {
  digits = match round.question {
    :word => digits_text(word.digits())
    :digits => "_".repeat(word.sounds.size)
  }

  :link(LinkTile { caption: "?", digits, sounds: [], border: :selected, style: theme.strong })
}
