// The screen on which a chain is built.
import extra/term_ui as ui
import extra/tui { Run, Style }
import ./app { App }
import ./bars
import ./chain { Chain, Link, Piece }
import ./editor { Action, Choice, Editor }
import ./layout
import ./notebook { Entry }
import ./practice
import ./sounds { Word, digits_text }
import ./status { Status, status }
import ./strip { GapTile, LinkTile, Tile }
import ./suggest
import ./theme
import ./vocabulary { Vocabulary }
import ./word_form { WordForm }

// These just fit in one row of an 80-column window, and in two rows of a 40-column one.
const key_hints = "↵ place  ←→ move  del remove  esc back  ctrl-n new  ctrl-z undo  ctrl-r recall"

pub fn show(edit app: App, columns: Size, rows: Size) {
  ui.column(padding: (1, 0), () => {
    ui.intercept_keys(event => handle_key(edit app, event))

    :editor(editor) = app.screen else return
    actions = draw(app.vocabulary.value, app.entry(), editor, app.notice, max(columns - 2, 0), rows)
    for action in actions { app.edit_chain(action) }
  })

  if ui.is_pressed(:char('r'), mods: :ctrl) { app.start_round(:word) }
  if ui.is_pressed(:escape) { app.go_home() }
}

// Returns what the user did with the input and the list of choices.
fn draw(
  vocabulary: Vocabulary,
  entry: Entry,
  editor: Editor,
  notice: Str,
  columns: Size,
  rows: Size,
) -> List<Action> {
  proved require editor.is_about(vocabulary, entry.chain)

  chain = entry.chain
  choices = editor.choices(vocabulary, chain)
  choice = editor.chosen(choices)
  (message, style) = worded(status(vocabulary, chain, editor, choices))
  key = bars.sound_key()

  // A notice takes the place of the hints, and the key has a separator above it.
  shown = layout.editor(
    rows,
    message: layout.text_rows(message, columns),
    notice: layout.text_rows(notice, columns),
    hints: if notice.is_empty() { layout.text_rows(key_hints, columns) } else { 0 },
    key: layout.rows_of(key, columns) + 1,
  )

  if shown.has_heading { bars.heading(entry.title(), entry.progress()) }
  ui.canvas(
    (edit frame) => strip.draw(edit frame, tiles(vocabulary, chain, editor, choice), editor.cursor)
  )
  ui.column(height: :fixed(shown.message_rows), () => ui.text(message, style: style))
  if shown.has_history {
    if chain.link(editor.cursor) is some(link) { history_line(link) } else { ui.label("") }
  }

  if shown.has_separator { ui.separator() }

  var typed = copy editor.typed, is_entered = false
  ui.row(gap: 1, () => {
    ui.label(
      if chain.link(editor.cursor) is none { "Word:" } else { "Replace with:" },
      style: theme.strong,
    )
    is_entered = ui.text_input("word", edit typed, placeholder: "type, or choose with ↑↓")
  })

  var highlighted = ui.list(
    "choices",
    choices.size,
    editor.highlighted,
    takes_focus: false,
    height: :fixed(shown.choice_rows),
    at => choice_row(choices[at], vocabulary.is_mine(choices[at].word)),
  )

  if shown.has_key {
    ui.separator()
    ui.styled_text(key)
  }

  if shown.has_hints or not notice.is_empty() { bars.footer(notice, key_hints) }
  if ui.has_changed("typed", typed) { highlighted = 0 }
  var actions: List<Action> = [:set_typed(typed), :highlight(highlighted)]
  if is_entered { actions.push(:place) }
  actions
}

// While a word is being typed, the input keeps the keys that edit it.
fn handle_key(edit app: App, event: tui.Event) -> Bool {
  :editor(editor) = app.screen else return false
  is_typing = not editor.typed.is_empty()
  action: Action = match event {
    :key(:char(' '), :plain) => if is_typing { :place } else { return true }
    :key(:char('z'), :ctrl) => :undo
    :key(:char('n'), :ctrl) => {
      app.word_form = WordForm { spelling: editor.typed }
      return true
    }
    :key(:tab, :plain) => :move_to_next_gap
    :key(:escape, _) if is_typing => :set_typed("")
    _ if is_typing => return false
    :key(:left, _) => :move_to(editor.cursor - 1)
    :key(:right, _) => :move_to(editor.cursor + 1)
    :key(:home, _) => :move_to(0)
    :key(:end, _) => :move_to(app.entry().chain.pieces.size - 1)
    :key(:delete, _) | :key(:char('d'), :ctrl) => :remove
    else => return false
  }

  app.edit_chain(action)
  true
}

// Shows the chain as it would be with the highlighted choice in it.
fn tiles(vocabulary: Vocabulary, chain: Chain, editor: Editor, choice: Choice?) -> List<Tile> {
  proved require editor.is_about(vocabulary, chain)
  proved require if choice is some(chosen) { chosen.is_true(vocabulary, chain, editor.cursor) }
  claim if choice is some(chosen) and chosen.outlook is not :current {
    after = chain.pieces_with(editor.cursor, chosen.word)
    show_pieces(result, vocabulary, after)
      and result[editor.cursor] is :link(tile)
      and tile.caption == chosen.word.spelling
      and tile.style
        == if suggest.can_finish_all(vocabulary, after) { theme.good } else { theme.bad }
  } else {
    show_pieces(result, vocabulary, chain.pieces)
  }

  var shown = List<Tile>()
  for at, piece in chain.pieces {
    invariant show_pieces(shown, vocabulary, chain.pieces[..at])

    shown.push(piece_tile(piece, at, at == editor.cursor, editor.is_stuck[at]))
  }

  if practice.weakest(chain) is some(at) and edit shown[at] is :link(tile) { tile.mark_weakest() }

  proposal = choice else return shown
  if proposal.outlook is :current { return shown }

  style = if proposal.outlook is :dead_end { theme.bad } else { theme.good }
  var proposed: List<Tile> = [:link(LinkTile.of(proposal.word, :proposed, style))]
  room = chain.room(editor.cursor)
  rest = room[proposal.word.sounds.size..]
  if not rest.is_empty() {
    is_stuck =
      proposal.outlook is :dead_end and suggest.words_needed(vocabulary, :gap(rest)) is none
    proposed.push(:gap(GapTile { digits: digits_text(rest), is_stuck }))
  }

  shown[..editor.cursor] + proposed + shown[chain.room_end(editor.cursor)..]
}

// Each piece has a tile with its digits, and a gap is marked × exactly when the vocabulary can't
// cover it.
spec fn show_pieces(shown: [Tile], vocabulary: Vocabulary, pieces: [Piece]) -> Bool {
  shown.size == pieces.size
    and every at in 0..pieces.size { shows(shown[at], vocabulary, pieces[at]) }
}

spec fn shows(tile: Tile, vocabulary: Vocabulary, piece: Piece) -> Bool {
  match piece {
    :link(link) => tile is :link(drawn)
      and drawn.sounds == link.word.sounds
      and drawn.digits == digits_text(link.word.digits())
    :gap(digits) => tile is :gap(drawn)
      and drawn.digits == digits_text(digits)
      and drawn.is_stuck == not suggest.can_cover(vocabulary, digits, 0)
  }
}

fn piece_tile(piece: Piece, at: Size, is_selected: Bool, is_stuck: Bool) -> Tile {
  match piece {
    :link(link) => {
      border: strip.Border = if is_selected { :selected } else { :plain }
      :link(LinkTile.of(link.word, border, strip.link_style(at)))
    }
    :gap(digits) => :gap(GapTile { digits: digits_text(digits), is_stuck, is_selected })
  }
}

fn worded(news: Status) -> (Text, Style) {
  match news {
    :complete => ("Complete. Picture each word doing something to the next.", theme.good)
    :on_track(word) => ("{covers(word)}. The rest can be finished.", theme.good)
    :stuck => (
      "This list can't cover the digits marked ×. Replace or remove a word beside them.",
      theme.bad,
    )
    :number_impossible => ("This list can't cover this number.", theme.bad)
    :suggested(word, 0) => ("{covers(word)}, and completes the chain.", theme.good)
    :suggested(word, left) =>
      ("{covers(word)}. The rest can be finished in {left.with_noun("word", "words")}.", theme.good)
    :dead_end(word) =>
      ("{covers(word)}, but then the rest can't be finished with this list.", theme.bad)
    :unknown_word(spelling) => (
      "\"{spelling}\" isn't in the list, and no suggestion starts that way. Ctrl-N adds it.",
      theme.bad,
    )
    :other_digits(word, here) =>
      ("{said(word)}, but the digits here are {digits_text(here)}.", theme.bad)
    :runs_past_end(word) => ("{said(word)}, which runs past the end of the number.", theme.bad)
    :runs_into(word, next) =>
      ("{said(word)}, which runs into {next.spelling}. Remove that word first.", theme.bad)
  }
}

fn covers(word: Word) -> Text { "{word.spelling} covers {digits_text(word.digits())}" }

fn said(word: Word) -> Text { "{word.spelling} is {digits_text(word.digits())}" }

fn history_line(link: Link) {
  if link.history.is_empty() { return ui.label("Not practiced yet.", style: theme.muted) }

  right = link.history.count(answer => answer.is_right)
  var runs: List<Run> = [
    Run { text: "Recalled {right} of {link.history.size.with_noun("time", "times")}. Latest:" },
  ]
  for answer in link.history.last_items(practice.recent_answers) {
    mark = if answer.is_right { "✓" } else { "✗" }
    runs.push(Run {
      text: " {mark}{answer.question.name}",
      style: if answer.is_right { theme.good } else { theme.bad },
    })
  }

  ui.styled_text(runs, wraps: false)
}

fn choice_row(choice: Choice, is_mine: Bool) {
  (note, style) = match choice.outlook {
    :current => ("in the chain now", theme.strong)
    :suggested(0) => ("completes the chain", theme.good)
    :suggested(left) => ("then {left.with_commas()} more", theme.good)
    :dead_end => ("dead end, not suggested", theme.bad)
  }

  ui.row(gap: 1, padding: (1, 0), () => {
    // The mark is beside the spelling, so that a narrow window doesn't cut it off.
    ui.row(width: :fixed(18), gap: 1, () => {
      ui.label(choice.word.spelling, width: :fill)
      if is_mine { ui.label("mine", style: theme.strong) }
    })

    ui.label(choice.word.sounds_text(), width: :fixed(16))
    ui.label(digits_text(choice.word.digits()), width: :fixed(8))
    ui.label("■".repeat(choice.word.sounds.size), style: style, width: :fixed(8))
    ui.label(note, style: style)
  })
}
