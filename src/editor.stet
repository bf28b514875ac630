// The state of the screen on which a chain is built, and what the user can do there.
import ./chain { Chain }
import ./practice
import ./sounds { Word }
import ./suggest { Suggestion }
import ./word_list { WordList }

pub type Outlook =
  // The word is already at the cursor.
  | current
  | suggested(words_left: Int)
  // The user typed the word in full and it fits, but the chain couldn't then be finished.
  | dead_end

pub data Choice { word: Word, outlook: Outlook }

pub type Action =
  | set_typed(Text)
  | highlight(Size)
  | move_to(Int)
  | move_to_next_gap
  | place
  | remove
  | undo

// `suggested` and `is_stuck` take a pass over the whole number, so they're worked out once for each
// move of the cursor. Every change to the chain ends with such a move.
pub type Editor {
  pub readonly cursor: Size,
  pub typed: Text = "",
  // A position in `choices`.
  pub highlighted: Size = 0,
  suggested: List<Suggestion>,
  // For each piece, whether it's a gap that the list can't cover.
  pub readonly is_stuck: List<Bool>,
  // The chain and the cursor before the last change.
  previous: Frozen<(Chain, Size)>? = none,
}

// Starts where there's work to do, which is the first gap or else the weakest link.
pub fn Editor.new(list: WordList, chain: Chain) -> Editor {
  Editor.at(list, chain, next_gap(chain, 0) else practice.weakest(chain) else 0)
}

pub fn Editor.at(list: WordList, chain: Chain, cursor: Size) -> Editor {
  Editor {
    cursor,
    suggested: suggest.suggestions(list, chain, cursor),
    is_stuck: chain.pieces.map(piece => suggest.words_needed(list, piece) is none),
  }
}

// Looks from `start` to the end, and then from the beginning.
fn next_gap(chain: Chain, start: Size) -> Size? {
  later = chain.pieces[start..].find_where(piece => piece is :gap(_))
  if later is some(offset) { return start + offset }
  chain.pieces.find_where(piece => piece is :gap(_))
}

// A move past either end stops there.
fn Editor.move_to(edit self, list: WordList, chain: Chain, at: Int) {
  self = Editor {
    ..Editor.at(list, chain, at.clamp(0, chain.pieces.size - 1)),
    previous: @previous,
  }
}

fn Editor.move_to_next_gap(edit self, list: WordList, chain: Chain) {
  @move_to(list, chain, next_gap(chain, @cursor + 1) else @cursor)
}

// Returns the words that Enter could place. The first is the one that's typed in full, or with
// nothing typed the one at the cursor, so that a stray Enter doesn't replace it.
pub fn Editor.choices(self, list: WordList, chain: Chain) -> List<Choice> {
  spelling = sounds.normal_spelling(@typed)
  current = chain.link(@cursor)?.word
  var choices = List<Choice>()
  if current is some(word) and word.spelling.starts_with(spelling) {
    choices.push(Choice { word, outlook: :current })
  }

  for offered in @suggested {
    if offered.word.spelling.starts_with(spelling) and offered.word != current {
      choices.push(Choice { word: offered.word, outlook: :suggested(offered.words_left) })
    }
  }

  if spelling.is_empty() { return choices }
  for word in list.words_spelled(spelling) {
    fits = chain.room(@cursor).starts_with(word.digits())
    if fits and not choices.any(choice => choice.word == word) {
      choices.push(Choice { word, outlook: :dead_end })
    }
  }

  choices.sort_by(choice => choice.word.spelling != spelling)
  choices
}

// Places the highlighted choice, if there is one, and goes on to the next gap.
fn Editor.place(edit self, list: WordList, edit chain: Chain) {
  choices = @choices(list, chain)
  choice = choices.get(@highlighted) else return
  if choice.outlook is not :current { @previous = Frozen.of((chain, @cursor)) }
  chain.place(@cursor, choice.word) catch _ { panic("every choice fits") }
  @move_to_next_gap(list, chain)
}

fn Editor.remove(edit self, list: WordList, edit chain: Chain) {
  if chain.link(@cursor) is none { return }
  @previous = Frozen.of((chain, @cursor))
  gap = chain.remove(@cursor)
  @move_to(list, chain, gap)
}

// Takes back the last change, which also brings back the history of a word that it dropped.
fn Editor.undo(edit self, list: WordList, edit chain: Chain) {
  previous = @previous.take() else return
  chain = previous.value.0
  @move_to(list, chain, previous.value.1)
}

pub fn Editor.apply(edit self, list: WordList, edit chain: Chain, action: Action) {
  match action {
    :set_typed(typed) => @typed = typed
    :highlight(at) => @highlighted = at
    :move_to(at) => @move_to(list, chain, at)
    :move_to_next_gap => @move_to_next_gap(list, chain)
    :place => @place(list, edit chain)
    :remove => @remove(list, edit chain)
    :undo => @undo(list, edit chain)
  }
}
