// The state of the screen on which a chain is built, and what the user can do there.
import ./chain { Chain }
import ./practice
import ./sounds { Word }
import ./suggest { Suggestion, can_finish, can_finish_all, has_no_gap }
import ./vocabulary { Vocabulary, a_word_has_one_spelling }

pub type Outlook =
  // The word is already at the cursor.
  | current
  | suggested(words_left: Int)
  // The user typed the word in full and it fits, but the chain couldn't then be finished.
  | dead_end

pub data Choice { word: Word, outlook: Outlook }

pub type Action =
  | set_typed(Text)
  | highlight(Size)
  | move_to(Int)
  | move_to_next_gap
  | place
  | remove
  | undo

// `suggested` and `is_stuck` take a pass over the whole number, so they're worked out once for each
// move of the cursor. Every change to the chain ends with such a move.
pub type Editor {
  pub readonly cursor: Size,
  pub typed: Text = "",
  // A position in `choices`.
  pub highlighted: Size = 0,
  suggested: List<Suggestion>,
  // For each piece, whether it's a gap that the vocabulary can't cover.
  pub readonly is_stuck: List<Bool>,
  // The chain and the cursor before the last change.
  previous: Frozen<(Chain, Size)>? = none,
}

// What's been worked out is true of this vocabulary and this chain. Every method needs that and
// keeps it, so no run of changes can leave the screen out of date.
pub spec fn Editor.is_about(self, vocabulary: Vocabulary, chain: Chain) -> Bool {
  suggest.are_right(@suggested, vocabulary, chain, @cursor)
    and @is_stuck.size == chain.pieces.size
    and every at in 0..chain.pieces.size {
      @is_stuck[at] == not can_finish(vocabulary, chain.pieces[at])
    }
    and @can_undo_on(chain)
}

pub spec fn Editor.can_undo_on(self, chain: Chain) -> Bool {
  if @previous is some(before) { before.value.0.number == chain.number }
}

pub spec fn Editor.has_no_undo(self) -> Bool { @previous is none }

// The word is the one at this piece, or else it's a different word that fits there, and its outlook
// is true of the chain that placing it would give.
pub spec fn Choice.is_true(self, vocabulary: Vocabulary, chain: Chain, at: Size) -> Bool {
  is_current = chain.link(at)?.word == @word
  if @outlook is :current or is_current { return @outlook is :current and is_current }

  after = chain.pieces_with(at, @word)
  at < chain.pieces.size
    and vocabulary.holds(@word)
    and not chain.has_same_word(at, @word)
    and chain.room(at).starts_with(@word.digits())
    and (@outlook is :suggested(_)) == can_finish_all(vocabulary, after)
    and (@outlook is :suggested(0)) == has_no_gap(after)
    and if @outlook is :suggested(left) { left == suggest.words_to_finish_all(vocabulary, after) }
}

// Starts where there's work to do, which is the first gap or else the weakest link.
pub fn Editor.new(vocabulary: Vocabulary, chain: Chain) -> Editor {
  claim result.is_about(vocabulary, chain) and result.has_no_undo()

  Editor.at(vocabulary, chain, next_gap(chain, 0) else practice.weakest(chain) else 0)
}

pub fn Editor.at(vocabulary: Vocabulary, chain: Chain, cursor: Size) -> Editor {
  claim result.is_about(vocabulary, chain) and result.cursor == cursor and result.previous is none

  Editor {
    cursor,
    suggested: suggest.suggestions(vocabulary, chain, cursor),
    is_stuck: chain.pieces.map(piece => suggest.words_needed(vocabulary, piece) is none),
  }
}

// Looks from `start` to the end, and then from the beginning.
fn next_gap(chain: Chain, start: Size) -> Size? {
  later = chain.pieces[start..].find_where(piece => piece is :gap(_))
  if later is some(offset) { return start + offset }
  chain.pieces.find_where(piece => piece is :gap(_))
}

// A move past either end stops there.
fn Editor.move_to(edit self, vocabulary: Vocabulary, chain: Chain, at: Int) {
  proved require @can_undo_on(chain)
  claim @is_about(vocabulary, chain) and @previous == old @previous

  self = Editor {
    ..Editor.at(vocabulary, chain, at.clamp(0, chain.pieces.size - 1)),
    previous: @previous,
  }
}

fn Editor.move_to_next_gap(edit self, vocabulary: Vocabulary, chain: Chain) {
  proved require @can_undo_on(chain)
  claim @is_about(vocabulary, chain) and @previous == old @previous

  @move_to(vocabulary, chain, next_gap(chain, @cursor + 1) else @cursor)
}

// Exactly the words that should be listed are, and what's said of each is true.
pub spec fn Editor.are_its_choices(
  self,
  choices: [Choice],
  vocabulary: Vocabulary,
  chain: Chain,
) -> Bool {
  every choice in choices { choice.is_true(vocabulary, chain, @cursor) } and every word: Word {
    has_exact_word(choices, word) == @should_list(vocabulary, chain, word)
  }
}

pub spec fn has_exact_word(choices: [Choice], word: Word) -> Bool {
  choices.any(choice => choice.word == word)
}

spec fn begins_with(word: Word, key: Str) -> Bool { word.key().starts_with(key) }

// A word is listed if it starts with what's typed, and is either at the cursor or a different one
// from the vocabulary that fits there. One that's a dead end has to be typed in full.
pub spec fn Editor.should_list(self, vocabulary: Vocabulary, chain: Chain, word: Word) -> Bool {
  key = sounds.spelling_key(@typed)
  is_typed_in_full = not key.is_empty() and word.key() == key
  @cursor < chain.pieces.size
    and begins_with(word, key)
    and (chain.link(@cursor)?.word == word
      or (vocabulary.holds(word)
        and not chain.has_same_word(@cursor, word)
        and chain.room(@cursor).starts_with(word.digits())
        and (is_typed_in_full or can_finish_all(vocabulary, chain.pieces_with(@cursor, word)))))
}

// Returns the words that Enter could place. The first is the one that's typed in full, or with
// nothing typed the one at the cursor, so that a stray Enter doesn't replace it.
pub fn Editor.choices(self, vocabulary: Vocabulary, chain: Chain) -> List<Choice> {
  proved require @is_about(vocabulary, chain)
  claim @are_its_choices(result, vocabulary, chain)

  // No word is listed in two spellings.
  claim every one in result, other in result {
    if one.word.is_same_as(other.word) { one.word == other.word }
  } by {
    a_word_has_one_spelling(vocabulary, one.word, other.word)
  }

  key = sounds.spelling_key(@typed)
  current = chain.link(@cursor)?.word
  var choices = List<Choice>()
  if current is some(word) and word.key().starts_with(key) {
    choices.push(Choice { word, outlook: :current })
  }

  for at, offered in @suggested {
    invariant every choice in choices { choice.is_true(vocabulary, chain, @cursor) }
    invariant every word: Word {
      has_exact_word(choices, word)
        == (begins_with(word, key)
          and (current == word
            or (suggest.offers(@suggested[..at], word) and not chain.has_same_word(@cursor, word))))
    }

    if offered.word.key().starts_with(key) and not chain.has_same_word(@cursor, offered.word) {
      choices.push(Choice { word: offered.word, outlook: :suggested(offered.words_left) })
    }
  }

  if key.is_empty() { return choices }
  spec earlier = choices
  spelled = vocabulary.words_spelled(@typed)
  for at, word in spelled {
    invariant every choice in choices { choice.is_true(vocabulary, chain, @cursor) }
    invariant every other: Word {
      has_exact_word(choices, other)
        == (has_exact_word(earlier, other)
          or (spelled[..at].has(other)
            and not chain.has_same_word(@cursor, other)
            and chain.room(@cursor).starts_with(other.digits())))
    }

    fits = chain.room(@cursor).starts_with(word.digits())
    is_listed = chain.has_same_word(@cursor, word) or choices.any(choice => choice.word == word)
    if fits and not is_listed { choices.push(Choice { word, outlook: :dead_end }) }
  }

  choices.sort_by(choice => choice.word.key() != key)
  choices
}

// Returns the choice that's shown in the chain, and that Enter places. The highlight may be left
// over from when there were more.
pub fn Editor.chosen(self, choices: [Choice]) -> Choice? {
  claim (result is none) == choices.is_empty()
  claim if result is some(choice) { choices.has(choice) }

  choices.get(@highlighted) else choices.first()
}

// Places the highlighted choice, if there is one, and goes on to the next gap.
fn Editor.place(edit self, vocabulary: Vocabulary, edit chain: Chain) {
  proved require @is_about(vocabulary, chain)
  claim @is_about(vocabulary, chain) and chain.number == old chain.number
  claim @can_go_back(old self, old chain, chain)
  claim chain.keeps_others(old chain, old @cursor)
  claim (old self).leads_to(vocabulary, old chain, :place, chain)

  choices = @choices(vocabulary, chain)
  choice = @chosen(choices) else return
  @place_word(vocabulary, edit chain, choice.word)
}

// This works everything out afresh, so the vocabulary may have gained the word since the last move.
pub fn Editor.place_word(edit self, vocabulary: Vocabulary, edit chain: Chain, word: Word) {
  require @cursor < chain.pieces.size
  proved require @can_undo_on(chain)
  claim @is_about(vocabulary, chain) and chain.number == old chain.number
  claim @can_go_back(old self, old chain, chain)
  claim chain.keeps_others(old chain, old @cursor)
  claim is_placed(word, old @cursor, old chain, chain)

  if not chain.has_same_word(@cursor, word) { @previous = Frozen.of((chain, @cursor)) }
  chain.place(@cursor, word) catch _ { panic("only a word that fits is placed") }
  @move_to_next_gap(vocabulary, chain)
}

fn Editor.remove(edit self, vocabulary: Vocabulary, edit chain: Chain) {
  proved require @is_about(vocabulary, chain)
  claim @is_about(vocabulary, chain) and chain.number == old chain.number
  claim @can_go_back(old self, old chain, chain)
  claim chain.keeps_others(old chain, old @cursor)
  claim (old self).leads_to(vocabulary, old chain, :remove, chain)

  if chain.link(@cursor) is none { return }
  @previous = Frozen.of((chain, @cursor))
  gap = chain.remove(@cursor)
  @move_to(vocabulary, chain, gap)
}

// Takes back the last change, which also brings back the history of a word that it dropped.
fn Editor.undo(edit self, vocabulary: Vocabulary, edit chain: Chain) {
  proved require @is_about(vocabulary, chain)
  claim @is_about(vocabulary, chain) and chain.number == old chain.number
  claim @previous is none
  claim (old self).leads_to(vocabulary, old chain, :undo, chain)

  previous = @previous.take() else return
  chain = previous.value.0
  @move_to(vocabulary, chain, previous.value.1)
}

pub fn Editor.apply(edit self, vocabulary: Vocabulary, edit chain: Chain, action: Action) {
  proved require @is_about(vocabulary, chain)
  claim @is_about(vocabulary, chain) and chain.number == old chain.number
  claim (old self).leads_to(vocabulary, old chain, action, chain)

  // Apart from undo, nothing touches any link but the one at the cursor.
  claim if action is not :undo { chain.keeps_others(old chain, old @cursor) }

  // Undo leads to the chain before the last change, whatever else has been done since.
  claim if action is not :undo { @can_go_back(old self, old chain, chain) }

  match action {
    :set_typed(typed) => @typed = typed
    :highlight(at) => @highlighted = at
    :move_to(at) => @move_to(vocabulary, chain, at)
    :move_to_next_gap => @move_to_next_gap(vocabulary, chain)
    :place => @place(vocabulary, edit chain)
    :remove => @remove(vocabulary, edit chain)
    :undo => @undo(vocabulary, edit chain)
  }
}

// What each action does to the chain.
pub spec fn Editor.leads_to(
  self,
  vocabulary: Vocabulary,
  was: Chain,
  action: Action,
  now: Chain,
) -> Bool {
  match action {
    :place => @is_about(vocabulary, was) and match @chosen(@choices(vocabulary, was)) {
      some(choice) if choice.outlook is not :current =>
        now.pieces == was.pieces_with(@cursor, choice.word)
      else => now == was
    }
    :remove => if was.link(@cursor) is none {
      now == was
    } else {
      now.layout() == was.layout().with_item_at(was.start_of(@cursor), none)
    }
    :undo => now == if @previous is some(before) { before.value.0 } else { was }
    :set_typed(_) | :highlight(_) | :move_to(_) | :move_to_next_gap => now == was
  }
}

// The word is new at this piece, unless it counts as the one that was there.
pub spec fn is_placed(word: Word, at: Size, was: Chain, now: Chain) -> Bool {
  if was.has_same_word(at, word) { now == was } else { now.pieces == was.pieces_with(at, word) }
}

// If the chain has changed, undo leads to what it was. Otherwise undo leads where it did.
pub spec fn Editor.can_go_back(self, earlier: Editor, was: Chain, now: Chain) -> Bool {
  if now == was {
    @previous == earlier.previous
  } else {
    @previous is some(before) and before.value.0 == was
  }
}
