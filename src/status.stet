// What the editor tells the user about the chain, or about the word that they're choosing.
import ./chain { Chain }
import ./editor { Choice, Editor }
import ./sounds { Digit, Word }
import ./suggest { can_cover, can_finish_all, has_no_gap }
import ./vocabulary { Vocabulary }

pub type Status =
  // These are about the chain as it is.
  | complete
  | on_track(at_cursor: Word)
  | stuck
  | number_impossible
  // These are about the chain as it would be with the chosen word.
  | suggested(Word, words_left: Int)
  | dead_end(Word)
  // These say why what's typed leaves nothing to choose.
  | unknown_word(spelling: Text)
  | other_digits(Word, digits_here: List<Digit>)
  | runs_past_end(Word)
  | runs_into(Word, next: Word)

// What each status means to someone whose cursor is at this piece, and who has typed this spelling.
// A word is only said not to match if none of its pronunciations does.
spec fn Status.is_true(
  self,
  vocabulary: Vocabulary,
  chain: Chain,
  at: Size,
  spelling: Str,
) -> Bool {
  if at >= chain.pieces.size { return false }
  rest = chain.digits_from(at)
  match self {
    :complete => has_no_gap(chain.pieces)
    :on_track(word) => chain.link(at)?.word == word
      and can_finish_all(vocabulary, chain.pieces)
      and not has_no_gap(chain.pieces)
    :stuck => not can_finish_all(vocabulary, chain.pieces)
    :number_impossible => not can_cover(vocabulary, chain.number, 0)
    :suggested(word, left) =>
      Choice { word, outlook: :suggested(left) }.is_true(vocabulary, chain, at)
    :dead_end(word) => Choice { word, outlook: :dead_end }.is_true(vocabulary, chain, at)
    :unknown_word(missing) => missing == sounds.normal_spelling(spelling)
      and every word: Word { not is_spelled_as(vocabulary, word, spelling) }
    :other_digits(word, here) => is_spelled_as(vocabulary, word, spelling)
      and here == rest[..min(word.sounds.size, rest.size)]
      and every way: Word {
        if is_spelled_as(vocabulary, way, spelling) {
          not rest.starts_with(way.digits()) and not way.digits().starts_with(rest)
        }
      }
    :runs_past_end(word) => is_spelled_as(vocabulary, word, spelling)
      and word.digits().starts_with(rest)
      and every way: Word {
        if is_spelled_as(vocabulary, way, spelling) { not rest.starts_with(way.digits()) }
      }
    :runs_into(word, next) => is_spelled_as(vocabulary, word, spelling)
      and rest.starts_with(word.digits())
      and word.sounds.size > chain.room(at).size
      and chain.link(chain.room_end(at))?.word == next
  }
}

spec fn is_spelled_as(vocabulary: Vocabulary, word: Word, spelling: Str) -> Bool {
  vocabulary.holds(word) and word.key() == sounds.spelling_key(spelling)
}

pub fn status(vocabulary: Vocabulary, chain: Chain, editor: Editor, choices: [Choice]) -> Status {
  proved require editor.is_about(vocabulary, chain)
    and editor.are_its_choices(choices, vocabulary, chain)
  claim result.is_true(vocabulary, chain, editor.cursor, editor.typed)

  // It's about the word that Enter would place, whenever that's a new one.
  claim if editor.chosen(choices) is some(choice) and choice.outlook is not :current {
    (result is :suggested(word, _) and word == choice.word) or result == :dead_end(choice.word)
  }

  // Otherwise it's about the chain, unless what's typed matches nothing.
  claim (result is :complete | :on_track(_) | :stuck | :number_impossible)
    == match editor.chosen(choices) {
      some(choice) => choice.outlook is :current
      none => sounds.spelling_key(editor.typed).is_empty()
    }

  chosen = editor.chosen(choices) else {
    if not sounds.spelling_key(editor.typed).is_empty() {
      return why_unusable(vocabulary, chain, editor.cursor, editor.typed)
    }

    proof suggest.a_gap_that_can_be_finished_has_a_word(vocabulary, chain, editor.cursor)
    return if chain.pieces.size == 1 { :number_impossible } else { :stuck }
  }

  match chosen.outlook {
    :suggested(left) => :suggested(chosen.word, left)
    :dead_end => :dead_end(chosen.word)
    :current if editor.is_stuck.has(true) => :stuck
    :current if chain.is_complete() => :complete
    :current => :on_track(chosen.word)
  }
}

fn why_unusable(vocabulary: Vocabulary, chain: Chain, at: Size, spelling: Str) -> Status {
  require at < chain.pieces.size
  proved require every word: Word {
    if is_spelled_as(vocabulary, word, spelling) { not chain.room(at).starts_with(word.digits()) }
  }

  claim result.is_true(vocabulary, chain, at, spelling)

  spelled = vocabulary.words_spelled(spelling)
  first = spelled.first() else return :unknown_word(sounds.normal_spelling(spelling))

  // It's only worth removing the next word if this one matches the digits under that too.
  rest = chain.digits_from(at)
  if spelled.first_where(way => rest.starts_with(way.digits())) is some(word)
      and chain.link(chain.room_end(at)) is some(next) {
    :runs_into(word, next.word)
  } else if spelled.first_where(way => way.digits().starts_with(rest)) is some(word) {
    :runs_past_end(word)
  } else {
    :other_digits(first, rest.first_items(first.sounds.size))
  }
}
