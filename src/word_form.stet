// The form in which the user gives a word of their own, and what's said of that word.
import unicode
import ./chain { Chain }
import ./list_file
import ./sounds { Digit, Word }
import ./suggest
import ./vocabulary { Vocabulary }

pub type Refusal =
  | unknown_sound(name: Text)
  | no_consonant
  | blank_spelling
  | comma
  // A list's line couldn't hold the spelling as it is.
  | odd_spelling
  | other_digits(List<Digit>)
  | too_long(List<Digit>)

// `refusal` says why Enter didn't add what's typed now.
pub data WordForm { spelling: Text = "", sounds: Text = "", refusal: Refusal? = none }

// Returns the word so far, whose spelling may not be usable yet.
pub fn WordForm.draft(self) -> Word {
  // A key has nothing invisible in it, and only one kind of hyphen.
  spaced = sounds.spelling_key(@sounds).replace("-", " ")
  heard = list_file.parse_sounds(unicode.words(spaced)) catch e {
    fail Refusal.unknown_sound(e.name)
  }

  if heard.is_empty() { fail Refusal.no_consonant }
  Word { spelling: sounds.normal_spelling(@spelling), sounds: heard }
}

pub fn WordForm.word(self, room: List<Digit>?) -> Word {
  claim if succeeds and room is some(free) { free.starts_with(result.digits()) }

  word = @draft()
  if refusal(word, room) is some(reason) { fail reason }
  word
}

// Returns why a word can't be added. `room` is the digits that it has to fit, if there are any.
fn refusal(word: Word, room: List<Digit>?) -> Refusal? {
  claim (result is none)
    == (not word.spelling.is_empty()
      and list_file.can_hold(word.spelling)
      and if room is some(free) { free.starts_with(word.digits()) })

  if word.spelling.is_empty() { return :blank_spelling }
  if list_file.has_late_comma(word.spelling) { return :comma }
  if not list_file.can_hold(word.spelling) { return :odd_spelling }
  misfit(word, try room)
}

pub fn misfit(word: Word, room: [Digit]) -> Refusal? {
  claim (result is none) == room.starts_with(word.digits())

  digits = word.digits()
  if room.starts_with(digits) { return none }
  if digits.starts_with(room) { :too_long(digits) } else { :other_digits(digits) }
}

// Whether the chain could be finished once this word is mine and has been placed. The rest of the
// chain may use it too.
pub fn can_finish_with(vocabulary: Vocabulary, chain: Chain, at: Size, word: Word) -> Bool {
  require at < chain.pieces.size and chain.room(at).starts_with(word.digits())
  claim result == suggest.can_finish_all(
    vocabulary.adding(word).0,
    chain.pieces_with(at, vocabulary.adding(word).1),
  )

  (larger, kept) = vocabulary.adding(word)
  suggest.suggestions(larger, chain, at).any(offered => offered.word == kept)
}
