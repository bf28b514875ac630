import ./samples { chain_of, frodo, vocabulary_of }
import ./sounds { Sounds }

test "sounds are written as the key or a list has them" {
  typed = each("f-r-d", "F R OW1 D OW0", " f - Er0\u{a0}d-", "f\u{2010}r\u{2011}\u{ad}D")
  expect WordForm { spelling: " Frodo ", sounds: typed }.draft() == frodo
}

test "any sounds can be given by their labels or their names" (heard: Sounds) {
  word = Word { spelling: "", sounds: heard }
  expect WordForm { sounds: heard.map(sound => sound.label).join("-") }.draft().is_same_as(word)
  expect WordForm { sounds: heard.map(sound => sound.name).join(" ") }.draft() == word
}

test "sounds have to be known, and to have a consonant" {
  expect WordForm { sounds: "f r x" }.draft() fails Refusal.unknown_sound("x")
  expect WordForm { sounds: "f # d" }.draft() fails Refusal.unknown_sound("#")
  expect WordForm { sounds: "841" }.draft() fails Refusal.unknown_sound("841")
  expect WordForm { sounds: each("", " - ", "AY1", "h w y") }.draft() fails Refusal.no_consonant
}

test "a word has to fit the start of the free digits, if there are any" {
  expect refusal(frodo, none) is none and refusal(frodo, [8, 4, 1, 0]) is none
  expect refusal(frodo, [8, 4, 3]) == :other_digits([8, 4, 1])
  expect refusal(frodo, [8, 4]) == :too_long([8, 4, 1])
}

fn expect_taken_as_a_list_would(typed: Str) {
  word = WordForm { spelling: typed, sounds: "k" }.draft()
  is_held = (list_file.parse("{word.spelling} K").words_for([7]) == [word]) catch _ { false }
  expect (refusal(word, none) is none) == is_held
}

test "a spelling is taken exactly when a list's line could hold it" (typed: Text) {
  expect_taken_as_a_list_would(typed)
}

test "that goes for comments, commas and variants too" {
  parts = ["", " ", "\u{a0}", "\n", "A", "#", ",", ";;", ";", "\u{37e}", "(2)", "(", ")", "\u{ad}"]
  for first in parts {
    for second in parts {
      for third in parts { expect_taken_as_a_list_would("{first}{second}{third}") }
    }
  }
}

test "the new word counts towards finishing the chain" {
  vocabulary = vocabulary_of("cat K T")
  expect can_finish_with(vocabulary, chain_of("84171841", []), 0, frodo)
  expect not can_finish_with(vocabulary, chain_of("84171843", []), 0, frodo)
}
