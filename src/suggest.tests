import ./samples { chain_of, vocabulary_of, mat, meter, motor, notch, tulip }
import ./sounds { Sound }
import ./word_list { WordList }

fn offered(vocabulary: Vocabulary, chain: Chain, at: Size) -> Text {
  suggestions(vocabulary, chain, at)
    .map(each => "{each.word.spelling} {each.words_left}")
    .join(", ")
}

test "the longest word isn't suggested if it leads to a dead end" {
  vocabulary = vocabulary_of("meter M T R\nmat M T\nrat R T")
  expect offered(vocabulary, chain_of("3141", []), 0) == "mat 1"
  expect offered(vocabulary, chain_of("314", []), 0) == "meter 0"
  expect offered(vocabulary, chain_of("3145", []), 0) == ""
}

test "the words that finish soonest come first" {
  vocabulary = vocabulary_of("ham M\nmeter M T R\nmat M T\ntea T\nowl L\nrattle R T L")
  expect offered(vocabulary, chain_of("31415", []), 0) == "mat 1, meter 2, ham 2"
}

test "a replacement has to leave a remainder that can be covered before the next word" {
  vocabulary = vocabulary_of("motor M T R\nmat M T\nham M\ntree T R\nrattle R T L")
  expect offered(vocabulary, chain_of("314159", [meter, tulip]), 0) == "motor 0, ham 1"
}

test "nothing is suggested while another gap can't be covered" {
  var pi = chain_of("31415926", [meter, tulip, notch])
  _ = pi.remove(2)
  expect offered(vocabulary_of("motor M T R"), pi, 0) == ""
  expect offered(vocabulary_of("motor M T R\nhinge N JH"), pi, 0) == "motor 1"
}

test "my words come first only among those that finish as soon and are as long" {
  madeira = Word { spelling: "madeira", sounds: [:m, :d, :r] }
  home = Word { spelling: "home", sounds: [:m] }
  vocabulary =
    vocabulary_of("meter M T R\nmotor M T R\nmud M D\near R\ntree T R", [home, mat, motor, madeira])
  expect offered(vocabulary, chain_of("314", []), 0)
    == "motor 0, madeira 0, meter 0, mat 1, mud 1, home 1"
}

// With only three sounds, random words often fit.
table FewSounds | sound: Sound | digit: Digit {
  zero          | :s           | 0
  one           | :t           | 1
  two           | :n           | 2
}

type ShortWord = List<FewSounds> where 1 <= it.size <= 3
type ShortNumber = List<FewSounds> where 1 <= it.size <= 8

// Tries every way to cover the number.
fn fewest_by_search(words: [ShortWord], number: [FewSounds]) -> Int? {
  if number.is_empty() { return 0 }
  var best: Int? = none
  for word in words {
    if word.size <= number.size and number[..word.size] == word {
      rest = fewest_by_search(words, number[word.size..]) else continue
      if rest + 1 < (best else 99) { best = rest + 1 }
    }
  }

  best
}

test "suggestions match a search of every way" (
  drawn: List<ShortWord>,
  are_mine: List<Bool>,
  number: ShortNumber,
) {
  words = Set.of(drawn).keys()
  var list = WordList.new(), mine = List<Word>(), expected = Set<(Text, Int)>()
  for index, word in words {
    made = Word { spelling: "{index}", sounds: word.map(each => each.sound) }
    if are_mine.get(index) == true { mine.push(made) } else { list.add(made) }
    if word.size <= number.size and number[..word.size] == word {
      if fewest_by_search(words, number[word.size..]) is some(left) {
        expected.add(("{index}", left))
      }
    }
  }

  found = suggestions(Vocabulary.new(list, mine), Chain.new(number.map(each => each.digit)), 0)
  expect Set.of(found.map(each => (each.word.spelling, each.words_left))) == expected
  expect found.size == expected.size and found.map(each => each.words_left).is_sorted()
}

test "any suggestions that are followed finish the chain" (
  drawn: List<ShortWord>,
  picks: List<u8>,
) {
  if drawn.is_empty() { return }
  var list = WordList.new()
  for word in drawn {
    list.add(Word { spelling: "word", sounds: word.map(each => each.sound) })
  }

  var made = Chain.new(drawn.flat_map(word => word.map(each => each.digit)))
  while made.pieces.find_where(piece => piece is :gap(_)) is some(at) {
    found = suggestions(Vocabulary.new(list), made, at)
    expect not found.is_empty()
    made.place(at, found[Int(picks.get(at) else 0) % found.size].word)
  }
}
