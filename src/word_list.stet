// A list of words, looked up by their digits or their spelling.
import ./sounds { Digit, Word }

pub type WordList {
  by_digits: Map<List<Digit>, List<Word>> = Map(),
  // The same words, by the keys of their spellings.
  by_key: Map<Text, List<Word>> = Map(),
  // The most digits that one word covers.
  pub readonly longest: Size = 0,
}
  claim every digits, words in @by_digits {
    digits.size <= @longest and words.size > 0 and every word in words { word.digits() == digits }
  }
  claim every key: Text, word: Word {
    (@by_key.get(key) is some(ways) and ways.has(word))
      == (@by_digits.get(word.digits()) is some(words) and words.has(word) and word.key() == key)
  }
  // Proofs about a listed word's key need to know that it can be worked out.
  claim every _, words in @by_digits {
    every word in words { word.key() returns _ }
  }
  // No word is there in two spellings.
  claim every _, words in @by_key {
    every one in words, other in words {
      if one.sound_key() == other.sound_key() { one == other }
    }
  }

pub fn WordList.new() -> WordList { WordList {} }

pub spec fn WordList.holds(self, word: Word) -> Bool {
  @by_digits.get(word.digits()) is some(words) and words.has(word)
}

// Returns the list's word that counts as the same as this one.
pub fn WordList.find(self, word: Word) -> Word? {
  claim if result is some(found) { @holds(found) and found.is_same_as(word) }
  claim (result is not none) == @has_same(word)

  ways = try @by_key.get(word.key())
  ways.first_where(way => way.sound_key() == word.sound_key())
}

pub spec fn WordList.has_same(self, word: Word) -> Bool {
  any listed: Word { @holds(listed) and listed.is_same_as(word) }
}

// A word that's already there, with the same sounds, isn't added again, so it keeps its spelling.
pub fn WordList.add(edit self, word: Word) {
  claim if (old self).has_same(word) {
    every other: Word { @holds(other) == (old self).holds(other) }
  } else {
    every other: Word { @holds(other) == (other == word or (old self).holds(other)) }
  }

  edit spelled = @by_key.get_or_insert(word.key(), [])
  if spelled.any(way => way.sound_key() == word.sound_key()) { return }
  spelled.push(word)
  @by_digits.get_or_insert(word.digits(), []).push(word)
  @longest = max(@longest, word.sounds.size)
}

pub fn WordList.size(self) -> Int { @by_digits.map((_, words) => words.size).sum() }

// Returns the words that stand for exactly these digits, in the order they were added.
pub fn WordList.words_for(self, digits: [Digit]) -> [Word] {
  claim every word: Word {
    result.has(word) == (@holds(word) and word.digits() == digits)
  }

  claim result.size == 0 or 1 <= digits.size <= @longest

  @by_digits.get(digits) else []
}

// Returns each way in which the list pronounces a spelling, in the order that it first has their
// digits.
pub fn WordList.words_spelled(self, spelling: Str) -> List<Word> {
  claim every word: Word {
    result.has(word) == (@holds(word) and word.key() == sounds.spelling_key(spelling))
  }

  ways = @by_key.get(sounds.spelling_key(spelling)) else return []
  ways.sorted_by(way => @by_digits.position(way.digits()) else panic("it's in both maps"))
}

pub proof fn a_word_has_one_spelling(list: WordList, one: Word, other: Word) {
  claim if list.holds(one) and list.holds(other) and one.is_same_as(other) { one == other }

  if list.holds(one) and list.holds(other) and one.is_same_as(other) {
    prove list.by_key.get(one.key()) is some(ways) and ways.has(one) and ways.has(other)
  }
}
