// All the words that a user can choose from: their own, on top of the built-in or imported list.
import ./my_words { MyWords }
import ./sounds { Digit, Word }
import ./word_list { WordList }

// The list can be large, so it's shared, and isn't copied when my words change.
pub data Vocabulary { listed: Frozen<WordList>, mine: MyWords }

pub fn Vocabulary.new(take listed: WordList, mine: [Word] = []) -> Vocabulary {
  claim result.mine.in_order == mine

  Vocabulary { listed: Frozen.of(listed), mine: MyWords.new(mine) }
}

// A word that's both mine and listed is only there as mine.
pub spec fn Vocabulary.holds(self, word: Word) -> Bool {
  @mine.index.holds(word) or (@listed.value.holds(word) and not @mine.index.has_same(word))
}

pub fn Vocabulary.is_mine(self, word: Word) -> Bool {
  claim result == @mine.index.has_same(word)

  @mine.index.find(word) is not none
}

// Returns the vocabulary in which this word is mine, and the word as it's kept there.
pub fn Vocabulary.adding(self, word: Word) -> (Vocabulary, Word) {
  claim result.0.holds(result.1) and result.1.is_same_as(word)
  claim result.0.mine.in_order == my_words.with_word(@mine.in_order, word)
  claim identical(result.0.listed, @listed)

  var mine = copy @mine
  kept = mine.add(word)
  (Vocabulary { listed: @listed, mine }, kept)
}

// The most digits that one word covers.
pub fn Vocabulary.longest(self) -> Size { max(@mine.index.longest, @listed.longest) }

pub fn Vocabulary.has_word_for(self, digits: [Digit]) -> Bool {
  claim result == any word: Word { @holds(word) and word.digits() == digits }
  claim if result { 1 <= digits.size <= @longest() }

  not @listed.value.words_for(digits).is_empty() or not @mine.index.words_for(digits).is_empty()
}

// Returns the words that stand for exactly these digits, with mine first.
pub fn Vocabulary.words_for(self, digits: [Digit]) -> List<Word> {
  claim every word: Word {
    result.has(word) == (@holds(word) and word.digits() == digits)
  }

  @mine.index.words_for(digits) + @listed.value.words_for(digits).filter(word => not @is_mine(word))
}

// Returns each way in which a spelling is pronounced, with mine first.
pub fn Vocabulary.words_spelled(self, spelling: Str) -> List<Word> {
  claim every word: Word {
    result.has(word) == (@holds(word) and word.key() == sounds.spelling_key(spelling))
  }

  listed = @listed.value.words_spelled(spelling)
  @mine.index.words_spelled(spelling) + listed.filter(word => not @is_mine(word))
}

pub proof fn a_word_has_one_spelling(vocabulary: Vocabulary, one: Word, other: Word) {
  claim if vocabulary.holds(one) and vocabulary.holds(other) and one.is_same_as(other) {
    one == other
  }

  word_list.a_word_has_one_spelling(vocabulary.mine.index, one, other)
  word_list.a_word_has_one_spelling(vocabulary.listed.value, one, other)
}
