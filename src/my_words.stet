// The words that the user has added.
import ./sounds { Word }
import ./word_list { WordList }

// `index` is for looking them up by their digits or their spelling.
pub type MyWords { pub readonly in_order: List<Word>, pub readonly index: WordList }
  claim every word: Word {
    if @index.holds(word) { @in_order.has(word) }
  }
  claim every word in @in_order { @index.has_same(word) }

pub fn MyWords.new(words: [Word]) -> MyWords {
  claim result.in_order == words

  var index = WordList.new()
  for word in words { index.add(word) }
  MyWords { in_order: words, index }
}

// Returns the word as it's kept, which is as it was first given.
pub fn MyWords.add(edit self, word: Word) -> Word {
  claim @index.holds(result) and result.is_same_as(word)
  claim @in_order == with_word(old @in_order, word)

  if @index.find(word) is some(earlier) { return earlier }
  @in_order.push(word)
  @index.add(word)
  word
}

// A word goes at the end, unless it counts as one that's already there.
pub spec fn with_word(words: [Word], word: Word) -> [Word] {
  if words.any(mine => mine.is_same_as(word)) { words } else { words + [word] }
}
