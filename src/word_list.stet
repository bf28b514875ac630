// The words that a user can choose from, looked up by their digits.
import ./sounds { Digit, Word }

pub type WordList {
  by_digits: Map<List<Digit>, List<Word>> = Map(),
  // The most digits that one word covers.
  pub readonly longest: Size = 0,
}
  claim every digits, words in @by_digits {
    digits.size <= @longest and words.size > 0 and every word in words { word.digits() == digits }
  }

pub fn WordList.new() -> WordList { WordList {} }

pub spec fn WordList.holds(self, word: Word) -> Bool {
  @by_digits.get(word.digits()) is some(words) and words.has(word)
}

// A word that's already there, with the same sounds, isn't added again.
pub fn WordList.add(edit self, word: Word) {
  claim every other: Word { @holds(other) == (other == word or (old self).holds(other)) }

  @by_digits.get_or_insert(word.digits(), []).push_unique(word)
  @longest = max(@longest, word.sounds.size)
}

pub fn WordList.size(self) -> Int { @by_digits.map((_, words) => words.size).sum() }

// Returns the words that stand for exactly these digits, in the order they were added.
pub fn WordList.words_for(self, digits: [Digit]) -> [Word] {
  claim every word: Word {
    result.has(word) == (@holds(word) and word.digits() == digits)
  }

  claim result.size == 0 or 1 <= digits.size <= @longest

  @by_digits.get(digits) else []
}

// Returns each way in which the list pronounces a spelling.
pub fn WordList.words_spelled(self, spelling: Str) -> List<Word> {
  claim every word: Word {
    result.has(word) == (@holds(word) and word.spelling == spelling)
  }

  var found = List<Word>()
  for _, words in @by_digits {
    invariant every word: Word {
      found.has(word)
        == (@holds(word) and word.spelling == spelling and not _rest.has(word.digits()))
    }

    spec earlier = found
    for at, next in words {
      invariant every word: Word {
        found.has(word)
          == (earlier.has(word) or (words[..at].has(word) and word.spelling == spelling))
      }

      if next.spelling == spelling { found.push(next) }
    }
  }

  found
}
