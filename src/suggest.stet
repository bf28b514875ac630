// Works out which words can go at a place in a chain, and whether the rest can then be finished.
part proofs/suggest

import ./chain { Chain, Piece }
import ./sounds { Digit, Word }
import ./vocabulary { Vocabulary }

// `words_left` is the fewest words that finish the whole chain after this one.
pub data Suggestion { word: Word, words_left: Int }

// Some of the vocabulary's words, one after another, stand for exactly the digits from `start` on.
pub spec fn can_cover(vocabulary: Vocabulary, digits: [Digit], start: Int) -> Bool {
  decreases digits.size - start

  if start < 0 or start >= digits.size { return start == digits.size }
  any end in start + 1..=digits.size {
    vocabulary.has_word_for(digits[start..end]) and can_cover(vocabulary, digits, end)
  }
}

// The fewest words that cover the digits from `start` on, if the first stops no later than `last`.
// It's 0 if there's no such way.
spec fn fewest_words(vocabulary: Vocabulary, digits: [Digit], start: Int, last: Int) -> Int {
  decreases (digits.size - start, last - start)
  claim result >= 0

  if not (0 <= start < last <= digits.size) { return 0 }
  shorter = fewest_words(vocabulary, digits, start, last - 1)
  if not vocabulary.has_word_for(digits[start..last]) or not can_cover(vocabulary, digits, last) {
    return shorter
  }

  count = 1 + fewest_words(vocabulary, digits, last, digits.size)
  if shorter == 0 { count } else { min(shorter, count) }
}

spec fn words_to_finish(vocabulary: Vocabulary, piece: Piece) -> Int {
  if piece is :gap(digits) { fewest_words(vocabulary, digits, 0, digits.size) } else { 0 }
}

// The fewest words that fill every gap, if the vocabulary can.
pub spec fn words_to_finish_all(vocabulary: Vocabulary, pieces: [Piece]) -> Int {
  pieces.sum(piece => words_to_finish(vocabulary, piece))
}

// Returns, for each position up to and including the end, the fewest words that cover the digits
// from there on, or none if the vocabulary can't.
fn fewest_from(vocabulary: Vocabulary, digits: [Digit]) -> List<Int?> {
  claim result.size == digits.size + 1
  claim every at in 0..=digits.size {
    (result[at] is not none) == can_cover(vocabulary, digits, at)
  }

  claim every at in 0..=digits.size {
    if result[at] is some(count) { count >= 0 and (count == 0) == (at == digits.size) }
  }

  claim every at in 0..=digits.size {
    if result[at] is some(count) { count == fewest_words(vocabulary, digits, at, digits.size) }
  }

  var fewest = List<Int?>()
  fewest.grow_by(digits.size, none)
  fewest.push(0)
  for start in reverse 0..digits.size {
    invariant every at in start..=digits.size {
      (fewest[at] is not none) == can_cover(vocabulary, digits, at)
    }

    invariant every at in start..=digits.size {
      if fewest[at] is some(count) { count == fewest_words(vocabulary, digits, at, digits.size) }
    }

    var best: Int? = none
    for end in start + 1..min(start + vocabulary.longest(), digits.size) + 1 {
      invariant if best is some(count) { count > 0 }
      invariant (best else 0) == fewest_words(vocabulary, digits, start, end - 1)
      invariant (best is not none) == any earlier in start + 1..end {
        vocabulary.has_word_for(digits[start..earlier]) and can_cover(vocabulary, digits, earlier)
      }

      if fewest[end] is some(rest) and vocabulary.has_word_for(digits[start..end]) {
        best = if best is some(count) { min(count, rest + 1) } else { rest + 1 }
      }
    }

    proof no_word_is_longer(vocabulary, digits, start, digits.size)
    fewest[start] = best
  }

  fewest
}

// Returns the fewest words that finish a piece, or none if it's a gap that the vocabulary can't
// cover.
pub fn words_needed(vocabulary: Vocabulary, piece: Piece) -> Int? {
  claim (result is not none) == can_finish(vocabulary, piece)
  claim if result is some(count) { count == words_to_finish(vocabulary, piece) }
  claim if result is some(count) { count >= 0 and (count == 0) == (piece is :link(_)) }

  match piece {
    :link(_) => 0
    :gap(digits) => fewest_from(vocabulary, digits)[0]
  }
}

pub spec fn can_finish(vocabulary: Vocabulary, piece: Piece) -> Bool {
  match piece {
    :link(_) => true
    :gap(digits) => can_cover(vocabulary, digits, 0)
  }
}

pub spec fn can_finish_all(vocabulary: Vocabulary, pieces: [Piece]) -> Bool {
  every piece in pieces { can_finish(vocabulary, piece) }
}

pub spec fn has_no_gap(pieces: [Piece]) -> Bool {
  every piece in pieces { piece is :link(_) }
}

fn total_needed(vocabulary: Vocabulary, pieces: [Piece]) -> Int? {
  claim (result is not none) == can_finish_all(vocabulary, pieces)
  claim if result is some(count) { count == words_to_finish_all(vocabulary, pieces) }
  claim if result is some(count) { count >= 0 and (count == 0) == has_no_gap(pieces) }

  var total = 0
  for piece in pieces { total += try words_needed(vocabulary, piece) }
  total
}

// The word is in the vocabulary and fits the start of the room, and the vocabulary can cover the
// rest of it.
spec fn opens(vocabulary: Vocabulary, room: [Digit], word: Word) -> Bool {
  vocabulary.holds(word)
    and room.starts_with(word.digits())
    and can_cover(vocabulary, room, word.sounds.size)
}

pub spec fn offers(found: [Suggestion], word: Word) -> Bool {
  found.any(offered => offered.word == word)
}

// These are exactly the vocabulary's words that fit at this piece and give a chain that can be
// finished, each with the fewest words that finish that chain.
pub spec fn are_right(found: [Suggestion], vocabulary: Vocabulary, chain: Chain, at: Size) -> Bool {
  at < chain.pieces.size
    and chain.room(at) returns _
    and every word: Word {
      offers(found, word)
        == (vocabulary.holds(word)
          and chain.room(at).starts_with(word.digits())
          and can_finish_all(vocabulary, chain.pieces_with(at, word)))
    }
    and every offered in found {
      (offered.words_left == 0) == has_no_gap(chain.pieces_with(at, offered.word))
        and offered.words_left
          == words_to_finish_all(vocabulary, chain.pieces_with(at, offered.word))
    }
}

// Returns the words that can go at this piece and leave the chain possible to finish. Those that
// finish it soonest come first, and then the longest.
pub fn suggestions(vocabulary: Vocabulary, chain: Chain, at: Size) -> List<Suggestion> {
  require at < chain.pieces.size
  claim every word: Word {
    offers(result, word)
      == (opens(vocabulary, chain.room(at), word)
        and chain.pieces[..at].all(piece => can_finish(vocabulary, piece))
        and chain.pieces[chain.room_end(at)..].all(piece => can_finish(vocabulary, piece)))
  }

  claim are_right(result, vocabulary, chain, at)

  prove every word: Word {
    if chain.room(at).starts_with(word.digits()) { adds_up(vocabulary, chain, at, word) }
  } by {
    what_a_word_leaves(vocabulary, chain, at, word)
  }

  room = chain.room(at)
  before = total_needed(vocabulary, chain.pieces[..at]) else return []
  after = total_needed(vocabulary, chain.pieces[chain.room_end(at)..]) else return []
  var found = openings(vocabulary, room, before + after)
  found.sort_by(offered => (offered.words_left, -offered.word.sounds.size))
  found
}

// Returns the words with which the vocabulary can begin to cover these digits.
fn openings(vocabulary: Vocabulary, room: [Digit], words_elsewhere: Int) -> List<Suggestion> {
  claim every word: Word { offers(result, word) == opens(vocabulary, room, word) }
  claim every offered in result {
    offered.words_left
      == words_elsewhere + fewest_words(vocabulary, room, offered.word.sounds.size, room.size)
  }

  claim every offered in result {
    offered.words_left >= words_elsewhere
      and (offered.words_left == words_elsewhere) == (offered.word.sounds.size == room.size)
  }

  fewest = fewest_from(vocabulary, room)
  var found = List<Suggestion>()
  for size in 1..min(vocabulary.longest(), room.size) + 1 {
    invariant every word: Word {
      offers(found, word) == (word.sounds.size < size and opens(vocabulary, room, word))
    }

    rest = fewest[size] else continue
    spec earlier = found
    words = vocabulary.words_for(room[..size])
    for at, next in words {
      invariant every word: Word {
        offers(found, word) == (offers(earlier, word) or words[..at].has(word))
      }

      found.push(Suggestion { word: next, words_left: rest + words_elsewhere })
    }
  }

  found
}
