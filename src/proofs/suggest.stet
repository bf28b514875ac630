// Why what's worked out before a word is placed is true of the chain afterwards.
part of suggest

pub proof fn the_rest_is_covered_alike(
  vocabulary: Vocabulary,
  digits: [Digit],
  cut: Int,
  start: Int,
) {
  require 0 <= cut <= start <= digits.size
  decreases digits.size - start
  claim can_cover(vocabulary, digits, start) == can_cover(vocabulary, digits[cut..], start - cut)

  prove every end in start + 1..=digits.size {
    can_cover(vocabulary, digits, end) == can_cover(vocabulary, digits[cut..], end - cut)
      and digits[start..end] == digits[cut..][start - cut..end - cut]
  } by {
    the_rest_is_covered_alike(vocabulary, digits, cut, end)
  }
}

proof fn the_rest_is_counted_alike(
  vocabulary: Vocabulary,
  digits: [Digit],
  cut: Int,
  start: Int,
  last: Int,
) {
  require 0 <= cut <= start <= last <= digits.size
  decreases (digits.size - start, last - start)
  claim fewest_words(vocabulary, digits, start, last)
    == fewest_words(vocabulary, digits[cut..], start - cut, last - cut)

  if start < last {
    the_rest_is_counted_alike(vocabulary, digits, cut, start, last - 1)
    the_rest_is_counted_alike(vocabulary, digits, cut, last, digits.size)
    the_rest_is_covered_alike(vocabulary, digits, cut, last)
  }
}

proof fn no_word_is_longer(vocabulary: Vocabulary, digits: [Digit], start: Int, last: Int) {
  require 0 <= start <= last <= digits.size
  decreases last
  claim fewest_words(vocabulary, digits, start, last)
    == fewest_words(vocabulary, digits, start, min(start + vocabulary.longest(), last))

  if last > start + vocabulary.longest() { no_word_is_longer(vocabulary, digits, start, last - 1) }
}

// What's left after a word is the rest of its room, and the pieces on either side.
spec fn adds_up(vocabulary: Vocabulary, chain: Chain, at: Size, word: Word) -> Bool {
  if at >= chain.pieces.size { return false }
  (room, size) = (chain.room(at), word.sounds.size)
  (before, after) = (chain.pieces[..at], chain.pieces[chain.room_end(at)..])
  placed = chain.pieces_with(at, word)
  can_finish_all(vocabulary, placed)
      == (can_cover(vocabulary, room, size)
        and can_finish_all(vocabulary, before)
        and can_finish_all(vocabulary, after))
    and has_no_gap(placed) == (size == room.size and has_no_gap(before) and has_no_gap(after))
    and words_to_finish_all(vocabulary, placed)
      == fewest_words(vocabulary, room, size, room.size)
        + words_to_finish_all(vocabulary, before)
        + words_to_finish_all(vocabulary, after)
}

proof fn what_a_word_leaves(vocabulary: Vocabulary, chain: Chain, at: Size, word: Word) {
  require at < chain.pieces.size and chain.room(at).starts_with(word.digits())
  claim adds_up(vocabulary, chain, at, word)

  (room, size) = (chain.room(at), word.sounds.size)
  the_rest_is_covered_alike(vocabulary, room, size, size)
  the_rest_is_counted_alike(vocabulary, room, size, size, room.size)
}

pub proof fn a_gap_that_can_be_finished_has_a_word(vocabulary: Vocabulary, chain: Chain, at: Size) {
  require at < chain.pieces.size and chain.pieces[at] is :gap(_)
  require chain.room(at) returns _
  claim if can_finish_all(vocabulary, chain.pieces) {
    any word: Word {
      vocabulary.holds(word)
        and chain.room(at).starts_with(word.digits())
        and can_finish_all(vocabulary, chain.pieces_with(at, word))
    }
  }

  if can_finish_all(vocabulary, chain.pieces) {
    room = chain.room(at)
    prove chain.pieces[at].digits() == room and can_cover(vocabulary, room, 0)
    prove any word: Word { opens(vocabulary, room, word) }
    prove every word: Word {
      if opens(vocabulary, room, word) { can_finish_all(vocabulary, chain.pieces_with(at, word)) }
    } by {
      what_a_word_leaves(vocabulary, chain, at, word)
    }
  }
}
