// Why what's worked out before a word is placed is true of the chain afterwards.
part of suggest

pub proof fn the_rest_is_covered_alike(list: Vocabulary, digits: [Digit], cut: Int, start: Int) {
  require 0 <= cut <= start <= digits.size
  decreases digits.size - start
  claim can_cover(list, digits, start) == can_cover(list, digits[cut..], start - cut)

  prove every end in start + 1..=digits.size {
    can_cover(list, digits, end) == can_cover(list, digits[cut..], end - cut)
      and digits[start..end] == digits[cut..][start - cut..end - cut]
  } by {
    the_rest_is_covered_alike(list, digits, cut, end)
  }
}

proof fn the_rest_is_counted_alike(
  list: Vocabulary,
  digits: [Digit],
  cut: Int,
  start: Int,
  last: Int,
) {
  require 0 <= cut <= start <= last <= digits.size
  decreases (digits.size - start, last - start)
  claim fewest_words(list, digits, start, last)
    == fewest_words(list, digits[cut..], start - cut, last - cut)

  if start < last {
    the_rest_is_counted_alike(list, digits, cut, start, last - 1)
    the_rest_is_counted_alike(list, digits, cut, last, digits.size)
    the_rest_is_covered_alike(list, digits, cut, last)
  }
}

proof fn no_word_is_longer(list: Vocabulary, digits: [Digit], start: Int, last: Int) {
  require 0 <= start <= last <= digits.size
  decreases last
  claim fewest_words(list, digits, start, last)
    == fewest_words(list, digits, start, min(start + list.longest(), last))

  if last > start + list.longest() { no_word_is_longer(list, digits, start, last - 1) }
}

// What's left after a word is the rest of its room, and the pieces on either side.
spec fn adds_up(list: Vocabulary, chain: Chain, at: Size, word: Word) -> Bool {
  if at >= chain.pieces.size { return false }
  (room, size) = (chain.room(at), word.sounds.size)
  (before, after) = (chain.pieces[..at], chain.pieces[chain.room_end(at)..])
  placed = chain.pieces_with(at, word)
  can_finish_all(list, placed)
      == (can_cover(list, room, size)
        and can_finish_all(list, before)
        and can_finish_all(list, after))
    and has_no_gap(placed) == (size == room.size and has_no_gap(before) and has_no_gap(after))
    and words_to_finish_all(list, placed)
      == fewest_words(list, room, size, room.size)
        + words_to_finish_all(list, before)
        + words_to_finish_all(list, after)
}

proof fn what_a_word_leaves(list: Vocabulary, chain: Chain, at: Size, word: Word) {
  require at < chain.pieces.size and chain.room(at).starts_with(word.digits())
  claim adds_up(list, chain, at, word)

  (room, size) = (chain.room(at), word.sounds.size)
  the_rest_is_covered_alike(list, room, size, size)
  the_rest_is_counted_alike(list, room, size, size, room.size)
}

pub proof fn a_gap_that_can_be_finished_has_a_word(list: Vocabulary, chain: Chain, at: Size) {
  require at < chain.pieces.size and chain.pieces[at] is :gap(_)
  require chain.room(at) returns _
  claim if can_finish_all(list, chain.pieces) {
    any word: Word {
      list.holds(word)
        and chain.room(at).starts_with(word.digits())
        and can_finish_all(list, chain.pieces_with(at, word))
    }
  }

  if can_finish_all(list, chain.pieces) {
    room = chain.room(at)
    prove chain.pieces[at].digits() == room and can_cover(list, room, 0)
    prove any word: Word { opens(list, room, word) }
    prove every word: Word {
      if opens(list, room, word) { can_finish_all(list, chain.pieces_with(at, word)) }
    } by {
      what_a_word_leaves(list, chain, at, word)
    }
  }
}
