// Why what's worked out before a word is placed is true of the chain afterwards.
part of suggest

pub proof fn the_rest_is_covered_alike(list: WordList, digits: [Digit], cut: Int, start: Int) {
  require 0 <= cut <= start <= digits.size
  decreases digits.size - start
  claim can_cover(list, digits, start) == can_cover(list, digits[cut..], start - cut)

  prove every end in start + 1..=digits.size {
    can_cover(list, digits, end) == can_cover(list, digits[cut..], end - cut)
      and digits[start..end] == digits[cut..][start - cut..end - cut]
  } by {
    the_rest_is_covered_alike(list, digits, cut, end)
  }

  prove every end in start - cut + 1..=digits.size - cut {
    can_cover(list, digits, end + cut) == can_cover(list, digits[cut..], end)
      and digits[start..end + cut] == digits[cut..][start - cut..end]
  }
}

proof fn what_a_word_leaves(list: WordList, chain: Chain, at: Size, word: Word) {
  require at < chain.pieces.size and chain.room(at).starts_with(word.digits())
  claim can_finish_all(list, chain.pieces_with(at, word))
    == (can_cover(list, chain.room(at), word.sounds.size)
      and can_finish_all(list, chain.pieces[..at])
      and can_finish_all(list, chain.pieces[chain.room_end(at)..]))
  claim has_no_gap(chain.pieces_with(at, word))
    == (word.sounds.size == chain.room(at).size
      and has_no_gap(chain.pieces[..at])
      and has_no_gap(chain.pieces[chain.room_end(at)..]))

  the_rest_is_covered_alike(list, chain.room(at), word.sounds.size, word.sounds.size)
}
