// Why one pass over the new digits finds each link that's due, why no two of those overlap, and
// why every other link counts as dropped.
part of chain

spec fn has_no_touching_gaps(pieces: [Piece]) -> Bool {
  every at in 1..pieces.size { pieces[at - 1] is :link(_) or pieces[at] is :link(_) }
}

spec fn lies_at(link: Link, number: [Digit], digit: Int) -> Bool {
  end = digit + link.word.sounds.size
  0 <= digit and end <= number.size and number[digit..end] == link.word.digits()
}

proof fn a_link_lies_on_its_digits(pieces: [Piece], digit: Int) {
  require 0 <= digit < layout_of(pieces).size
  claim if layout_of(pieces)[digit] is some(link) {
    pieces.has(:link(link))
      and lies_at(link, spelled(pieces), digit)
      and digit + link.word.sounds.size <= layout_of(pieces).size
      and every under in digit + 1..digit + link.word.sounds.size {
        layout_of(pieces)[under] is none
      }
  }

  prove pieces == [pieces[0]] + pieces[1..]

  first = pieces[0].digits().size
  if digit >= first { a_link_lies_on_its_digits(pieces[1..], digit - first) }
}

// It matches the digits where it's due, and no other is due under it.
proof fn a_link_that_is_due_has_room(was: Chain, number: Digits, digit: Int) {
  require 0 <= digit < number.size
  claim if link_due(was, number, digit) is some(link) {
    was.pieces.has(:link(link))
      and lies_at(link, number, digit)
      and every under in digit + 1..digit + link.word.sounds.size {
        link_due(was, number, under) is none
      }
  }

  layout_has_a_place_for_each_digit(was.pieces)
  if link_moved(was, number, digit) is not none {
    a_link_lies_on_its_digits(was.pieces, digit + was.number.size - number.size)
  } else if digit < was.number.size {
    a_link_lies_on_its_digits(was.pieces, digit)
  }
}

// The digits before `end` have the links that are due, and none of those runs on past them.
spec fn is_laid_out_to(layout: [Link?], was: Chain, number: Digits, end: Int) -> Bool {
  layout.size == end and every digit in 0..end {
    layout[digit] == link_due(was, number, digit)
      and if layout[digit] is some(link) { digit + link.word.sounds.size <= end }
  }
}

proof fn a_link_extends_the_layout(
  layout: [Link?],
  was: Chain,
  number: Digits,
  at: Int,
  link: Link,
) {
  require 0 <= at < number.size and is_laid_out_to(layout, was, number, at)
  require link_due(was, number, at) == link
  claim is_laid_out_to(layout + piece_layout(:link(link)), was, number, at + link.word.sounds.size)

  a_link_that_is_due_has_room(was, number, at)
}

proof fn a_longer_number_keeps_every_link(was: Chain, number: Digits) {
  require number.starts_with(was.number)
  claim was.layout().size == was.number.size
  claim every digit in 0..was.number.size { link_due(was, number, digit) == was.layout()[digit] }

  layout_has_a_place_for_each_digit(was.pieces)
  prove every digit in 0..was.number.size {
    link_due(was, number, digit) == was.layout()[digit]
  } by {
    a_link_lies_on_its_digits(was.pieces, digit)
  }
}

proof fn each_link_is_kept_or_dropped(was: Chain, now: Chain) {
  require now.has_words_of(was)
  claim now.has_all_but(was, was.links_without_place(now.number))

  layout_has_a_place_for_each_digit(was.pieces)
  prove every link: Link {
    now.layout().count_of(link) + was.links_without_place(now.number).count_of(link)
      == was.layout().count_of(link)
  } by {
    counts_agree_before(was, now, link, max(was.number.size, now.number.size))
  }
}

// Up to any digit, the copies of a link that are kept or dropped are those that began there or have
// moved there.
proof fn counts_agree_before(was: Chain, now: Chain, link: Link, digit: Int) {
  require now.has_words_of(was) and was.layout().size == was.number.size and digit >= 0
  decreases digit

  spec end = shared_end(was.number, now.number)
  spec cut = was.number.size - end
  spec seen = min(digit, now.number.size)
  claim now.layout()[..seen].count_of(link)
      + dropped_before(was, now.number, min(digit, cut)).count_of(link)
    == was.layout()[..min(digit, cut)].count_of(link)
      + was.layout()[cut..cut + max(seen - (now.number.size - end), 0)].count_of(link)

  if digit > 0 {
    counts_agree_before(was, now, link, digit - 1)
    count_of_last(now.layout()[..seen], link)
    if cut > 0 { count_of_last(was.layout()[..min(digit, cut)], link) }
    arrived = seen - (now.number.size - end)
    if arrived > 0 { count_of_last(was.layout()[cut..cut + arrived], link) }
  }
}
