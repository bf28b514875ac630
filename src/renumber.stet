// Where a chain's words go when its number is changed.
part of chain

// Returns a chain for other digits, with the words that still have a place in them.
pub fn Chain.with_number(self, number: Digits) -> Chain {
  claim result.number == number and result.has_words_of(self)

  // No link is made up or altered, so each has the history that it had.
  claim every piece in result.pieces { piece is :gap(_) or @pieces.has(piece) }

  // None is lost but those that `links_dropped_by` gives.
  claim result.has_all_but(self, @links_without_place(number)) by {
    each_link_is_kept_or_dropped(self, result)
  }

  // Changing only the name loses nothing, and nor does adding digits at the end.
  claim if number.starts_with(@number) { result.layout()[..@number.size] == @layout() } by {
    a_longer_number_keeps_every_link(self, number)
  }

  proof layout_has_a_place_for_each_digit(@pieces)
  (staying, moved) = @staying_and_moved(number)
  prove every digit in 0..number.size { moved[digit] == link_moved(self, number, digit) }

  var pieces = List<Piece>(), at = 0
  while at < number.size {
    invariant 0 <= at <= number.size and spelled(pieces) == number[..at]
    invariant is_laid_out_to(layout_of(pieces), self, number, at)

    link = link_for(staying, moved, number, at)

    // No moved link reaches here from an earlier digit, so looking ahead was enough.
    prove link == link_due(self, number, at)
    proof a_link_that_is_due_has_room(self, number, at)
    spec before = layout_of(pieces)
    if link is some(kept) {
      proof a_link_extends_the_layout(before, self, number, at, kept)
      at += kept.word.sounds.size
      pieces.push(:link(kept))
      prove layout_of(pieces) == before + piece_layout(:link(kept))
    } else {
      push_free_digit(edit pieces, number[at])
      at += 1
    }
  }

  Chain { number, pieces }
}

// Returns the links that have no place in these other digits, in the chain's order.
pub fn Chain.links_dropped_by(self, number: Digits) -> List<Link> {
  claim result == @links_without_place(number)

  proof layout_has_a_place_for_each_digit(@pieces)
  (staying, moved) = @staying_and_moved(number)
  now = @with_number(number).links_by_digit()
  var dropped = List<Link>()
  for at, place in staying {
    invariant dropped == dropped_before(self, number, at)

    // A link that has moved here may look just like the one that it displaced.
    has_stayed = now.get(at) is some(some(_)) and moved[at] is none
    if place is some(link) and not has_stayed { dropped.push(link) }
  }

  dropped
}

// Returns the links before the shared end by their old digits, and those in it by their new ones.
fn Chain.staying_and_moved(self, number: Digits) -> (List<Link?>, List<Link?>) {
  end = shared_end(@number, number)
  var staying = @links_by_digit()
  moved = staying.split_off(staying.size - end)
  (staying, List.filled<Link?>(number.size - end, none) + moved)
}

// Returns the link that begins at a digit which no earlier one covers. One that has moved comes
// first, since it's on its own digits, where one that stays may only match them by chance.
fn link_for(staying: [Link?], moved: [Link?], number: [Digit], at: Size) -> Link? {
  if moved[at] is some(link) { return link }
  some(some(link)) = staying.get(at) else return none
  digits = link.word.digits()
  fits =
    number[at..].starts_with(digits) and moved[at..at + digits.size].all(other => other is none)
  if fits { link } else { none }
}

// Of the digits after the start that they share, returns how many they share at the end.
fn shared_end(was: [Digit], now: [Digit]) -> Size {
  spec most = min(was.size, now.size) - was.common_prefix(now).size
  claim result <= most and was[was.size - result..] == now[now.size - result..]
  claim result == most or was[was.size - result - 1] != now[now.size - result - 1]

  start = was.common_prefix(now).size
  was[start..].common_suffix(now[start..]).size
}

fn Chain.links_by_digit(self) -> List<Link?> {
  claim result == @layout()

  var links = List<Link?>()
  for piece in @pieces {
    links.push(if piece is :link(link) { link } else { none })
    links.grow_by(piece.digits().size - 1, none)
  }

  links
}

fn push_free_digit(edit pieces: List<Piece>, digit: Digit) {
  claim spelled(pieces) == spelled(old pieces) + [digit]
  claim layout_of(pieces) == layout_of(old pieces) + [none]
  claim if has_no_touching_gaps(old pieces) { has_no_touching_gaps(pieces) }
  claim every piece in pieces { piece is :gap(_) or (old pieces).has(piece) }

  if edit pieces.last() is some(:gap(digits)) {
    digits.push(digit)
  } else {
    pieces.push(:gap([digit]))
  }
}

// It has the links of `was`, apart from exactly those that are lost. Repeated links each count.
pub spec fn Chain.has_all_but(self, was: Chain, lost: [Link]) -> Bool {
  every link: Link {
    @layout().count_of(link) + lost.count_of(link) == was.layout().count_of(link)
  }
}

// Its links are exactly those of `was` that have a place in its number.
pub spec fn Chain.has_words_of(self, was: Chain) -> Bool {
  @layout().size == @number.size
    and every digit in 0..@number.size { @layout()[digit] == link_due(was, @number, digit) }
}

// The link that should begin at this digit of the new number.
spec fn link_due(was: Chain, number: Digits, digit: Int) -> Link? {
  if link_moved(was, number, digit) is some(link) { return link }
  if 0 <= digit < min(was.number.size - shared_end(was.number, number), number.size)
      and was.layout().get(digit) is some(some(link))
      and number[digit..].starts_with(link.word.digits())
      and every other in 0..number.size {
        if link_moved(was, number, other) is some(moved) {
          other + moved.word.sounds.size <= digit or digit + link.word.sounds.size <= other
        }
      } {
    link
  } else {
    none
  }
}

// The links in the shared end all move, so only those before it can be dropped.
pub spec fn Chain.links_without_place(self, number: Digits) -> [Link] {
  dropped_before(self, number, @number.size - shared_end(@number, number))
}

// The links that began before this digit, and that aren't still due where they were.
spec fn dropped_before(was: Chain, number: Digits, end: Int) -> [Link] {
  if end <= 0 { return [] }
  digit = end - 1
  stays = link_moved(was, number, digit) is none and link_due(was, number, digit) is not none
  earlier = dropped_before(was, number, digit)
  if was.layout().get(digit) is some(some(link)) and not stays { earlier + [link] } else { earlier }
}

// The link that the shared end brings to this digit.
spec fn link_moved(was: Chain, number: Digits, digit: Int) -> Link? {
  from_end = number.size - digit
  if not 1 <= from_end <= shared_end(was.number, number) { return none }
  was.layout().get(was.number.size - from_end) else none
}
