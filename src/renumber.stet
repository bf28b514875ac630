// Where a chain's words go when its number is changed.
part of chain

// Returns a chain for other digits, with the words that still have a place in them.
pub fn Chain.with_number(self, number: Digits) -> Chain {
  claim result.number == number and result.has_words_of(self)

  // No link is made up or altered, so each has the history that it had.
  claim every piece in result.pieces { piece is :gap(_) or @pieces.has(piece) }

  // Changing only the name loses nothing, and nor does adding digits at the end.
  claim if number.starts_with(@number) { result.layout()[..@number.size] == @layout() }

  end = shared_end(@number, number)
  links = @links_by_digit()
  staying = links[..links.size - end]
  moved = List.filled<Link?>(number.size - end, none) + links[links.size - end..]

  var pieces = List<Piece>(), at = 0
  while at < number.size {
    var link = copy moved[at]
    if link is none and at < staying.size and staying[at] is some(stayed) {
      digits = stayed.word.digits()
      if number[at..].starts_with(digits) and moved[at..at + digits.size].all(it => it is none) {
        link = stayed
      }
    }

    if link is some(kept) {
      at += kept.word.sounds.size
      pieces.push(:link(kept))
    } else {
      push_free_digit(edit pieces, number[at])
      at += 1
    }
  }

  Chain { number, pieces }
}

// Of the digits after the start that they share, returns how many they share at the end.
fn shared_end(was: [Digit], now: [Digit]) -> Size {
  start = was.common_prefix(now).size
  was[start..].common_suffix(now[start..]).size
}

fn Chain.links_by_digit(self) -> List<Link?> {
  claim result == @layout()

  var links = List<Link?>()
  for piece in @pieces {
    links.push(if piece is :link(link) { link } else { none })
    links.grow_by(piece.digits().size - 1, none)
  }

  links
}

fn push_free_digit(edit pieces: List<Piece>, digit: Digit) {
  if edit pieces.last() is some(:gap(digits)) {
    digits.push(digit)
  } else {
    pieces.push(:gap([digit]))
  }
}

// Its links are exactly those of `was` that have a place in its number.
pub spec fn Chain.has_words_of(self, was: Chain) -> Bool {
  @layout().size == @number.size
    and every digit in 0..@number.size { @layout()[digit] == link_due(was, @number, digit) }
}

// The link that should begin at this digit of the new number.
spec fn link_due(was: Chain, number: Digits, digit: Int) -> Link? {
  if link_moved(was, number, digit) is some(link) { return link }
  if 0 <= digit < min(was.number.size - shared_end(was.number, number), number.size)
      and was.layout().get(digit) is some(some(link))
      and number[digit..].starts_with(link.word.digits())
      and every other in 0..number.size {
        if link_moved(was, number, other) is some(moved) {
          other + moved.word.sounds.size <= digit or digit + link.word.sounds.size <= other
        }
      } {
    link
  } else {
    none
  }
}

// The link that the shared end brings to this digit.
spec fn link_moved(was: Chain, number: Digits, digit: Int) -> Link? {
  from_end = number.size - digit
  if not 1 <= from_end <= shared_end(was.number, number) { return none }
  was.layout().get(was.number.size - from_end) else none
}
