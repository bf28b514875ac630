// Why placing or removing a word moves no other.
part of chain

proof fn layout_has_a_place_for_each_digit(pieces: [Piece]) {
  claim layout_of(pieces).size == spelled(pieces).size

  if pieces.size > 0 {
    layout_has_a_place_for_each_digit(pieces[1..])
    prove pieces == [pieces[0]] + pieces[1..]
  }
}

proof fn no_link_begins_in_gaps(pieces: [Piece]) {
  require every piece in pieces { piece is :gap(_) }
  claim every place in layout_of(pieces) { place is none }

  if pieces.size > 0 { no_link_begins_in_gaps(pieces[1..]) }
}

proof fn piece_begins_at_its_start(pieces: [Piece], at: Int) {
  require 0 <= at < pieces.size
  claim layout_of(pieces)
    == layout_of(pieces[..at]) + piece_layout(pieces[at]) + layout_of(pieces[at + 1..])
  claim layout_of(pieces[..at]).size == spelled(pieces[..at]).size
  claim spelled(pieces[..at]).size < layout_of(pieces).size
  claim layout_of(pieces)[spelled(pieces[..at]).size] == link_in(pieces[at])

  layout_has_a_place_for_each_digit(pieces[..at])
  prove pieces == pieces[..at] + [pieces[at]] + pieces[at + 1..]
}

spec fn is_alone(pieces: [Piece], at: Int) -> Bool {
  0 <= at < pieces.size
    and every other in 0..pieces.size { other == at or pieces[other] is :gap(_) }
}

proof fn layout_of_a_lone_piece(pieces: [Piece], at: Int) {
  require is_alone(pieces, at)
  claim layout_of(pieces).size == spelled(pieces).size
  claim spelled(pieces[..at]).size < layout_of(pieces).size
  claim every digit in 0..layout_of(pieces).size {
    layout_of(pieces)[digit]
      == if digit == spelled(pieces[..at]).size { link_in(pieces[at]) } else { none }
  }

  layout_has_a_place_for_each_digit(pieces)
  piece_begins_at_its_start(pieces, at)

  // There are only gaps on either side of it.
  no_link_begins_in_gaps(pieces[..at])
  no_link_begins_in_gaps(pieces[at + 1..])
}

// `others` takes the place of the piece at `at` and the gaps around it.
proof fn splice_changes_one_start(pieces: [Piece], start: Int, at: Int, end: Int, others: [Piece]) {
  require 0 <= start <= at < end <= pieces.size
  require is_alone(pieces[start..end], at - start) and is_alone(others, 0)
  require start == at or others[0] is :gap(_)
  require spelled(others) == spelled(pieces[start..end])
  claim spelled(pieces[..at]).size < layout_of(pieces).size
  claim layout_of(pieces[..start] + others + pieces[end..])
    == layout_of(pieces).with_item_at(spelled(pieces[..at]).size, link_in(others[0]))

  run = pieces[start..end]
  layout_of_a_lone_piece(run, at - start)
  layout_of_a_lone_piece(others, 0)
  layout_has_a_place_for_each_digit(pieces[..start])
  prove pieces == pieces[..start] + run + pieces[end..]
  prove pieces[..at] == pieces[..start] + run[..at - start]
}
