// A number, and the words that cover it so far.
part renumber, proofs/chain, proofs/renumber

import bytes { Bytes }
import ./sounds { Digit, Digits, Word }

// What a recall round asks for.
pub type Question = word | digits

pub data Answer { question: Question, is_right: Bool }

// `history` has every answer given for this link, the oldest first.
pub data Link { word: Word, history: List<Answer> = [] }

// A stretch of the number, which either has a word or still needs one.
pub type Piece = link(Link) | gap(Digits)

pub fn Piece.digits(self) -> List<Digit> {
  match self {
    :link(link) => link.word.digits()
    :gap(digits) => digits
  }
}

pub type Chain { pub readonly number: Digits, pub readonly pieces: List<Piece> }
  // The words' sounds and the gaps spell the number, with nothing added, lost or moved.
  claim spelled(@pieces) == @number
  // Gaps never touch, so any word that fits the free digits can be placed.
  claim every at in 1..@pieces.size { @pieces[at - 1] is :link(_) or @pieces[at] is :link(_) }

pub Chain is Bytes

pub type DoesNotFit {}

pub fn Chain.new(number: Digits) -> Chain {
  claim result.number == number and result.pieces == [:gap(number)]

  Chain { number, pieces: [:gap(number)] }
}

pub fn Chain.is_complete(self) -> Bool { @pieces.all(piece => piece is :link(_)) }

pub fn Chain.link(self, at: Size) -> read Link? {
  if @pieces.get(at) is some(:link(link)) { link } else { none }
}

// Whether the word at this piece counts as the same as this one.
pub fn Chain.has_same_word(self, at: Size, word: Word) -> Bool {
  @link(at) is some(link) and link.word.is_same_as(word)
}

// The position in the number of a piece's first digit.
pub spec fn Chain.start_of(self, at: Int) -> Int {
  spelled(@pieces[..at.clamp(0, @pieces.size)]).size
}

// For each digit of the number, the link that begins there if one does.
pub spec fn Chain.layout(self) -> [Link?] { layout_of(@pieces) }

// Apart from the piece that was at `at`, it has the same links as before, on the same digits and
// with the same histories.
pub spec fn Chain.keeps_others(self, before: Chain, at: Size) -> Bool {
  @layout().size == before.layout().size and every digit in 0..@layout().size {
    digit == before.start_of(at) or @layout()[digit] == before.layout()[digit]
  }
}

fn Chain.is_gap(self, at: Int) -> Bool { @pieces.get(at) is some(:gap(_)) }

// The room for a word at a piece is that piece, and the gap after it if there is one. This returns
// the position of the first piece beyond that room.
pub fn Chain.room_end(self, at: Size) -> Size {
  require at < @pieces.size

  // It takes in no other word, and stops only at one or at the end of the number.
  claim at < result <= @pieces.size
  claim every between in at + 1..result { @pieces[between] is :gap(_) }
  claim result == @pieces.size or @pieces[result] is :link(_)

  if @is_gap(at + 1) { at + 2 } else { at + 1 }
}

// Returns the digits that a word placed at this piece may cover.
pub fn Chain.room(self, at: Size) -> List<Digit> {
  require at < @pieces.size
  claim result == @number[@start_of(at)..@start_of(@room_end(at))]

  digits_of(@pieces[at..@room_end(at)])
}

// Returns the number's digits from this piece on.
pub fn Chain.digits_from(self, at: Size) -> List<Digit> {
  require at < @pieces.size
  claim result == @number[@start_of(at)..]
  claim result == @room(at) + spelled(@pieces[@room_end(at)..])

  digits_of(@pieces[at..])
}

fn digits_of(pieces: [Piece]) -> List<Digit> {
  claim result == spelled(pieces)

  pieces.flat_map(piece => piece.digits())
}

// The pieces that there would be with a new word at this one, if it fits.
pub spec fn Chain.pieces_with(self, at: Size, word: Word) -> [Piece] {
  if at >= @pieces.size { return @pieces }
  @pieces[..at] + [:link(Link { word })] + gap_after(@room(at), word) + @pieces[@room_end(at)..]
}

spec fn gap_after(room: List<Digit>, word: Word) -> [Piece] {
  if word.sounds.size < room.size { [:gap(room[word.sounds.size..])] } else { [] }
}

// Puts a word at the start of a gap, or in place of another word. What it doesn't cover becomes a
// gap. A word that counts as the one that's there changes nothing, so that keeps its history.
pub fn Chain.place(edit self, at: Size, word: Word) {
  require at < @pieces.size
  claim @number == old @number
  claim succeeds == (old self).room(at).starts_with(word.digits())
  claim if fails { @pieces == old @pieces }

  // The word that's already there keeps its history. Any other starts with none.
  claim if (old self).has_same_word(at, word) { succeeds and self == old self }
  claim if succeeds and not (old self).has_same_word(at, word) {
    @link(at) == Link { word, history: [] } and @pieces == (old self).pieces_with(at, word)
  }

  // It begins where the piece did, and every other link stays on its own digits.
  claim if succeeds {
    @layout() == (old self).layout().with_item_at((old self).start_of(at), @link(at))
  }

  // Every other link is still there, in its order and with its history.
  claim if succeeds {
    links_of(@pieces[..at]) == links_of((old @pieces)[..at])
      and links_of(@pieces[at + 1..]) == links_of((old @pieces)[at + 1..])
  }

  room = @room(at)
  if not room.starts_with(word.digits()) { fail DoesNotFit {} }
  proof piece_begins_at_its_start(@pieces, at)
  if @has_same_word(at, word) { return }

  var placed: List<Piece> = [:link(Link { word })]
  if word.sounds.size < room.size { placed.push(:gap(copy room[word.sounds.size..])) }
  proof splice_changes_one_start(@pieces, at, at, @room_end(at), placed)
  @pieces = spliced(@pieces, at, @room_end(at), placed)
  prove @pieces[at + 1..] == placed[1..] + (old @pieces)[(old self).room_end(at)..]
}

// Turns a link back into a gap, which joins the gaps beside it. Returns that gap's position.
pub fn Chain.remove(edit self, at: Size) -> Size {
  require @link(at) is not none
  claim @number == old @number
  claim result < @pieces.size and @pieces[result] is :gap(_)
  claim links_of(@pieces) == links_of((old @pieces)[..at]) + links_of((old @pieces)[at + 1..])

  // Every other link stays on its own digits.
  claim @layout() == (old self).layout().with_item_at((old self).start_of(at), none)

  start = if @is_gap(at - 1) { at - 1 } else { at }
  end = @room_end(at)
  gap: List<Piece> = [:gap(digits_of(@pieces[start..end]))]
  proof splice_changes_one_start(@pieces, start, at, end, gap)
  @pieces = spliced(@pieces, start, end, gap)
  start
}

pub fn Chain.record(edit self, at: Size, answer: Answer) {
  require @link(at) is not none
  claim @number == old @number and @pieces.size == (old @pieces).size
  claim (old self).link(at) is some(before)
    and @link(at) is some(after)
    and after.word == before.word
    and after.history == before.history + [answer]
  claim every other in 0..@pieces.size { other == at or @pieces[other] == (old @pieces)[other] }

  if edit @pieces[at] is :link(link) { link.history.push(answer) }
}

// Swaps a run of pieces for others that stand for the same digits.
fn spliced(pieces: [Piece], start: Size, end: Size, others: [Piece]) -> List<Piece> {
  require start <= end <= pieces.size
  proved require spelled(others) == spelled(pieces[start..end])
  claim result == pieces[..start] + others + pieces[end..]
  claim spelled(result) == spelled(pieces)

  prove pieces == pieces[..start] + pieces[start..end] + pieces[end..]
  pieces[..start] + others + pieces[end..]
}

spec fn spelled(pieces: [Piece]) -> [Digit] { pieces.flat_map(piece => piece.digits()) }

spec fn links_of(pieces: [Piece]) -> [Piece] { pieces.filter(piece => piece is :link(_)) }

spec fn layout_of(pieces: [Piece]) -> [Link?] { pieces.flat_map(piece => piece_layout(piece)) }

spec fn piece_layout(piece: Piece) -> [Link?] {
  claim result.size == piece.digits().size and result[0] == link_in(piece)
  claim every offset in 1..result.size { result[offset] is none }

  range_list(0, piece.digits().size).map(offset => if offset == 0 { link_in(piece) } else { none })
}

spec fn link_in(piece: Piece) -> Link? {
  if piece is :link(link) { link } else { none }
}

// The digits that someone gets by saying the chain's words aloud.
spec fn decoded(pieces: [Piece]) -> [Digit] {
  pieces.flat_map(piece => match piece {
    :link(link) => link.word.sounds.map(sound => sound.digit)
    :gap(_) => []
  })
}

pub proof fn a_complete_chain_decodes_to_its_number(chain: Chain) {
  require chain.is_complete()
  claim decoded(chain.pieces) == chain.number
}
