// The user's numbers, each with its chain, and their own words.
import bytes { Bytes }
import ./chain { Chain, Question }
import ./practice
import ./sounds { Word, digits_text }

// An unnamed number is known by this many of its first digits.
const title_digits = 12

pub data Entry { name: Text, chain: Chain }

// `my_words` is in the order that they were added. There may be a dictionary's worth, so it's
// shared between the copies of the notebook that each key press makes.
pub data Notebook { entries: List<Entry> = [], my_words: Frozen<List<Word>> = Frozen.of([]) }

pub Notebook is Bytes { is_saved = true }

pub fn Entry.title(self) -> Text {
  if not @name.is_empty() { return @name }
  start = digits_text(@chain.number.first_items(title_digits))
  if @chain.number.size > title_digits { "{start}…" } else { start }
}

pub fn Entry.progress(self) -> Text {
  free = @chain.pieces.sum(piece => if piece is :gap(digits) { digits.size } else { 0 })
  if free > 0 { return "{free.with_noun("digit", "digits")} to cover" }

  question: Question = if practice.refusal(@chain, :digits) is none { :digits } else { :word }
  label = if question is :word { "words" } else { "digits" }
  "{label}: {practice.recalled_count(@chain, question)} of {@chain.pieces.size} links recalled"
}
