// Words and chains that several modules' tests use.
import unicode
import ./chain { Chain }
import ./list_file
import ./sounds { Word, digits_text, parse_number }
import ./vocabulary { Vocabulary }

pub const sauce = Word { spelling: "sauce", sounds: [:s, :s] }
pub const key = Word { spelling: "key", sounds: [:k] }
pub const mat = Word { spelling: "mat", sounds: [:m, :t] }
pub const meter = Word { spelling: "meter", sounds: [:m, :t, :r] }
pub const motor = Word { spelling: "motor", sounds: [:m, :t, :r] }
pub const tulip = Word { spelling: "tulip", sounds: [:t, :l, :p] }
pub const notch = Word { spelling: "notch", sounds: [:n, :ch] }
pub const frodo = Word { spelling: "frodo", sounds: [:f, :r, :d] }

// Returns a chain that begins with these words.
pub fn chain_of(number: Str, words: [Word]) -> Chain {
  var made = Chain.new(parse_number(number))
  for at, word in words { made.place(at, word) }
  made
}

pub fn vocabulary_of(lines: Str, mine: [Word] = []) -> Vocabulary {
  Vocabulary.new(list_file.parse(lines), mine)
}

// Shows a chain as in "meter 159 notch".
pub fn outline(shown: Chain) -> Text {
  parts = shown.pieces.map(piece => match piece {
    :link(link) => link.word.spelling
    :gap(digits) => digits_text(digits)
  })

  parts.join(" ")
}

// The characters that are never drawn as themselves, by Unicode's tables, apart from the spaces.
// The thousands from U+E0000 on are tags and selectors, and one of them stands for the rest.
pub fn invisible_chars() -> List<Char> {
  chars = List.filled_by(0x20000, code => code).filter_map(code => Char.of(u32(code)))
  invisible =
    chars.filter(char => unicode.is_default_ignorable(char) or unicode.category(char) is :control)

  invisible.filter(char => not char.is_space()) + ['\u{e0041}']
}
