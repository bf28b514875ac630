// Reads a word list from its file. Each line has a word and then its sounds in ARPAbet, as in
// "tomato T AH0 M EY1 T OW2". The vowels can be left out, as in "tomato T M T".
import unicode
import ./sounds { Sound, Word }
import ./word_list { WordList }

pub type ListError =
  | not_utf8(line: Int)
  | comma(line: Int)
  | no_sounds(line: Int)
  | unknown_sound(line: Int, name: Text)
  | no_words

pub ListError is Shown {
  fn text(self) -> LogLine {
    match self {
      :not_utf8(line) => "line {line} isn't UTF-8"
      :comma(line) =>
        "line {line} has a comma in its word, but a space separates a word from its sounds"
      :no_sounds(line) => "line {line} has a word but not its sounds"
      :unknown_sound(line, name) => "line {line} has an unknown sound, {name}"
      :no_words => "it has no word with a consonant sound"
    }
  }
}

// The sounds that stand for no digit: the vowels, and h, w and y.
const free_sounds: List<Text> = [
  "aa", "ae", "ah", "ao", "aw", "ax", "ay", "eh", "ey", "ih", "ix", "iy", "ow", "oy", "uh", "uw",
  "hh", "h", "w", "y",
]

const stress_marks = ascii_set("012")
const comment_start = ";;;"

const built_in_file: [u8] = embed "words.txt"

pub fn built_in() -> WordList {
  parse(built_in_file) catch e { panic("the built-in list is damaged: {e}") }
}

// Whether a word may have a comma after its first character. Earlier releases imported such words,
// and those lists still have to load.
pub type Commas = refused | allowed

pub fn parse(contents: [u8], commas: Commas = :refused) -> WordList {
  var list = WordList.new()
  each_word(contents, commas, word => list.add(word))
  list
}

// Goes through the words in the file's order. It may fail after it has handled some.
pub fn each_word(contents: [u8], commas: Commas = :refused, handle: fn(Word)) {
  var has_words = false
  for index, bytes in contents.split('\n').list() {
    line_number = index + 1
    line = sounds.without_invisible(bytes.utf8() else fail ListError.not_utf8(line_number))
    fields = fields_of(line)
    heading = fields.first() else continue
    if commas is :refused and has_late_comma(heading) { fail ListError.comma(line_number) }
    if parse_word(heading, fields[1..], line_number) is some(word) {
      handle(word)
      has_words = true
    }
  }

  if not has_words { fail ListError.no_words }
}

// Returns a line that reads back as this word, even if it looks like a comment or a variant. An
// older word with a comma gets a line too, though that's refused.
pub fn line_of(word: Word) -> Text {
  indent = if word.spelling.starts_with(comment_start) { " " } else { "" }
  variant = if without_variant(word.spelling) == word.spelling { "" } else { "(1)" }
  names = word.sounds.map(sound => sound.name.upper_ascii())
  "{indent}{word.spelling}{variant} {names.join(" ")}"
}

// Whether a line that begins with this spelling would be read as a word with all of it.
pub fn can_hold(spelling: Str) -> Bool {
  not spelling.chars.any(char => char.is_space() or char == '#')
    and not spelling.starts_with(comment_start)
    and without_variant(spelling) == spelling
    and not has_late_comma(spelling)
}

// In "cat,K AE1 T", the comma hides a sound. A dictionary's ",COMMA" begins with one on purpose.
pub fn has_late_comma(spelling: Str) -> Bool { spelling.find_last(',') is some(at) and at > 0 }

// A comment or a blank line has none.
fn fields_of(line: Str) -> List<Str> {
  if line.starts_with(comment_start) { [] } else { unicode.words(line.cut('#').0) }
}

// Returns none for a word such as "eye", which covers no digits.
fn parse_word(heading: Str, sound_names: [Str], line_number: Int) -> Word? {
  if sound_names.is_empty() { fail ListError.no_sounds(line_number) }
  heard = parse_sounds(sound_names) catch e { fail ListError.unknown_sound(line_number, e.name) }
  if heard.is_empty() { return none }
  Word { spelling: sounds.normal_spelling(without_variant(heading)), sounds: heard }
}

pub data UnknownSound { name: Text }

// Returns the sounds that stand for digits, and leaves out the free ones.
pub fn parse_sounds(fields: [Str]) -> List<Sound> {
  var heard = List<Sound>()
  for field in fields {
    name = field.trim_chars(stress_marks).lower_ascii()
    if consonant(name) is some(sound) {
      heard.push(sound)
    } else if not free_sounds.has(name) {
      fail UnknownSound { name: field }
    }
  }

  heard
}

// ARPAbet counts the "er" of "butter" as a vowel, but it has an r to the ear.
fn consonant(name: Str) -> Sound? {
  match name {
    "er" => Sound.r
    "j" => Sound.jh
    else => Sound.from_name(name)
  }
}

// A dictionary writes a word's second pronunciation as "often(2)".
fn without_variant(heading: Str) -> Str {
  (spelling, some(rest)) = heading.cut_last('(') else return heading
  is_variant = rest.strip_suffix(")") is some(number) and number.to_u64() is not none
  if is_variant and not spelling.is_empty() { spelling } else { heading }
}
