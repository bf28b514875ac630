// The Major system, in which each consonant sound stands for a digit.
import unicode

// It's signed because std proves that a list of these reads back, but not a list of ranged u8s.
pub type Digit = i8 where 0 <= it <= 9

// A number is a list of digits and never an integer, so it keeps its leading zeros.
pub type Digits = List<Digit> where it.size > 0

// The names are ARPAbet's. `dh` is the "th" of "feather", and `zh` is the "s" of "treasure".
pub table Sound | digit: Digit | label: Str {
  s             | 0            | "s"
  z             | 0            | "z"
  t             | 1            | "t"
  d             | 1            | "d"
  th            | 1            | "th"
  dh            | 1            | "th"
  n             | 2            | "n"
  ng            | 2            | "ng"
  m             | 3            | "m"
  r             | 4            | "r"
  l             | 5            | "l"
  jh            | 6            | "j"
  ch            | 6            | "ch"
  sh            | 6            | "sh"
  zh            | 6            | "zh"
  k             | 7            | "k"
  g             | 7            | "g"
  f             | 8            | "f"
  v             | 8            | "v"
  p             | 9            | "p"
  b             | 9            | "b"
}

pub type Sounds = List<Sound> where it.size > 0

pub data Word { spelling: Text, sounds: Sounds }

pub fn Word.digits(self) -> Digits { @sounds.map(sound => sound.digit) }

// As in "m-t-r".
pub fn Word.sounds_text(self) -> Text { @sounds.map(sound => sound.label).join("-") }

pub fn Word.key(self) -> Text { spelling_key(@spelling) }

// The form in which sounds are compared. TH and DH are shown alike, so they count as the same.
pub fn Word.sound_key(self) -> List<Sound> {
  @sounds.map(sound => if sound is :dh { Sound.th } else { sound })
}

// Their sounds count as the same, and so do their spellings.
pub fn Word.is_same_as(self, other: Word) -> Bool {
  claim if result { @digits() == other.digits() }

  @sound_key() == other.sound_key() and @key() == other.key()
}

// The form in which spellings are compared, whole or by their starts, so that a word can be typed
// as it looks, in any capitals. It's never shown.
pub fn spelling_key(text: Str) -> Text {
  // Most words are plain, and the editor needs the key of every suggestion at each key press.
  if text.bytes.all(byte => byte is 'a'..='z' | '0'..='9') { return text }

  var key = ""
  for char in normal_spelling(text).chars { key.push_char(plain_form(char)) }
  key
}

table plain_form(char: Char) -> Char {
  '\u{2018}' or '\u{2019}' or '\u{2bc}' => '\''
  '\u{2010}' or '\u{2011}'              => '-'
  'ς'                                   => 'σ'
  else                                  => char
}

// The form in which a list's spellings are kept and shown.
pub fn normal_spelling(text: Str) -> Text {
  unicode.nfc(unicode.lower(unicode.trim(without_invisible(text))))
}

// Drops what a reader can't see, such as a byte-order mark or a soft hyphen, and keeps the spaces.
pub fn without_invisible(text: Str) -> Text {
  var visible = ""
  for char in text.chars {
    is_invisible = unicode.is_default_ignorable(char) or char.is_unsafe_to_print()
    if char.is_space() or not is_invisible { visible.push_char(char) }
  }

  visible
}

pub type NumberError = no_digits | not_a_digit(Char)

// Reads a number as people write one, such as "3.14 159" or "(020) 7946-0018".
pub fn parse_number(text: Str) -> Digits {
  claim succeeds == is_number(text)
  claim if succeeds { result == digits_in(text.char_list()) }

  chars = text.char_list()
  var digits = List<Digit>()
  for at, char in chars {
    invariant digits == digits_in(chars[..at])
    invariant every earlier in chars[..at] { earlier is '0'..='9' or is_separator(earlier) }

    if char is '0'..='9' {
      digits.push(i8(Int(char) - Int('0')))
    } else if not is_separator(char) {
      fail NumberError.not_a_digit(char)
    }
  }

  if digits.is_empty() { fail NumberError.no_digits }
  digits
}

// It has a digit, and nothing but digits and separators.
pub spec fn is_number(text: Str) -> Bool {
  digits_in(text.char_list()).size > 0
    and every char in text.char_list() { char is '0'..='9' or is_separator(char) }
}

// Every digit that's written, in order.
pub spec fn digits_in(chars: [Char]) -> [Int] {
  chars.filter(char => char is '0'..='9').map(char => Int(char) - Int('0'))
}

fn is_separator(char: Char) -> Bool {
  char.is_space() or char is '.' | ',' | '-' | '+' | '/' | ':' | '(' | ')'
}

pub fn digits_text(digits: [Digit]) -> Text { digits.map(digit => "{digit}").join("") }
