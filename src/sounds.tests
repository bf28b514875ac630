test "each digit has the sounds of the Major system" {
  names = ["s z", "t d th dh", "n ng", "m", "r", "l", "jh ch sh zh", "k g", "f v", "p b"]
  for digit, expected in names {
    sounds = Sound.all.filter(sound => sound.digit == digit)
    expect sounds.map(sound => sound.name).join(" ") == expected
  }
}

test "a word's digits come from its sounds, and not from its letters" {
  expect Word { spelling: "knight", sounds: [:n, :t] }.digits() == [2, 1]
}

test "two sounds count as the same exactly when they're shown alike" {
  (one, other) = (each(Sound.all), each(Sound.all))
  word = Word { spelling: "word", sounds: [:f, one] }
  expect word.is_same_as(Word { ..word, sounds: [:f, other] }) == (one.label == other.label)
}

test "a number keeps its leading zeros, and loses its punctuation" {
  expect parse_number("007") == [0, 0, 7]
  expect parse_number("0.00") == [0, 0, 0]
  expect digits_text(parse_number("+44 (020) 7946-0018")) == "4402079460018"
}

test "anything else is refused" {
  expect parse_number("") fails NumberError.no_digits
  expect parse_number(" - ") fails NumberError.no_digits
  expect parse_number("1O1") fails NumberError.not_a_digit('O')
  expect parse_number("1٣") fails NumberError.not_a_digit('٣')
}

// The claims about numbers and answers share these two helpers with the code.
test "only spaces and a number's usual punctuation are dropped" {
  for code in 32..127 {
    char = Char(u8(code))
    if char is '0'..='9' { continue }
    expect is_separator(char) == " .,-+/:()".has(u8(code))
  }
}

test normal_spelling {
  " Meter\u{a0}" => "meter"
  "CAFE\u{301}"  => "café"
  "it's"         => "it's"
  " "            => ""
}

// A list keeps a word in its normal form, and the user types it as the list's file had it.
test "a spelling has the same key as its normal form" (text: Text) {
  expect spelling_key(normal_spelling(text)) == spelling_key(text)
}

test "a key changes no character of a normal spelling but the apostrophes, hyphens and sigma" {
  chars = List.filled_by(0x20000, code => code).filter_map(code => Char.of(u32(code)))
  changed = chars.filter(char => spelling_key("a{char}a") != normal_spelling("a{char}a"))
  expect changed == ['\u{2bc}', 'ς', '\u{2010}', '\u{2011}', '\u{2018}', '\u{2019}']
}

test "any number reads back as it's written" (digits: Digits) {
  expect parse_number(digits_text(digits)) == digits
}
