import ./samples { invisible_chars, meter, motor }
import ./sounds { digits_text }

fn digits_in(contents: Str, spelling: Str) -> List<Text> {
  parse(contents).words_spelled(spelling).map(word => digits_text(word.digits()))
}

test "vowels, stress and capitals make no difference" {
  list = parse("METER  M IY1 T ER0\nmotor m t r\nmeter M T R")
  expect list.words_for([3, 1, 4]) == [meter, motor]
  expect list.size() == 2 and list.longest == 3 and list.words_for([3, 1]).is_empty()
}

test "a word can have several pronunciations" {
  expect digits_in("often AO1 F AH0 N\noften(2) AO1 F T AH0 N", "often") == ["82", "812"]
  expect digits_in("(2) T\nme(h) M", "(2)") == ["1"] and digits_in("me(h) M", "me(h)") == ["3"]
}

test "of lines that differ only in TH and DH, the first is used" {
  expect parse("with W IH1 DH\nwith(2) W IH1 TH").words_for([1])
    == [Word { spelling: "with", sounds: [:dh] }]
}

test "comments, blank lines and words that cover no digits are skipped" {
  list = parse("\u{feff};;; A list\r\n\r\n# More\r\neye AY1\r\njaw\tJ # a bone\r\n")
  expect list.size() == 1 and list.words_for([6]) == [Word { spelling: "jaw", sounds: [:jh] }]
}

test "an accent matches however it's encoded" {
  expect digits_in("CAFE\u{301} K F", "café") == ["78"]
}

test "a no-break space separates a word from its sounds, like any other" {
  expect digits_in("cat\u{a0}K T", "cat") == ["71"]
  expect parse("\u{a0} K") fails ListError.no_sounds(1)
}

test "a list is read as it looks, whatever invisible character is anywhere in it" {
  plain = ";;; x\n# y\n\nMeter(2) M T ER0\nmotor M T R"
  for char in invisible_chars() {
    for at in 0..=plain.size {
      list = parse("{plain[..at]}{char}{plain[at..]}")
      expect list.size() == 2 and list.words_for([3, 1, 4]) == [meter, motor]
    }
  }
}

test "a mistake is reported with its line" {
  expect parse("cat K T\ndog") fails ListError.no_sounds(2)
  expect parse("\n\ncat C T") fails ListError.unknown_sound(3, "C")
  expect parse("cat 71") fails ListError.unknown_sound(1, "71")
  expect parse([0xff]) fails ListError.not_utf8(1)
  expect parse("") fails ListError.no_words
  expect parse("eye AY1") fails ListError.no_words
}

test "any sounds read back as they're written" (heard: sounds.Sounds) {
  list = parse("word {heard.map(sound => sound.name).join(" ")}")
  expect list.words_spelled("word") == [Word { spelling: "word", sounds: heard }]
}

test "a damaged file is read or refused, and never causes a panic" (at: u8, byte: u8) {
  var contents = copy ";;; x\noften(2) AO1 F T # y\ncafé K F\n".bytes
  contents[Int(at) % contents.size] = byte
  list = parse(contents) catch _ { return }
  expect list.size() > 0
}

test "the built-in list has a word for every digit and every pair, so it can cover any number" {
  list = built_in()
  for first in 0..=9 {
    expect not list.words_for([i8(first)]).is_empty()
    for second in 0..=9 {
      expect not list.words_for([i8(first), i8(second)]).is_empty()
    }
  }
}

test "the built-in list goes by sound" {
  list = built_in()
  cases = [("knight", "21"), ("lamb", "53"), ("taxi", "170"), ("ocean", "62"), ("island", "521")]
  for (spelling, digits) in cases {
    expect list.words_spelled(spelling).map(word => digits_text(word.digits())) == [digits]
  }
}

fn expect_lines_read_back(contents: Str) {
  var words = List<Word>()
  each_word(contents, word => words.push(word)) catch _ { return }
  for word in words {
    expect parse(line_of(word)).words_for(word.digits()) == [word]
  }
}

test "any word from a file reads back from its line" (heading: Text, heard: sounds.Sounds) {
  expect_lines_read_back("{heading} {heard.map(sound => sound.name).join(" ")}")
}

test "a word that looks like a comment or a variant reads back from its line" {
  parts = ["", " ", "A", ";;", ";", "\u{37e}", "(2)", "(", ")", "\u{ad}", "\u{301}", "İ", "Σ"]
  for first in parts {
    for second in parts {
      for third in parts { expect_lines_read_back("{first}{second}{third} DH") }
    }
  }
}

test "a comma can begin a word or be in a comment, and nowhere else" {
  expect digits_in(",COMMA K AA1 M AH0", ",comma") == ["73"]
  expect digits_in("\u{feff} , K M", ",") == ["73"]
  expect digits_in(";;; a,b\nvitamin-d V T M N D # a,b\n#a,b", "vitamin-d") == ["81321"]
  line = each(",, K", ",comma,K M", "é,K T", "eye, AY1", "often(2),F N")
  expect parse("frodo F R D\n{line}") fails ListError.comma(2)
}

table Separator | text: Str {
  space         | " "
  tab           | "\t"
  comma         | ","
  comma_space   | ", "
  space_comma   | " ,"
}

test "with commas anywhere between its parts, a line is refused or read as it was meant" (
  first: (Separator, Sound),
  rest: List<(Separator, Sound?)>,
) {
  spelling = each("a", "é", "cat", ",comma")
  var line = "{spelling}{each("", "(2)")}{first.0.text}{first.1.name}"
  var meant = Word { spelling, sounds: [first.1] }
  for (separator, sound) in rest {
    line.add("{separator.text}{sound?.name else "AE1"}")
    if sound is some(heard) { meant.sounds.push(heard) }
  }

  var words = List<Word>()
  each_word("meter M T R\n{line}", word => words.push(word)) catch _ {
    expect line[spelling.size..].contains(",")
    return
  }

  expect words == [meter, meant]
}
