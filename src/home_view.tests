import extra/tui
import ./driver { Driver, backspace, escape, recall, up }
import ./notebook { Entry, Notebook }
import ./samples { chain_of, key }

test "the first screen asks for a number, which keeps its leading zeros" {
  var user = Driver.new()
  expect user.press("").contains("New number")
  expect user.press("00 7\r").contains("3 digits to cover")
  expect user.titles() == ["007"]
}

test "a number that's refused stays in the form, to be corrected" {
  var user = Driver.new()
  expect user.press("\r").contains("Type at least one digit.")
  expect user.press("12o\r").contains("\"o\" isn't a digit.")
  expect not user.press("{backspace}").contains("isn't a digit")
  _ = user.press("0\r")
  expect user.titles() == ["120"]
}

test "a name keeps the digits off the list" {
  var user = Driver.new()
  screen = user.press("3.14159\tPi\r{escape}")
  expect screen.contains("Pi") and not screen.contains("314")
}

test "a number is deleted only after y" {
  var user = Driver.new()
  _ = user.press("1\r{escape}n2\r{escape}n3141592653589\r{escape}")
  expect user.press("{up}x").contains("Delete 2?")
  _ = user.press("{escape}y")
  expect user.titles() == ["1", "2", "314159265358…"]
  _ = user.press("xy")
  expect user.titles() == ["1", "314159265358…"]
  expect user.press("xyxyxy").contains("Each digit has a consonant sound")
}

test "a narrow list shows which number is which" {
  var user = Driver.new()
  _ = user.press("4821\tBank card one\r{escape}n7305\tBank card two\r{escape}")
  _ = user.press("n31415926\rmeter tulip notch {recall}meter tulip notch {escape}")
  for columns in 40..=80 {
    user.session.resize((columns, 12))
    screen = user.press("")
    for title in ["Bank card one", "Bank card two", "31415926"] { expect screen.contains(title) }
  }
}

// A name is made of letters that take one or two columns.
table Letter | text: Str {
  plain      | "a"
  accented   | "e\u{301}"
  wide       | "語"
}

data Row { name: List<Letter>, digits: u8, is_complete: Bool } where name.size <= 40

type Rows = List<Row> where 1 <= it.size <= 5

fn entry_of(row: Row) -> Entry {
  count = Int(row.digits) + 1
  chain = chain_of("7".repeat(count), List.filled(if row.is_complete { count } else { 0 }, key))
  Entry { name: row.name.map(letter => letter.text).join(""), chain }
}

fn expect_whole_or_marked(shown: Str, whole: Str) {
  expect shown == whole or (shown.strip_suffix("…") is some(start) and whole.starts_with(start))
}

test "from 40 by 12 up, any title can be read, and the progress is cut first" (
  rows: Rows,
  extra_columns: u8,
) {
  entries = rows.map(row => entry_of(row))
  var user = Driver.new(notebook: Notebook { entries })
  width = 40 + Int(extra_columns) % 51
  user.session.resize((width, 12))
  lines = user.press("").lines()
  for at, entry in entries {
    cells = lines[3 + at].words().list()
    (title, progress) = (cells[0], cells[2..].join(" "))
    expect_whole_or_marked(title, entry.title())
    expect cells[1] == "{entry.chain.number.size}"
    expect_whole_or_marked(progress, entry.progress())
    if title != entry.title() {
      expect tui.display_width(entry.title()) > 14 and tui.display_width(title) > 12

      // It has the room that it would at 80 columns, or the progress has none to spare.
      expect tui.display_width(title) >= 29 or tui.display_width(progress) <= "Progress".size
    }
  }
}

test "at 80 columns, a long title leaves the progress alone" {
  var user = Driver.new()
  screen = user.press("4821\t{"abcdefghij".repeat(4)}\r{escape}n314\rmeter {escape}")
  expect screen.lines()[2..5].join("\n") == """
     Number                          Digits Progress
     abcdefghijabcdefghijabcdefghi…       4 4 digits to cover
     314                                  3 words: 0 of 1 links recalled
    """
}
