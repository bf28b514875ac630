// Changing a number from the list, with the built-in words.
import bytes
import ./driver {
  Driver, clear, delete, down, escape, home, listed, new_word, recall, right, undo, unwrapped, up,
}
import ./notebook { Notebook }

fn change_to(digits: Str) -> Text { "c{clear}{digits}\r" }

fn asking(count: Str, whose: Str, names: Str) -> Text {
  "Change this number? {count} would be lost, with {whose} practice: {names} y change esc back"
}

fn restarted(user: Driver) -> Driver {
  saved = bytes.encode(user.app.notebook)
  Driver.built_in(bytes.try_decode<Notebook>(saved) else panic("it doesn't read back"))
}

// Moves along a complete chain in the editor, and checks what's said of each word's history.
fn expect_histories(edit user: Driver, lines: [Str]) {
  for at, line in lines {
    expect user.press(if at == 0 { home } else { right }).contains(line)
  }
}

const once = "Recalled 1 of 1 time."

test "the hints mention c, once there's a number to change" {
  var user = Driver.with_pi()
  user.session.resize(each((80, 24), (40, 12)))
  expect ["c change", "q quit"].all(hint => unwrapped(user.press("")).contains(hint))
  expect not user.press("xyc").lower_ascii().contains("change")
}

test "a renamed number keeps its words, its histories and its place" {
  var user = Driver.with_pi()
  form = unwrapped(user.press("n841\r{escape}{up}c"))
  expect form.contains("Change number") and form.contains("│ 31415926 │")
  expect form.contains("│ optional, and keeps")
  expect user.press("\tpi\r").contains("Complete.")
  expect_histories(edit user, [once, once, once])

  user = restarted(user)
  expect user.titles() == ["pi", "841"]
  expect user.press("d").contains("Recall the digits: pi")
  expect unwrapped(user.press("{escape}c")).contains("│ pi │")
  expect user.press("\t{clear}\r{escape}").contains("31415926")
  expect user.titles() == ["31415926", "841"]
}

test "digits that are added at the end are a gap, with nothing to undo" {
  var user = Driver.with_pi()
  screen = user.press(change_to("3.14159 26 53"))
  expect screen.contains("2 digits to cover") and user.outline() == "meter tulip notch 53"
  expect user.app.screen is :editor(editor) and editor.cursor == 3
  expect user.press(undo) == screen
  for keys in [recall, "{escape}w", "d"] { expect user.press(keys).contains("Cover every digit") }

  expect user.press("\rlamb\r").contains("words: 3 of 4 links recalled")
  expect user.press("{escape}d").contains("The digits come later")
  expect user.press("wmeter tulip notch lamb d").contains("Recall the digits")
}

test "words move along with their histories when digits are added in front" {
  var user = Driver.with_pi()
  _ = user.press("wmeter table notch {escape}{change_to("0031415926")}")
  expect user.outline() == "00 meter tulip notch"
  screen = user.press("sauce\r")
  expect screen.contains("Complete.") and screen.contains("weakest: tulip")
  twice = "Recalled 2 of 2 times."
  expect_histories(edit user, ["Not practiced yet.", twice, "Recalled 1 of 2 times.", twice])
}

test "taking out a gap's digit completes the chain" {
  var user = Driver.built_in()
  words = "meter tulip bee notch "
  _ = user.press("314159926\r{words}{recall}{words}e{right}{right}{delete}{escape}")
  expect user.outline() == "meter tulip 9 notch"
  expect user.press(change_to("31415926")).contains("Complete.")
  expect_histories(edit user, [once, once, once])

  user = restarted(user)
  expect user.press("\r").contains("Complete.") and user.outline() == "meter tulip notch"
  expect_histories(edit user, [once, once, once])
}

test "a digit that's added beside a gap joins it" {
  var user = Driver.built_in()
  _ = user.press("3141526\rmeter tail notch {home}{right}{delete}{escape}")
  expect listed(user.press(change_to("31415926"))).has("tulip")
  expect user.outline() == "meter 159 notch"
  expect user.press("tulip\r").contains("Complete.")
}

test "a word between two changed digits stays" {
  var user = Driver.built_in()
  _ = user.press("7731477\rcake meter cook {delete}{home}{delete}{escape}")
  expect user.outline() == "77 meter 77"
  _ = user.press(change_to("7131474"))
  expect user.outline() == "71 meter 74"
}

test "a word stays at the start when its digits are repeated" {
  var user = Driver.built_in()
  _ = user.press("314\rmeter {escape}c314\r")
  expect user.outline() == "meter 314"
}

test "refused digits stay in the form, and Esc changes nothing" {
  var user = Driver.with_pi()
  before = copy user.app.notebook
  screen = user.press("cx\r")
  expect screen.contains("\"x\" isn't a digit.") and screen.contains("31415926x")
  expect user.press("{clear}\r").contains("Type at least one digit.")
  expect not user.press("271\te{escape}").contains("Change number")
  expect user.app.notebook == before

  expect user.press("n") == Driver.with_pi().press("n")
  _ = user.press("5\r")
  expect user.titles() == ["31415926", "5"] and user.app.notebook.entries[0] == before.entries[0]
}

test "a form that's opened again starts afresh, however fast the keys come" {
  var user = Driver.with_pi()
  _ = user.press("c5\te{escape}{each("c3", "n314159263")}\r")
  expect user.app.entry().title() == "314159263"
}

test "a word whose digits are corrected is dropped, and the rest are kept" {
  var user = Driver.with_pi()
  expect unwrapped(user.press(change_to("31415826"))) == asking("1 word", "its", "tulip")
  screen = user.press("y")
  expect screen.contains("3 digits to cover") and user.press(undo) == screen
  expect user.outline() == "meter 158 notch"
  expect user.press("{escape}{change_to("31415926")}tulip\r").contains("Complete.")
  expect_histories(edit user, [once, "Not practiced yet.", once])
}

test "the other numbers and my words are left alone, even if a word of mine is dropped" {
  var user = Driver.with_pi()
  _ = user.press("n841\rfrodo{new_word}f r d\r{escape}n841\rfrodo\r{escape}{up}")
  before = copy user.app.notebook
  _ = user.press("c{clear}31415926\t twin {down}\ry")
  expect user.titles() == ["31415926", "twin", "841"] and user.outline() == "31415926"
  expect user.app.notebook.entries[0] == before.entries[0]
  expect user.app.notebook.entries[2] == before.entries[2]
  expect user.my_words() == ["frodo F R D"]
}

test "a change that would drop words asks first, and Esc returns to my typing" {
  var user = Driver.with_pi()
  before = copy user.app.notebook
  question = user.press("c{clear}00314159265\tpi\r")
  expect user.app.notebook == before
  expect unwrapped(question) == asking("3 words", "their", "meter, tulip, notch")
  expect user.press("\r") == question

  form = unwrapped(user.press(escape))
  expect form.contains("│ 00314159265 │") and form.contains("│ pi │")
  expect user.press(escape) == Driver.with_pi().press("") and user.app.notebook == before
}

test "Esc returns from the question to the digits, whichever field I was in" {
  var user = Driver.with_pi()
  question = user.press("c{clear}77\tpi\r")
  expect question.contains("3 words would be lost")
  form = unwrapped(user.press("{escape}5"))
  expect form.contains("│ 775 │") and form.contains("│ pi │")
  expect user.press("\r") == question
  expect user.press("y").contains("3 digits to cover") and user.titles() == ["pi"]
}

test "a word that doesn't move with its digits is asked about" {
  var user = Driver.with_pi()
  expect unwrapped(user.press(change_to("331415926"))) == asking("1 word", "its", "meter")
  _ = user.press("y")
  expect user.outline() == "3314 tulip notch"
}

test "only y and Esc answer the question, which goes by my latest typing" {
  var user = Driver.with_pi()
  question = user.press("n841\r{escape}{up}{change_to("77")}")
  expect user.press("{down}\t nxwdcmqY\r") == question
  again = user.press("{escape}{clear}31415927\r\r")
  expect unwrapped(again) == asking("1 word", "its", "notch")
  _ = user.press("y")
  expect user.outline() == "meter tulip 27" and user.titles() == ["31415927", "841"]
}

test "from 40 by 12 up, the question has the count, both keys and the names that fit" {
  set_time_limit(120s)
  count = each(30, 300)
  var user = Driver.new()
  _ = user.press("{"314".repeat(count)}\r{"\r".repeat(count)}{escape}{change_to("77")}")
  has_warnings = each(false, true)
  if has_warnings {
    user.warn_of_kept_file()
    user.warn_of_failed_save()
  }

  user.at_each_size(shown => {
    screen = unwrapped(shown)
    (question, some(warnings)) = screen.cut_text("y change esc back") else panic("no keys")
    expect question.contains("{count} words would be lost, with their practice: meter, meter")
    expect question.contains("…") == (question.count("meter") < count)
    expect has_warnings or question.count("meter") >= 30
    expect ["kept-1", "Not saved"].all(text => warnings.contains(text) == has_warnings)
  })

  _ = user.press("y")
  expect user.outline() == "77"
}
