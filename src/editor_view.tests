import ./driver { Driver, delete, down, end, escape, home, left, listed, recall, right, undo }
import ./chain { Answer }
import ./notebook { Entry, Notebook }
import ./samples { chain_of }

// Returns the color in which some text is first drawn.
fn color_of(edit user: Driver, text: Str) -> tui.Color? {
  runs = user.frame().runs().flat_map(row => row)
  runs.first_where(run => run.text.contains(text))?.style.color
}

test "words are typed one after another until the chain is complete" {
  var user = Driver.new()
  expect user.press("31415926\r").contains("meter covers 314. The rest can be finished in 2 words.")
  expect user.press("Motor tul\r").contains("notch covers 26, and completes the chain.")
  expect user.press("\r").contains("Complete.")
  expect user.outline() == "motor tulip notch"
}

test "the arrows choose a suggestion, and typing goes back to the first" {
  var user = Driver.new()
  expect user.press("314\r{down}{down}").contains("mat covers 31.")
  expect user.press("m").contains("meter covers 314")
  _ = user.press("{down}\r")
  expect user.outline() == "motor"
}

test "a word is green if the rest can be finished, and red if it can't" {
  var user = Driver.new()
  screen = user.press("3141\r")
  expect not screen.contains("meter") and not screen.contains("×")
  expect color_of(edit user, " mat ") == :green and color_of(edit user, "·") == :green

  expect user.press("meter").contains("then the rest can't be finished")
  expect color_of(edit user, " meter ") == :red and color_of(edit user, "×") == :red
  expect user.press("\r").contains("can't cover the digits marked ×")
  expect user.press("{left}{down}\r\r").contains("Complete.") and user.outline() == "mat rat"
  expect color_of(edit user, " mat ") != color_of(edit user, " rat ")
}

test "a word that can't be placed says why, and changes nothing" {
  var user = Driver.new()
  expect user.press("31\rmeter\r").contains("meter is 314, which runs past the end")
  expect user.press("{escape}notch ").contains("notch is 26, but the digits here are 31.")
  expect user.press("{escape}zebra\r").contains("\"zebra\" isn't in the list")
  expect user.outline() == "31"

  screen = user.press("{escape}{escape}n314\rmat ear {home}meter\r")
  expect screen.contains("runs into ear") and user.outline() == "mat ear"
}

test "it says so if the list can't cover the number at all" {
  var user = Driver.new()
  expect user.press("888\r\r").contains("This list can't cover this number.")
}

test "Delete removes a word only when nothing is typed, and Ctrl-Z puts it back" {
  var user = Driver.new()
  _ = user.press("31415926\r\r\r\r{home}{right}x{left}{delete}")
  expect user.outline() == "meter tulip notch"
  _ = user.press("{delete}{delete}")
  expect user.outline() == "meter 159 notch"
  _ = user.press(undo)
  expect user.outline() == "meter tulip notch"
}

test "Tab goes round the gaps, and drops what's typed" {
  var user = Driver.with_pi()
  on_last_gap = user.press("\r{delete}{end}{delete}")
  expect on_last_gap.contains("notch covers 26.")
  expect user.press("\t").contains("meter covers 314.")
  expect user.press("mo\t") == on_last_gap and user.outline() == "314 tulip 26"
}

test "a removed word's history is gone once the chain has been left" {
  var user = Driver.with_pi()
  reopened = user.press("\r{right}{delete}{escape}\r")
  expect user.press(undo) == reopened and user.outline() == "meter 159 notch"
  expect user.press("tulip\r").contains("Not practiced yet.")
  expect user.press(home).contains("Recalled 1 of 1 time.")
  expect user.press("{escape}d").contains("The digits come later, once you've recalled each word.")
}

test "replacing the weakest word keeps the history of the others" {
  var user = Driver.new()
  expect user.press("314159\rmeter tulip ").contains("words: 0 of 2 links recalled")
  screen = user.press("{recall}meter tulip d\t159 e")
  expect screen.contains("weakest: meter") and screen.contains("digits: 1 of 2 links recalled")
  expect screen.contains("Recalled 1 of 2 times. Latest: ✓word ✗digits")

  replaced = user.press("motor\r")
  expect replaced.contains("Not practiced yet.") and not replaced.contains("weakest")
  expect user.press(right).contains("Recalled 2 of 2 times. Latest: ✓word ✓digits")
}

test "a small screen still has room for a whole link" {
  var user = Driver.new()
  user.session.resize((60, 18))
  expect user.press("314\rmeter ").contains("m━━t━━r")
}

test "it doesn't tell you to remove a word for one that still wouldn't fit" {
  var user = Driver.new("meter M T R\nmat M T\nowl L")
  expect user.press("315\rmat owl {home}meter")
    .contains("meter is 314, but the digits here are 315.")
}

test "a space that isn't ASCII counts as nothing typed" {
  var user = Driver.new()
  expect user.press("888\r\u{a0}").contains("This list can't cover this number.")
}

test "a word that's said in two ways is explained by the way that matches" {
  var user = Driver.new("often F N\noften(2) F T N\nfoot F T\nhen N")
  expect user.press("812\rfoot hen {home}often").contains("often is 812, which runs into hen.")
  expect user.press("{escape}{escape}n81\roften").contains("often is 812, which runs past the end")
}

test "a word that was saved with a soft hyphen is listed once, and keeps its history if retyped" {
  var made = chain_of("71", [Word { spelling: "ca\u{ad}t", sounds: [:k, :t] }])
  made.record(0, Answer { question: :word, is_right: true })
  var user = Driver.new("cat K T", Notebook { entries: [Entry { name: "", chain: made }] })
  screen = user.press("\r")
  expect screen.count("k-t") == 1 and screen.contains("in the chain now")
  expect user.press("cat\r").contains("Recalled 1 of 1 time.") and user.app.entry().chain == made
  expect user.press("{escape}d").contains("Recall the digits")
}

test "a word with TH for the list's DH is listed once, and keeps its history if retyped" {
  var made = chain_of("814", [Word { spelling: "feather", sounds: [:f, :th, :r] }])
  made.record(0, Answer { question: :word, is_right: true })
  var user = Driver.new("feather F DH R", Notebook { entries: [Entry { name: "", chain: made }] })
  expect user.press("\r").count("f-th-r") == 1
  expect user.press("feather{down}\r").contains("Recalled 1 of 1 time.")
  expect user.app.entry().chain == made
}

test "a word that's both mine and listed is offered once, as mine, even at a dead end" {
  feather = Word { spelling: "feather", sounds: [:f, :th, :r] }
  var user =
    Driver.new("father F DH R\nfeather F DH R", Notebook { my_words: Frozen.of([feather]) })
  user.session.resize((each(40, 80), 24))
  expect listed(user.press("814\r")) == ["feather mine", "father"]
  expect listed(user.press("\r")) == ["feather mine", "father"]
  expect listed(user.press("{escape}n8147\rfeather")) == ["feather mine"]
}
