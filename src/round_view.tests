import ./driver { Driver, escape, recall }

fn with_chain() -> Driver {
  var user = Driver.new()
  _ = user.press("31415926\rmeter tulip notch ")
  user
}

test "a word round gives a link's digits, and hides its word and all that follows" {
  var user = with_chain()
  first = user.press(recall)
  expect first.contains("3  1  4") and first.contains("link 1 of 3")
  expect not ["meter", "tulip", "1  5  9"].any(secret => first.contains(secret))

  second = user.press("meter ")
  expect second.contains("Right: meter (314)") and not second.contains("tulip")
  expect user.press("table\r").contains("It was tulip (159)")
}

test "a digit round hides the words, the digits and the title" {
  var user = with_chain()
  screen = user.press("{recall}meter tulip notch d")
  expect screen.contains("Recall the digits") and screen.contains("_  _  _")
  expect not ["meter", "314", "3  1  4"].any(secret => screen.contains(secret))
  expect user.press("314 159 26 ").contains("No link is weak.")
}

test "the summary locates the weakest link, and the editor opens there" {
  var user = with_chain()
  summary = user.press("{recall}meter tulip notch d314 195 26\r\r")
  expect summary.contains("You recalled 2 of 3.") and summary.contains("weakest: tulip")
  expect summary.contains("The weakest link is tulip (159), after meter.")
  _ = user.press("e")
  expect user.app.screen is :editor(editor) and editor.cursor == 1
}

test "the README's example ends at the weakest link" {
  var user = Driver.built_in()
  expect user.press("31415926\rmeter tulip notch\r").contains("Complete.")
  expect user.press("{recall}meter tulip notch\r").contains("You recalled 3 of 3.")
  summary = user.press("d314 195 26\r")
  expect summary.contains("You recalled 2 of 3.")
  expect summary.contains(
    "The weakest link is tulip (159), after meter. Picture it anew, or replace it."
  )
}

test "Tab shows the answer and counts as a miss, even if the round is left" {
  var user = with_chain()
  expect user.press("{recall}\t").contains("It was meter (314)")
  expect user.press("{escape}wmeter tulip notch ").contains("meter (314), at the start")
}

test "a round that can't start says why, until the next key" {
  var user = Driver.new()
  expect user.press("314159\rmeter {recall}").contains("Cover every digit")
  expect not user.press("t").contains("Cover every digit")
  expect user.press("ulip {escape}d").contains("The digits come later")
  expect user.press("wmeter \td").contains("The digits come later")
}

test "a space between a link's digits doesn't end the answer" {
  var user = with_chain()
  expect user.press("{recall}meter tulip notch d3 1 4 1 59 2\r").contains("You recalled 2 of 3.")
}

test "a word is recalled as it looks, though its list had something invisible in it" {
  // Joining two files leaves a byte-order mark, and web pages have soft hyphens.
  var user = Driver.new("\u{feff}dog D G\n\u{feff}cat K T\nme\u{ad}ter M T R\nrat\u{200b} R T")
  expect user.press("7131441\r\r\r\r").contains("Complete.")
  expect user.press("{recall}cat meter rat ").contains("You recalled 3 of 3.")
}

test "a word is offered and recalled with either apostrophe, and shown with its list's" {
  var user = Driver.new("o’clock K L K\no'clock K L K")
  screen = user.press("757\ro'c")
  expect screen.count("k-l-k") == 1 and screen.contains("o’clock covers 757")
  expect user.press("\r{recall}O'CLOCK\r").contains("Right: o’clock")
  expect user.press("woclock\r").contains("It was o’clock")
}

test "either sigma will do, but an accent counts" {
  var user = Driver.new("μαστός M S T S\ncafé K F")
  expect user.press("301078\rΜΑΣ").contains("μαστός covers 3010")
  expect user.press("\r\r{recall}ΜΑΣΤΌΣ\r").contains("Right: μαστός")
  expect user.press("cafe\r").contains("It was café")
}

test "a dotless i counts" {
  var user = Driver.new("ılık L K")
  expect user.press("57\r\r{recall}ILIK\r").contains("It was ılık")
  expect user.press("wıLıK\r").contains("Right: ılık")
}
