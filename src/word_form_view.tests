import ./driver { Driver, backspace, down, escape, left, listed, new_word, recall, undo, unwrapped }

test "a new word is placed, and is still mine after an undo and a restart" {
  var user = Driver.built_in()
  screen = user.press("841\rfrodo")
  expect unwrapped(screen).contains("Ctrl-N adds it.") and screen.contains("ctrl-n new")
  expect user.press("{new_word}f-r-d\r").contains("Complete.") and user.outline() == "frodo"

  first: List<Text> = ["frodo mine", "fruit", "fort", "ferret"]
  expect listed(user.press(undo)).first_items(4) == first and user.outline() == "841"
  user = Driver.built_in(user.app.notebook)
  expect listed(user.press("\r")).first_items(4) == first
}

test "a new word counts at once, in the form and in the editor" {
  var user = Driver.new("cat K T")
  expect user.press("84171841\r").count("×") == 8
  form = unwrapped(user.press("{new_word}frodo\tF R OW1 D OW0"))
  expect form.contains("Free: 84171841") and form.contains("0 s,z")
  expect form.contains("Digits: 841 It fits, and the chain can then be finished.")

  screen = user.press("\r")
  expect not screen.contains("×") and listed(screen) == ["cat"] and screen.contains("then 1 more")
  expect user.press("\r").contains("frodo covers 841, and completes the chain.")
}

test "a word that's refused stays in the form, and isn't added" {
  (spelling, heard, reason) = each(
    ("frodo", "f r x", "\"x\" is an unknown sound."),
    ("frodo", "f r m", "843 doesn't fit the free digits."),
    ("frodo", "f r d z", "8410 doesn't fit: it's too long."),
    ("eye", "AY1", "It has no consonant sound."),
    ("mr frodo", "f r d", "A spelling can't have a space or #"),
    ("cat,k", "f r d", "A spelling can't have a comma after its first character."),
    ("", "f r d", "The spelling is blank."),
  )

  var user = Driver.built_in()
  screen = unwrapped(user.press("841\r{new_word}{spelling}\t{heard}\r"))
  expect screen.contains("Not added. {reason}")
  expect screen.contains(unwrapped("Spelling: {spelling} Sounds: {heard}"))
  expect not user.press("{backspace}").contains("Not added.")
  expect user.press(escape).contains("Word:") and user.outline() == "841"
  expect user.my_words().is_empty()
}

test "giving the word that's there again adds nothing, and keeps its history" {
  var user = Driver.built_in()
  screen = user.press("814\rFeather{new_word}f th r\r")
  expect screen.contains("Complete.") and listed(user.press("feather")) == ["feather mine"]
  _ = user.press("{recall}feather e")
  again = user.press("Feather{new_word}{each("f th r", "f dh r")}\r")
  expect again.contains("Recalled 1 of 1 time.") and user.my_words() == ["feather F TH R"]
}

test "a word is placed even at a dead end, and other sounds are a second pronunciation" {
  var user = Driver.new("cat K T")
  expect user.press("84184\rfrodo{new_word}f r d").contains("but then the chain can't be finished")
  expect user.press("\r").contains("marked ×") and user.outline() == "frodo 84"
  expect user.press("frodo{new_word}f r\r").contains("Complete.")
  expect user.my_words() == ["frodo F R D", "frodo F R"]
}

test "a word that's already mine is placed as it was first given" {
  var user = Driver.new()
  _ = user.press("11\ro’th{new_word}dh\rO'TH{new_word}th\r")
  expect user.outline() == "o’th o’th" and user.my_words() == ["o’th DH"]
}

test "the free digits stop at the next word" {
  var user = Driver.new()
  screen = unwrapped(user.press("314\rmat ear {left}madeira{new_word}m d r\r"))
  expect screen.contains("Free: 31 ") and screen.contains("too long")
  expect user.outline() == "mat ear"
}

test "Esc returns to the editor as it was, with its typing, its choice and its undo" {
  var user = Driver.new()
  _ = user.press("314314\rmeter m{down}")
  before = user.frame().runs()
  _ = user.press("{new_word}m t{recall}{each("", "\tore")}{escape}")
  expect user.frame().runs() == before
  _ = user.press(undo)
  expect user.outline() == "314314"
}

test "Esc leaves the caret where it was" {
  var user = Driver.new()
  expect user.press("314\rmtor{left}{left}{left}{new_word}m{escape}o").contains("Word: motor")
}

test "from 40 by 12 up, only the key to the sounds gives way" {
  set_time_limit(120s)
  (keys, texts) = each(
    ("nudge\tn j", ["Spelling: nudge Sounds: n j Digits: 26", "can't be finished.", "esc cancel"]),
    ("a b\tn j\r", ["Spelling: a b Sounds: n j Digits: 26", "can't be finished.", "like (2)."]),
    ("a,b\tn j\r", ["Spelling: a,b Sounds: n j", "can't be finished.", "first character."]),
    ("a b\t{"m ".repeat(50)}\r", ["Digits: 333", "fit the free digits.", "like (2)."]),
    ("a\t{"語".repeat(50)}\r", ["Spelling: a Sounds:", "Not added.", "an unknown sound."]),
  )

  var user = Driver.new()
  _ = user.press("26{"8".repeat(100)}\r{new_word}{keys}")
  has_warnings = each(false, true)
  if has_warnings {
    user.warn_of_kept_file()
    user.warn_of_failed_save()
  }

  user.at_each_size(shown => {
    screen = unwrapped(shown)
    expect screen.contains("Free: 26888") and texts.all(text => screen.contains(text))
    expect ["kept-1", "Not saved"].all(text => screen.contains(text) == has_warnings)
    expect has_warnings or screen.contains("9 p,b")
  })
}
