import ./driver { Driver, escape, listed, recall, unwrapped, up }

test "my words are listed in the order added, each with its sounds and digits" {
  var user = Driver.new()
  expect user.press("{escape}mxy").contains("no words of your own")
  form = unwrapped(user.press("nyoda\ty ow1 d ah0"))
  expect form.contains("Digits: 1 ") and not form.contains("Free:") and not form.contains("fit")
  screen = user.press("\rnfrodo\tf r d\rnYoda\td\rnsam\ts m{escape}")
  expect unwrapped(screen).contains("yoda d 1 frodo f-r-d 841 n new")
  expect user.press("nmr frodo\tf r d\r").contains("Not added.")
  expect user.press("{escape}{escape}").contains("Chain a Number Together")
}

test "a word is deleted only after y" {
  var user = Driver.new()
  _ = user.press("{escape}mna\tk\rna\tt\rnb\tk\r")
  expect user.press("{up}x").contains("Its sounds are t.")
  expect user.press("n{escape}y").contains("My words") and user.my_words() == ["a K", "a T", "b K"]
  _ = user.press("xy")
  expect user.my_words() == ["a K", "b K"]
  expect user.press("xyxyxy").contains("no words of your own")
}

test "a deleted word no longer counts, and stays in its chains with its history" {
  var user = Driver.new("cat K T")
  _ = user.press("{escape}mnfrodo\tf r d\r{escape}n84171\rfrodo cat {recall}frodo cat {escape}")
  expect listed(user.press("n841\r")) == ["frodo mine"]
  before = user.app.notebook.entries
  screen = user.press("{escape}mxy{escape}\r")
  expect screen.count("×") == 3 and listed(screen).is_empty()
  expect user.app.notebook.entries == before
  expect user.press(escape).contains("digits: 0 of 2 links recalled")
  expect user.press("{up}d").contains("Recall the digits")
}

test "a deleted word that the list has too is offered as the list's, in its place there" {
  var user = Driver.new()
  expect listed(user.press("314\r{escape}mnmotor\tm t r\r{escape}\r"))
    == ["motor mine", "meter", "mat"]
  expect listed(user.press("{escape}mxy{escape}\r")) == ["meter", "motor", "mat"]
}

test "a kept file is named until my words are left, and the form and the dialog are part of them" {
  var user = Driver.new()
  user.app.newly_kept.push("notebook.kept-1")
  expect not user.press("{escape}m").contains("kept-1")
  user.app.newly_kept.push("notebook.kept-2")
  for keys in ["n", "a\tk\r", "x", escape, "xy"] { expect user.press(keys).contains("kept-2") }
  expect not user.press(escape).contains("kept-2")
}

test "a small window shows all of the selected word, the dialog and the warnings" {
  var user = Driver.new()
  user.session.resize((each(40, 41, 55, 80), each(12, 13, 24)))
  expect unwrapped(user.press("1\r{escape}")).contains("m mine")
  _ = user.press("m")
  user.app.newly_kept.push("notebook.kept-1")
  user.save_problem = "Not saved: the disk is full"
  for number in 0..30 { _ = user.press("nw{number.to_radix(8, 2)}\tk\r") }

  screen = user.press("n{"q".repeat(35)}\t{"b ".repeat(15)}\r")
  expect screen.count("q") == 35 and screen.count("9") == 15 and screen.contains("esc back")
  dialog = user.press("{up}x")
  expect ["Delete w35?", "y delete", "kept-1", "Not saved"].all(text => dialog.contains(text))
}
