import ./driver { Driver, escape, up }

fn titles(user: Driver) -> List<Text> { user.app.notebook.entries.map(entry => entry.title()) }

test "the first screen asks for a number, which keeps its leading zeros" {
  var user = Driver.new()
  expect user.press("").contains("New number")
  expect user.press("00 7\r").contains("3 digits to cover")
  expect titles(user) == ["007"]
}

test "a number that's refused stays in the form, to be corrected" {
  var user = Driver.new()
  expect user.press("\r").contains("Type at least one digit.")
  expect user.press("12o\r").contains("\"o\" isn't a digit.")
  expect not user.press("\x7f").contains("isn't a digit")
  _ = user.press("0\r")
  expect titles(user) == ["120"]
}

test "a name keeps the digits off the list" {
  var user = Driver.new()
  screen = user.press("3.14159\tPi\r{escape}")
  expect screen.contains("Pi") and not screen.contains("314")
}

test "a number is deleted only after y" {
  var user = Driver.new()
  _ = user.press("1\r{escape}n2\r{escape}n3141592653589\r{escape}")
  expect user.press("{up}x").contains("Delete 2?")
  _ = user.press("{escape}y")
  expect titles(user) == ["1", "2", "314159265358…"]
  _ = user.press("xy")
  expect titles(user) == ["1", "314159265358…"]
  expect user.press("xyxyxy").contains("Each digit has a consonant sound")
}

test "a narrow list shows which number is which" {
  var user = Driver.new()
  _ = user.press("4821\tBank card one\r{escape}n7305\tBank card two\r{escape}")
  _ = user.press("n31415926\rmeter tulip notch \x12meter tulip notch {escape}")
  for columns in 40..=80 {
    user.session.resize((columns, 12))
    screen = user.press("")
    for title in ["Bank card one", "Bank card two", "31415926"] { expect screen.contains(title) }
  }
}
