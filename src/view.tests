// Goes from screen to screen through the whole interface, mostly with generated keys.
import ./chain { Chain, Link }
import ./driver { Driver, backspace, escape, new_word, recall, up }

table Key   | text: Str {
  enter     | "\r"
  space     | " "
  tab       | "\t"
  escape    | driver.escape
  backspace | driver.backspace
  up        | driver.up
  down      | driver.down
  right     | driver.right
  left      | driver.left
  end       | driver.end
  delete    | driver.delete
  undo      | driver.undo
  recall    | driver.recall
  words     | "w"
  digits    | "d"
  editor    | "e"
  new       | "n"
  change    | "c"
  discard   | "x"
  yes       | "y"
  mine      | "m"
  new_word  | driver.new_word
  own_word  | "ham\tm"
  number    | "314"
  mat       | "mat"
  meter     | "meter"
  motor     | "motor"
  accent    | "é"
  paste     | "\x1b[200~mat\r\x07\x1b[201~"
}

type Keys = List<Key> where it.size <= 40

// Outside the editor, Ctrl-Z suspends the program, and a suspended Session takes no more keys. A
// new one stands in for the shell's `fg`.
fn press(edit user: Driver, key: Key) {
  is_editing = user.app.screen is :editor(_) and user.app.word_form is none
  _ = user.press(key.text)
  if key is :undo and not is_editing {
    frame = user.frame()
    user.session = ui.Session.new((frame.columns, frame.rows))
  }
}

fn practiced_user() -> Driver {
  var user = Driver.new()
  _ = user.press(
    "31415926314\rmeter tulip notch motor {recall}meter tulip notch motor d\t159 26 1 e"
  )
  user
}

// Returns each link by the position of its first digit.
fn links_by_start(chain: Chain) -> Map<Int, Link> {
  var links = Map<Int, Link>(), start = 0
  for piece in chain.pieces {
    if piece is :link(link) { links[start] = link }
    start += piece.digits().size
  }

  links
}

test "no keys crash a screen of any size" (keys: Keys, columns: u8, rows: u8) {
  var user = practiced_user()
  user.session.resize((Int(columns % 100), Int(rows % 40)))
  for key in keys { press(edit user, key) }
}

fn is_saving_change(user: Driver, key: Key) -> Bool {
  (user.app.screen is :number_form(form) and form.is_change and key is :enter)
    or (user.app.screen is :confirm_change(_) and key is :yes)
}

test "one key never changes more than one link, or the number, unless it saves a change" (
  keys: Keys,
) {
  var user = practiced_user()
  for key in keys {
    before = user.app.notebook.entries[0].chain
    is_deleting = user.app.screen is :confirm_delete and key is :yes
    if is_deleting { return }

    is_changing = is_saving_change(user, key) and user.app.selected == 0
    press(edit user, key)
    if is_changing { continue }

    after = user.app.notebook.entries[0].chain
    expect after.number == before.number
    kept = links_by_start(after)
    expect links_by_start(before).count((start, link) => kept.get(start) != link) <= 1
  }
}

test "a change alters no link, no other number and no word of mine" (typing: Keys, keys: Keys) {
  var user = practiced_user()
  _ = user.press("{escape}n841\rfrodo{new_word}f r d\r{escape}{up}c")
  edits = typing.filter(key => key is :backspace | :left | :right | :delete | :number | :space)
  for key in edits + [Key.enter, Key.yes] + keys {
    (before, selected) = (copy user.app.notebook, user.app.selected)
    is_changing = is_saving_change(user, key)
    press(edit user, key)
    if not is_changing { continue }

    var expected = copy before
    expected.entries[selected] = user.app.entry()
    expect user.app.notebook == expected
    for piece in user.app.entry().chain.pieces {
      expect piece is :gap(_) or before.entries[selected].chain.pieces.has(piece)
    }
  }
}

test "a word of mine is only lost by y in its dialog" (keys: Keys, starts_in_editor: Bool) {
  var user = practiced_user()
  _ = user.press("{escape}mnfrodo\tf r d\rnmat\tm t\r")
  if starts_in_editor { _ = user.press("{escape}\r") }
  for key in keys {
    before = user.my_words()
    is_deleting = user.app.screen is :confirm_delete_word and key is :yes
    press(edit user, key)
    if is_deleting {
      expect before.count(line => not user.my_words().has(line)) == 1
    } else {
      expect user.my_words().starts_with(before)
    }
  }
}

test "a dialog can still be answered after the program has been suspended" {
  var user = practiced_user()
  _ = user.press("{escape}mnfrodo\tf r d\r")
  for key in [Key.discard, Key.undo, Key.yes] { press(edit user, key) }
  expect user.my_words().is_empty()
}

fn is_kept_file_named_after(first_keys: Str, last_keys: Str) -> Bool {
  var user = Driver.with_pi()
  _ = user.press(first_keys)
  user.warn_of_kept_file()
  user.press(last_keys).contains("kept-1")
}

test "a kept file is no longer named once another screen opens" {
  (first_keys, last_keys) = each(
    ("", "\r"),
    ("", "w"),
    ("", "m"),
    ("n7", "\r"),
    ("c5", "\r"),
    ("c{backspace}\r", "y"),
    ("\r", escape),
    ("\r", recall),
    ("w", escape),
    ("w\t\t\t", "w"),
    ("w\t\t\t", "e"),
    ("m", escape),
  )
  expect not is_kept_file_named_after(first_keys, last_keys)
}

test "a kept file is still named in a dialog or a summary, and after a dialog closes" {
  for opening in ["n", "c", "c{backspace}\r", "c{backspace}\r{escape}", "x"] {
    expect is_kept_file_named_after("", opening) and is_kept_file_named_after(opening, escape)
  }

  expect is_kept_file_named_after("x", "y") and is_kept_file_named_after("w\t\t", "\t")
}
