// The editor, the rounds and the dialogs, in windows that are too small for all that they show.
import ./driver { Driver, down, escape, home, left, recall, right, unwrapped }

fn typing_tulip(size: (Int, Int)) -> Text {
  var user = Driver.built_in()
  user.session.resize(size)
  user.press("31415926\rmeter tu").lines().map(line => line.trim_end()).join("\n")
}

test "twelve rows show the link, the message, what's typed and the chosen word" {
  screen = typing_tulip((each(40, 80), 12))
  expect ["╭╌ tulip ╌╮", "╎ 1  5  9 ╎", "╰╌t╌╌l╌╌p╌╯"].all(row => screen.contains(row))
  expect unwrapped(screen).contains("tulip covers 159. The rest can be finished in 1 word.")
  expect screen.contains("Word: tu\n  tulip ")
}

test "a window with just enough room shows everything" {
  expect typing_tulip((40, 18)) == """
     31415926             5 digits to cover
     ╭─ meter ─╮ ╭╌ tulip ╌╮
     │ 3  1  4 │═╎ 1  5  9 ╎═2 6
     ╰─m──t──r─╯ ╰╌t╌╌l╌╌p╌╯ · ·
     tulip covers 159. The rest can be
     finished in 1 word.

     ──────────────────────────────────────
     Word: tu
      tulip              t-l-p          …



     ──────────────────────────────────────
     0 s,z  1 t,d,th  2 n,ng  3 m  4 r  5 l
     6 j,ch,sh,zh  7 k,g  8 f,v  9 p,b
     ↵ place  ←→ move  del remove  esc back
     ctrl-n new  ctrl-z undo  ctrl-r recall
    """
}

// After the keys, `link` has a part of each row of the link at the cursor, `texts` may be wrapped,
// and `other` is the sounds of a choice that isn't the chosen one.
data Scene { keys: Text, link: [Str; 3], texts: List<Str>, chosen: Str? = none, other: Str? = none }

const stuck = "This list can't cover the digits marked ×. Replace or remove a word beside them."

fn scenes() -> List<Scene> {
  long_chain = "{"314".repeat(12)}8\r{"meter ".repeat(12)}{left}"
  long_word = "x".repeat(20)
  [
    Scene {
      keys: "314\rm{down}{down}",
      link: [" mat ", "╎ 3  1 ╎", "m╌╌t"],
      texts: ["mat covers 31. The rest can be finished in 1 word.", "Word: m"],
      chosen: "mat",
      other: "m-t-r",
    },
    Scene {
      keys: "{long_chain}met",
      link: ["━ meter ━", "┃ 3  1  4 ┃", "m━━t━━r"],
      texts: [stuck, "Replace with: met"],
      chosen: "meter",
    },
    Scene {
      keys: "{long_chain}{recall}",
      link: ["━ meter ━", "┃ 3  1  4 ┃", "m━━t━━r"],
      texts: [stuck, "Cover every digit with a word first."],
      chosen: "meter",
    },
    Scene {
      keys: "314\rmat ear {home}meter",
      link: [" mat ", "┃ 3  1 ┃", "m━━t"],
      texts: ["meter is 314, which runs into ear. Remove that word first.", "Replace with: meter"],
    },
    Scene {
      keys: "314\r{long_word}",
      link: ["▼", "3 1 4", "· · ·"],
      texts: [
        "isn't in the list, and no suggestion starts that way. Ctrl-N adds it.",
        "Word: xxxxxxxxxxxxxxxxxxxx",
      ],
    },
  ]
}

fn expect_essentials(screen: Str, scene: Scene) {
  lines = screen.lines()
  top = lines.find_where(line => line.contains(scene.link[0])) else panic("no link in {screen}")
  for row in 0..3 { expect lines[top + row].contains(scene.link[row]) }
  for text in scene.texts { expect unwrapped(screen).contains(text) }
  if scene.chosen is some(word) { expect lines.any(line => line.starts_with("  {word} ")) }
}

test "from 40 by 12 up, the essentials are shown, and the rest is given up in order" {
  set_time_limit(120s)
  scene = scenes()[each(0..5)]
  (has_kept, has_failed) = (each(false, true), each(false, true))
  var user = Driver.new()
  _ = user.press(scene.keys)
  if has_kept { user.warn_of_kept_file() }
  if has_failed { user.warn_of_failed_save() }

  user.at_each_size(screen => {
    expect_essentials(screen, scene)
    expect screen.contains("notebook.kept-1") == has_kept
    expect screen.contains("Not saved") == has_failed

    has_key = screen.contains("0 s,z") and screen.contains("p,b")
    has_hints = unwrapped(screen).contains("esc back") or screen.contains("Cover every digit")
    if scene.other is some(sounds) and screen.contains(sounds) { expect has_key }
    if has_key { expect has_hints }
  })
}

test "no more is given up than has to be" {
  expect ["0 s,z", "esc back"].all(text => typing_tulip((80, 12)).contains(text))
  expect typing_tulip((40, 12)).contains("esc back") and typing_tulip((40, 15)).contains("0 s,z")
}

test "a flood of warnings, or of typing, doesn't hide the chain" {
  var user = Driver.new()
  user.session.resize((40, 12))
  _ = user.press("314\r")
  user.app.newly_kept = List.filled_by(50, at => "notebook.kept-{at + 1}")
  user.save_problem = "Not saved: the disk is full"
  screen = user.press("{"x".repeat(500)}yz")
  expect ["▼", "3 1 4", "· · ·", "xyz", "kept-50", "Not saved"].all(text => screen.contains(text))
}

// Returns what's between the sides of the link that has this kind of border, without its spaces.
fn inside(screen: Str, side: Str) -> Text {
  [_, between, _] = screen.split_text(side).list() else panic("no whole link in {screen}")
  between.replace(" ", "")
}

test "a link that's wider than the window shows every digit or blank" {
  (word, digits) = ("antidisestablishmentarianism", "2110019563214203")
  var user = Driver.new("{word} N T D S S T B L SH M N T R N Z M")
  user.session.resize((40, 12))
  expect inside(user.press("{digits}\r{word}"), "╎") == digits
  expect inside(user.press("\r"), "┃") == digits
  expect inside(user.press("{recall}"), "┃") == digits
  screen = user.press("{word}\rd")
  expect inside(screen, "┃") == "_".repeat(16)
  expect not screen.replace("link 1 of 1", "").bytes.any(byte => byte.is_digit())
}

test "a link of up to 30 digits is whole in the middle of a chain, even with warnings" {
  count = each(1..=30)
  (word, digits) = ("x".repeat(2 * count), "7".repeat(count))
  var user = Driver.new("meter M T R\n{word}{" K".repeat(count)}")
  user.session.resize((each(40, 80), 12))
  user.warn_of_failed_save()
  expect inside(user.press("314{digits}314\r\r"), "╎") == digits
  expect inside(user.press("\r\r{home}{right}"), "┃") == digits
  expect inside(user.press("{recall}meter "), "┃") == digits
  expect inside(user.press("{word} meter d314 "), "┃") == "_".repeat(count)
}

test "no dialog hides that my work isn't saved" {
  set_time_limit(120s)
  (keys, text) = each(
    ("n27\tdoor", "door"),
    ("c\tdoor", "door"),
    ("x", "Delete 314?"),
    ("mnfrodo\tf r d\rx", "Delete frodo?"),
  )

  var user = Driver.new()
  _ = user.press("314\r{escape}{keys}")
  user.warn_of_failed_save(depth: each(8, 20), reason: "no such file or folder")
  user.at_each_size(column_step: 5, screen => {
    expect screen.contains("Not saved") and screen.contains(text)
  })
}
