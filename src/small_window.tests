// The editor in windows that are too small for all of it.
import ./driver { Driver }
import ./list_file
import ./app { App }
import ./notebook { Notebook }

fn typing_tulip(size: (Int, Int)) -> Text {
  var user = Driver.new()
  user.app = App.new(list_file.built_in(), Notebook {})
  user.session.resize(size)
  user.press("31415926\rmeter tu").lines().map(line => line.trim_end()).join("\n")
}

test "twelve rows show the link, the message, what's typed and the chosen word" {
  screen = typing_tulip((each(40, 80), 12))
  expect ["╭╌ tulip ╌╮", "╎ 1  5  9 ╎", "╰╌t╌╌l╌╌p╌╯"].all(row => screen.contains(row))
  expect screen.words()
    .list()
    .join(" ")
    .contains("tulip covers 159. The rest can be finished in 1 word.")
  expect screen.contains("Word: tu\n  tulip ")
}

test "a window with just enough room shows everything" {
  expect typing_tulip((40, 18)) == """
     31415926             5 digits to cover
     ╭─ meter ─╮ ╭╌ tulip ╌╮
     │ 3  1  4 │═╎ 1  5  9 ╎═2 6
     ╰─m──t──r─╯ ╰╌t╌╌l╌╌p╌╯ · ·
     tulip covers 159. The rest can be
     finished in 1 word.

     ──────────────────────────────────────
     Word: tu
      tulip              t-l-p          …



     ──────────────────────────────────────
     0 s,z  1 t,d,th  2 n,ng  3 m  4 r  5 l
     6 j,ch,sh,zh  7 k,g  8 f,v  9 p,b
     enter place  ←→ move  del remove
     ctrl-z undo  ctrl-r recall  esc back
    """
}
