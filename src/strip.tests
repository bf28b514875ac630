import ./samples { meter, notch, tulip }

fn tile(word: Word, border: Border = :plain) -> Tile { :link(LinkTile.of(word, border, Style {})) }

fn drawn(tiles: [Tile], focus: Size, size: (Int, Int)) -> Text {
  var frame = Frame.new(size)
  draw(edit frame, tiles, focus)
  frame.text().lines().map(line => line.trim_end()).join("\n").trim_end()
}

test "a link is as wide as its digits or its word, and shows each sound" {
  tiles = [tile(meter), tile(notch, :selected), :gap(GapTile { digits: "535", is_stuck: true })]
  expect drawn(tiles, 0, (40, 3)) == """
    ╭─ meter ─╮ ┏ notch ┓
    │ 3  1  4 │═┃ 2  6  ┃═5 3 5
    ╰─m──t──r─╯ ┗━n━━ch━┛ × × ×
    """
}

test "a gap wraps between digits, and a link wraps whole" {
  gap = GapTile { digits: "0123456789", is_stuck: false, is_selected: true }
  expect drawn([tile(meter), :gap(gap), tile(tulip)], 1, (18, 9)) == """
    ╭─ meter ─╮ ▼
    │ 3  1  4 │═0 1 2
    ╰─m──t──r─╯ · · ·

    3 4 5 6 7 8 9
    · · · · · · ·
    ╭─ tulip ─╮
    │ 1  5  9 │
    ╰─t──l──p─╯
    """
}

test "the focus is always in view" (before: u8, after: u8, lines: u8) {
  tiles = List.filled(before, tile(meter)) + [tile(tulip)] + List.filled(after, tile(notch))
  expect drawn(tiles, Size(before), (30, 3 + lines % 20)).contains("tulip")
}

test "a frame of any size can be drawn on" (columns: u8, rows: u8) {
  tiles = [tile(meter), :gap(GapTile { digits: "0123456789", is_stuck: false })]
  _ = drawn(tiles, 1, (Int(columns), Int(rows)))
}

test "any link shows both its sides, and every digit or a mark where they're cut" (
  count: u8,
  letters: u8,
  extra_columns: u8,
) {
  // A window of 40 leaves 38 columns for the strip.
  columns = 38 + Int(extra_columns) % 64
  sounds = List.filled_by(1 + Int(count) % 64, at => Sound.all[at % Sound.all.size])
  word = Word { spelling: each("a", "語").repeat(1 + Int(letters) % 128), sounds }
  screen = drawn([tile(meter), tile(word, :selected), tile(notch)], 1, (columns, 3))
  expect ["┏", "┓", "┗", "┛"].all(corner => screen.contains(corner)) and screen.count("┃") == 2

  digits = digits_text(word.digits())
  shown = screen.split_text("┃").list()[1].replace(" ", "")
  expect shown == if digits.size + 2 <= columns { digits } else { "{digits[..columns - 3]}…" }
  expect screen.contains(" {word.spelling} ") or screen.lines()[0].contains("…")
}

test "a link that only just fits keeps its spacing and its sounds" {
  expect drawn([tile(meter), tile(notch)], 0, (11, 3)) == """
    ╭─ meter ─╮
    │ 3  1  4 │
    ╰─m──t──r─╯
    """
}

test "the digits of a link that doesn't fit close up, without their sounds" {
  word = Word { spelling: "mimeographed", sounds: [:m, :m, :g, :r, :f, :t] }
  expect [16, 10, 7].map(columns => drawn([tile(word)], 0, (columns, 3))).join("\n") == """
    ╭ mimeographed ╮
    │ 3 3 7 4 8 1  │
    ╰──────────────╯
    ╭ mimeo… ╮
    │ 337481 │
    ╰────────╯
    ╭ mi… ╮
    │3374…│
    ╰─────╯
    """
}
