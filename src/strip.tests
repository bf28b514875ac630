import ./samples { meter, notch, tulip }

fn tile(word: Word, border: Border = :plain) -> Tile { :link(LinkTile.of(word, border, Style {})) }

fn drawn(tiles: [Tile], focus: Size, size: (Int, Int)) -> Text {
  var frame = Frame.new(size)
  draw(edit frame, tiles, focus)
  frame.text().lines().map(line => line.trim_end()).join("\n").trim_end()
}

test "a link is as wide as its digits or its word, and shows each sound" {
  tiles = [tile(meter), tile(notch, :selected), :gap(GapTile { digits: "535", is_stuck: true })]
  expect drawn(tiles, 0, (40, 3)) == """
    ╭─ meter ─╮ ┏ notch ┓
    │ 3  1  4 │═┃ 2  6  ┃═5 3 5
    ╰─m──t──r─╯ ┗━n━━ch━┛ × × ×
    """
}

test "a gap wraps between digits, and a link wraps whole" {
  gap = GapTile { digits: "0123456789", is_stuck: false, is_selected: true }
  expect drawn([tile(meter), :gap(gap), tile(tulip)], 1, (18, 9)) == """
    ╭─ meter ─╮ ▼
    │ 3  1  4 │═0 1 2
    ╰─m──t──r─╯ · · ·

    3 4 5 6 7 8 9
    · · · · · · ·
    ╭─ tulip ─╮
    │ 1  5  9 │
    ╰─t──l──p─╯
    """
}

test "the focus is always in view" (before: u8, after: u8, lines: u8) {
  tiles = List.filled(before, tile(meter)) + [tile(tulip)] + List.filled(after, tile(notch))
  expect drawn(tiles, Size(before), (30, 3 + lines % 20)).contains("tulip")
}

test "a frame of any size can be drawn on" (columns: u8, rows: u8) {
  tiles = [tile(meter), :gap(GapTile { digits: "0123456789", is_stuck: false })]
  _ = drawn(tiles, 1, (Int(columns), Int(rows)))
}
