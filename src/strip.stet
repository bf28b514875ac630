// Draws a chain as a strip of colored links, which wraps like text.
//
//   ╭─ meter ─╮ ╭─ tulip ─╮
//   │ 3  1  4 │═│ 1  5  9 │═2 6 5 3 5
//   ╰─m──t──r─╯ ╰─t──l──p─╯ · · · · ·
import extra/tui { Frame, Style }
import ./sounds { Sound, Word, digits_text }

pub const line_height = 3
const columns_per_link_digit = 3
const columns_per_gap_digit = 2

// The corners go clockwise from the top left.
pub table Border | corners: [Str; 4]    | across: Str | side: Str {
  plain          | ["╭", "╮", "╯", "╰"] | "─"         | "│"
  selected       | ["┏", "┓", "┛", "┗"] | "━"         | "┃"
  proposed       | ["╭", "╮", "╯", "╰"] | "╌"         | "╎"
}

// `digits` has an ASCII character for each digit, and `sounds` is empty while they're hidden.
pub data LinkTile { caption: Text, digits: Text, sounds: List<Sound>, border: Border, style: Style }

pub fn LinkTile.of(word: Word, border: Border, style: Style) -> LinkTile {
  LinkTile {
    caption: word.spelling,
    digits: digits_text(word.digits()),
    sounds: word.sounds,
    border,
    style,
  }
}

pub fn LinkTile.mark_weakest(edit self) {
  @caption = "weakest: {@caption}"
  @style.color = :red
}

// A gap that's stuck has a different mark too, so that it shows without color.
pub data GapTile { digits: Text, is_stuck: Bool, is_selected: Bool = false }

pub type Tile = link(LinkTile) | gap(GapTile)

// Where a link is drawn, or the digits `first..end` of a gap.
data Place { tile: Size, line: Int, column: Int, first: Int = 0, end: Int = 0 }

// Neighboring links get different colors. Red and green are kept for bad and good news.
pub fn link_style(position: Size) -> Style {
  colors: [tui.Color; 4] = [:cyan, :yellow, :magenta, :numbered(12)]
  Style { color: colors[position % colors.size] }
}

// Draws as many lines as fit, around the one on which the tile at `focus` begins.
pub fn draw(edit frame: Frame, tiles: [Tile], focus: Size) {
  places = lay_out(tiles, frame.columns)
  last = places.last() else return
  focused = places.first_where(place => place.tile == focus) else panic("the focus is on a tile")
  visible = max(frame.rows / line_height, 1)
  top = max(min(focused.line - visible / 2, last.line + 1 - visible), 0)

  for place in places {
    if not (top <= place.line < top + visible) { continue }
    row = (place.line - top) * line_height
    match tiles[place.tile] {
      :link(link) => draw_link(edit frame, place.column, row, link, place.tile + 1 < tiles.size)
      :gap(gap) => draw_gap(edit frame, place, row, gap)
    }
  }
}

fn lay_out(tiles: [Tile], columns: Size) -> List<Place> {
  var places = List<Place>(), line = 0, column = 0
  for index, tile in tiles {
    match tile {
      :link(link) => {
        // Besides its inside, a link has two sides and the joint to the next one.
        width = inner_width(link, columns) + 3
        if column > 0 and column + width > columns { (line, column) = (line + 1, 0) }
        places.push(Place { tile: index, line, column })
        column += width
      }
      :gap(gap) => {
        var first = 0
        while first < gap.digits.size {
          if column > 0 and column + columns_per_gap_digit > columns {
            (line, column) = (line + 1, 0)
          }

          end = min(first + max((columns - column) / columns_per_gap_digit, 1), gap.digits.size)
          places.push(Place { tile: index, line, column, first, end })
          column += (end - first) * columns_per_gap_digit
          first = end
        }
      }
    }
  }

  places
}

// How wide a link can be between its sides.
fn inner_room(columns: Size) -> Size { max(columns - 2, 0) }

// The columns from one digit to the next. They close up if they wouldn't otherwise fit.
fn digit_step(link: LinkTile, columns: Size) -> Int {
  (inner_room(columns) / link.digits.size).clamp(1, columns_per_link_digit)
}

fn inner_width(link: LinkTile, columns: Size) -> Size {
  digits_width = (link.digits.size - 1) * digit_step(link, columns) + 1
  min(max(digits_width, tui.display_width(link.caption)) + 2, inner_room(columns))
}

fn draw_link(edit frame: Frame, left: Int, top: Int, link: LinkTile, has_next: Bool) {
  width = inner_width(link, frame.columns)
  border = link.border
  edge = border.across.repeat(width)
  joint = if has_next { "═" } else { "" }
  frame.put(left, top, "{border.corners[0]}{edge}{border.corners[1]}", link.style)
  frame.put(left, top + 1, "{border.side}{" ".repeat(width)}{border.side}{joint}", link.style)
  frame.put(left, top + 2, "{border.corners[3]}{edge}{border.corners[2]}", link.style)

  bold = Style { ..link.style, bold: true }
  caption = " {tui.truncate(link.caption, max(width - 2, 0))} "
  frame.put(left + 1 + (width - tui.display_width(caption)) / 2, top, caption, bold)

  step = digit_step(link, frame.columns)
  spaced = link.digits.char_list().map(digit => "{digit}").join(" ".repeat(step - 1))
  digits = tui.truncate(spaced, width)
  first_column = left + 1 + (width - tui.display_width(digits)) / 2
  frame.put(first_column, top + 1, digits, bold)

  // Any closer together, the sounds would run into each other.
  if step < columns_per_link_digit { return }
  for at, sound in link.sounds {
    frame.put(first_column + at * step, top + 2, sound.label, link.style)
  }
}

fn draw_gap(edit frame: Frame, place: Place, top: Int, gap: GapTile) {
  style = Style { color: if gap.is_stuck { :red } else { :green } }
  for at in place.first..place.end {
    column = place.column + (at - place.first) * columns_per_gap_digit
    frame.put(column, top + 1, gap.digits[at..at + 1], Style { bold: gap.is_selected })
    frame.put(column, top + 2, if gap.is_stuck { "×" } else { "·" }, style)
  }

  if gap.is_selected and place.first == 0 { frame.put(place.column, top, "▼", style) }
}
