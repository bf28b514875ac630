// Builds chains with generated keys, and compares the screen with a plain model after each one.
// The proofs stop before the keys, the wording and the drawing, and this goes through all three.
import random
import ./driver { Driver, delete, escape, left, right, undo }

// No word is a 3 or a 4 alone, so there are plenty of dead ends.
const list_text = "meter M T R\nmotor M T R\nmat M T\nrat R T\ntea T"

table Word | digits: Str {
  meter    | "314"
  motor    | "314"
  mat      | "31"
  rat      | "41"
  tea      | "1"
}

type Step = place(Word) | remove | take_back | go_left | go_right
type Steps = List<Step> where it.size <= 20
type Story = List<Word> where 1 <= it.size <= 4

// A word, or with none a gap.
data Part { start: Int, end: Int, word: Word? }

// `words` has each word by the position of its first digit, and `cursor` is such a position too.
data Model { number: Text, words: Map<Int, Word> = Map(), cursor: Int = 0 }

fn Model.parts(self) -> List<Part> {
  var parts = List<Part>(), start = 0
  while start < @number.size {
    word = @words.get(start)
    next_word = @words.keys().filter(at => at > start).min() else @number.size
    end = if word is some(placed) { start + placed.digits.size } else { next_word }
    parts.push(Part { start, end, word })
    start = end
  }

  parts
}

fn Model.gaps(self) -> List<Part> { @parts().filter(part => part.word is none) }

fn Model.digits(self, part: Part) -> Str { @number[part.start..part.end] }

fn Model.with_word(self, word: Word) -> Model? {
  end = @cursor + word.digits.size
  is_blocked = @words.keys().any(start => @cursor < start < end)
  if is_blocked or not @number[@cursor..].starts_with(word.digits) { return none }
  var next = copy self
  next.words[@cursor] = word
  next
}

// Tries every way to cover the digits.
fn fewest(digits: Str) -> Int? {
  if digits.is_empty() { return 0 }
  Word.all.filter_map(word => 1 + try fewest(try digits.strip_prefix(word.digits))).min()
}

fn Model.words_left(self) -> Int? {
  var total = 0
  for gap in @gaps() { total += try fewest(@digits(gap)) }
  total
}

fn Model.expect_marks(self, screen: Str) {
  stuck = @gaps().filter(gap => fewest(@digits(gap)) is none)
  expect screen.count("×") - screen.count("marked ×") == stuck.sum(gap => gap.end - gap.start)
}

// Types the word in full, checks its preview, and presses Enter. Returns the model afterwards.
fn place(edit user: Driver, model: Model, word: Word) -> Model {
  screen = user.press(word.name)
  var next = model.with_word(word) else {
    expect screen.contains("{word.name} is {word.digits}, ")
    _ = user.press("\r{escape}")
    return model
  }

  next.expect_marks(screen)
  if model.words.get(model.cursor) != word {
    outlook = match next.words_left() {
      none => ", but then the rest can't be finished"
      some(0) => ", and completes the chain."
      some(count) => ". The rest can be finished in {count} word"
    }

    expect screen.contains("{word.name} covers {word.digits}{outlook}")
  }

  _ = user.press("\r")
  starts = next.gaps().map(gap => gap.start)
  next.cursor =
    starts.first_where(start => start > model.cursor) else starts.first() else model.cursor
  next
}

fn expect_screen(edit user: Driver, model: Model) {
  parts = model.parts()
  expect user.outline() == parts.map(part => part.word?.name else model.digits(part)).join(" ")

  screen = user.press("")
  model.expect_marks(screen)
  expect screen.contains("This list can't cover") == (model.words_left() is none)
  expect screen.contains("Complete.") == model.gaps().is_empty()

  rows = screen.lines().filter(line => line.contains("■"))
  listed = rows.filter_map(row => Word.from_name(try row.words().first()))
  expected = Word.all.filter(
    word => model.words.get(model.cursor) == word or model.with_word(word)?.words_left() is not none
  )
  expect Set.of(listed) == Set.of(expected)
}

fn expect_agreement(number: Str, steps: [Step]) {
  var user = Driver.new(list_text), model = Model { number }, previous: Model? = none
  _ = user.press("{number}\r")
  for step in steps {
    before = model
    starts = model.parts().map(part => part.start)
    match step {
      :place(word) => model = place(edit user, model, word)
      :remove => {
        _ = user.press(delete)
        _ = model.words.swap_remove(model.cursor)
        model.cursor = model.parts().last_where(part => part.start <= model.cursor)?.start else 0
      }
      :take_back => {
        _ = user.press(undo)
        model = previous.take() else model
      }
      :go_left => {
        _ = user.press(left)
        model.cursor = starts.last_where(start => start < model.cursor) else model.cursor
      }
      :go_right => {
        _ = user.press(right)
        model.cursor = starts.first_where(start => start > model.cursor) else model.cursor
      }
    }

    if step is not :take_back and model.words != before.words { previous = before }
    expect_screen(edit user, model)
  }
}

test "the screen agrees with a plain model after any edits" (story: Story, steps: Steps) {
  // The story's own words come first, so that there are links to replace and remove.
  opening = story[..story.size - 1].map(word => Step.place(word))
  expect_agreement(story.map(word => word.digits).join(""), opening + steps)
}

// Generated runs are short, and seldom leave several gaps or undo a dead end.
test "the screen agrees with a plain model all through a long session" {
  set_time_limit(120s)
  moves: List<Step> = [:remove, :take_back, :go_left, :go_left, :go_right]
  kinds = Word.all.map(word => Step.place(word)) + moves
  var rng = random.new(each(1, 2))
  expect_agreement("31413141314", List.filled_by(300, _ => kinds[rng.below(kinds.size)]))
}
