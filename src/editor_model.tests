// Builds chains with generated keys, and compares the screen with a plain model after each one.
// The proofs stop before the keys, the wording and the drawing, and this goes through all three.
import random
import ./driver { Driver, delete, down, escape, home, left, new_word, right, undo }

// No listed word is a 3 or a 4 alone, so there are plenty of dead ends until one is added.
const list_text = "meter M T R\nmotor M T R\nmat M T\nrat R T\ntea T"

table Word | digits: Str | sounds: Str | is_listed: Bool {
  meter    | "314"       | "m t r"     | true
  motor    | "314"       | "m t r"     | true
  mat      | "31"        | "m t"       | true
  rat      | "41"        | "r t"       | true
  tea      | "1"         | "t"         | true
  madeira  | "314"       | "m d r"     | false
  ham      | "3"         | "m"         | false
  ear      | "4"         | "r"         | false
}

type Step = place(Word) | remove | take_back | go_left | go_right | add(Word) | forget(Word)
type Steps = List<Step> where it.size <= 20
type Story = List<Word> where 1 <= it.size <= 4

// A word, or with none a gap.
data Part { start: Int, end: Int, word: Word? }

// `words` has each word by the position of its first digit, and `cursor` is such a position too.
data Model { number: Text, words: Map<Int, Word> = Map(), cursor: Int = 0, mine: List<Word> = [] }

fn Model.usable(self) -> List<Word> {
  @mine + Word.all.filter(word => word.is_listed and not @mine.has(word))
}

fn Model.parts(self) -> List<Part> {
  var parts = List<Part>(), start = 0
  while start < @number.size {
    word = @words.get(start)
    next_word = @words.keys().filter(at => at > start).min() else @number.size
    end = if word is some(placed) { start + placed.digits.size } else { next_word }
    parts.push(Part { start, end, word })
    start = end
  }

  parts
}

fn Model.gaps(self) -> List<Part> { @parts().filter(part => part.word is none) }

fn Model.digits(self, part: Part) -> Str { @number[part.start..part.end] }

fn Model.with_word(self, word: Word) -> Model? {
  end = @cursor + word.digits.size
  is_blocked = @words.keys().any(start => @cursor < start < end)
  if is_blocked or not @number[@cursor..].starts_with(word.digits) { return none }
  var next = copy self
  next.words[@cursor] = word
  next
}

// Tries every way to cover the digits.
fn fewest(words: [Word], digits: Str) -> Int? {
  if digits.is_empty() { return 0 }
  words.filter_map(word => 1 + try fewest(words, try digits.strip_prefix(word.digits))).min()
}

fn Model.words_left(self) -> Int? {
  var total = 0
  for gap in @gaps() { total += try fewest(@usable(), @digits(gap)) }
  total
}

fn Model.expect_marks(self, screen: Str) {
  stuck = @gaps().filter(gap => fewest(@usable(), @digits(gap)) is none)
  expect screen.count("×") - screen.count("marked ×") == stuck.sum(gap => gap.end - gap.start)
}

// Types the word in full, checks its preview, and presses Enter. Returns the model afterwards.
fn place(edit user: Driver, model: Model, word: Word) -> Model {
  screen = user.press(word.name)
  if not model.usable().has(word) and model.words.get(model.cursor) != word {
    expect screen.contains("isn't in the list")
    _ = user.press("\r{escape}")
    return model
  }

  next = model.with_word(word) else {
    expect screen.contains("{word.name} is {word.digits}, ")
    _ = user.press("\r{escape}")
    return model
  }

  next.expect_marks(screen)
  if model.words.get(model.cursor) != word {
    outlook = match next.words_left() {
      none => ", but then the rest can't be finished"
      some(0) => ", and completes the chain."
      some(count) => ". The rest can be finished in {count} word"
    }

    expect screen.contains("{word.name} covers {word.digits}{outlook}")
  }

  _ = user.press("\r")
  next.at_next_gap()
}

fn Model.at_next_gap(self) -> Model {
  starts = @gaps().map(gap => gap.start)
  cursor = starts.first_where(start => start > @cursor) else starts.first() else @cursor
  Model { ..self, cursor }
}

// The same, by way of the form.
fn add(edit user: Driver, model: Model, word: Word) -> Model {
  screen = user.press("{new_word}{word.name}\t{word.sounds}")
  var next = model.with_word(word) else {
    expect screen.contains("{word.digits} doesn't fit")
    _ = user.press("\r{escape}")
    return model
  }

  next.mine.push_unique(word)
  expect screen.contains(if next.words_left() is none { "It fits, but" } else { "It fits, and" })
  _ = user.press("\r")
  next.at_next_gap()
}

// Goes to my words, deletes this one if it's there, and opens the chain again.
fn forget(edit user: Driver, model: Model, word: Word) -> Model {
  _ = user.press("{escape}m")
  if model.mine.find(word) is some(at) { _ = user.press("{home}{down.repeat(at)}xy") }
  _ = user.press("{escape}\r")
  mine = model.mine.filter(other => other != word)
  Model { ..model, mine, cursor: model.gaps().first()?.start else 0 }
}

fn expect_screen(edit user: Driver, model: Model) {
  parts = model.parts()
  expect user.outline() == parts.map(part => part.word?.name else model.digits(part)).join(" ")

  screen = user.press("")
  model.expect_marks(screen)
  expect screen.contains("This list can't cover") == (model.words_left() is none)
  expect screen.contains("Complete.") == model.gaps().is_empty()

  rows = screen.lines().filter(line => line.contains("■"))
  listed = rows.filter_map(row => Word.from_name(try row.words().first()))
  current = model.words.get(model.cursor)
  expected = Word.all.filter(
    word => current == word
      or (model.usable().has(word) and model.with_word(word)?.words_left() is not none)
  )
  expect Set.of(listed) == Set.of(expected)

  others = model.usable().filter(word => expected.has(word) and current != word)
  expect listed.filter(word => current != word)
    == others.sorted_by(word => (model.with_word(word)?.words_left() else 0, -word.digits.size))
  expect rows.map(row => row.contains(" mine ")) == listed.map(word => model.mine.has(word))
  expect user.my_words() == model.mine.map(word => "{word.name} {word.sounds.upper_ascii()}")
}

fn expect_agreement(number: Str, steps: [Step]) {
  var user = Driver.new(list_text), model = Model { number }, previous: Model? = none
  _ = user.press("{number}\r")
  for step in steps {
    before = model
    starts = model.parts().map(part => part.start)
    match step {
      :place(word) => model = place(edit user, model, word)
      :add(word) => model = add(edit user, model, word)
      :forget(word) => {
        model = forget(edit user, model, word)
        previous = none
      }
      :remove => {
        _ = user.press(delete)
        _ = model.words.swap_remove(model.cursor)
        model.cursor = model.parts().last_where(part => part.start <= model.cursor)?.start else 0
      }
      :take_back => {
        _ = user.press(undo)
        model = Model { ..previous.take() else model, mine: model.mine }
      }
      :go_left => {
        _ = user.press(left)
        model.cursor = starts.last_where(start => start < model.cursor) else model.cursor
      }
      :go_right => {
        _ = user.press(right)
        model.cursor = starts.first_where(start => start > model.cursor) else model.cursor
      }
    }

    if step is not :take_back and model.words != before.words { previous = before }
    expect_screen(edit user, model)
  }
}

test "the screen agrees with a plain model after any edits" (story: Story, steps: Steps) {
  // The story's own words come first, so that there are links to replace and remove.
  opening = story[..story.size - 1].map(word => if word.is_listed {
    Step.place(word)
  } else {
    Step.add(word)
  })

  expect_agreement(story.map(word => word.digits).join(""), opening + steps)
}

// Generated runs are short, and seldom leave several gaps or undo a dead end.
test "the screen agrees with a plain model all through a long session" {
  set_time_limit(120s)
  moves: List<Step> = [:remove, :take_back, :go_left, :go_left, :go_right]
  kinds = Word.all.filter(word => word.is_listed).map(word => Step.place(word)) + moves
  var rng = random.new(each(1, 2))
  expect_agreement("31413141314", List.filled_by(300, _ => kinds[rng.below(kinds.size)]))
}

test "it agrees all through a long session in which my words come and go" {
  set_time_limit(120s)
  var kinds = List<Step>()
  for word in Word.all {
    kinds.extend([
      :place(word),
      :add(word),
      :forget(word),
      :remove,
      :take_back,
      :go_left,
      :go_right,
    ])
  }

  var rng = random.new(each(1, 2))
  expect_agreement("31413141314", List.filled_by(400, _ => kinds[rng.below(kinds.size)]))
}
