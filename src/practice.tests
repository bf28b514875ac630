import ./samples { chain_of, meter, motor, notch, tulip }

// Each link's answers are written as in "xo", which is a miss and then a right answer.
fn practiced(histories: [Str], question: Question = :word) -> Chain {
  var pi = chain_of("31415926", [meter, tulip, notch])
  for at, history in histories {
    for mark in history.chars { pi.record(at, Answer { question, is_right: mark == 'o' }) }
  }

  pi
}

test "there's no weakest link until one is missed" {
  expect weakest(practiced([])) is none and weakest(practiced(["oo", "o", ""])) is none
  expect weakest(practiced(["o", "x", "o"], each(Question.all))) == 1
}

test "more misses and later misses make a link weaker" {
  expect weakest(practiced(["oox", "oxx", "ooo"])) == 1
  expect weakest(practiced(["xoo", "oxo", "oox"])) == 2
  expect weakest(practiced(["xxooo", "oooox", ""])) == 1
  expect weakest(practiced(["oxxxo", "oooox", ""])) == 0
}

test "the earlier link wins a tie" { expect weakest(practiced(["o", "x", "x"])) == 1 }

test "five right answers clear any number of misses" {
  expect weakest(practiced(["xxxxxxoooo"])) == 0
  expect weakest(practiced(["xxxxxxooooo"])) is none
}

test "a round needs a complete chain, and the digits wait for every word" {
  expect refusal(chain_of("3141", [meter]), each(Question.all)) == :incomplete
  expect refusal(practiced([]), :word) is none
  expect refusal(practiced(["o", "xx", "o"]), :digits) == :words_first
  expect refusal(practiced(["o", "xo", "ox"]), :digits) is none
}

test "after a replacement, only the new word has to be recalled" {
  var pi = practiced(["xo", "o", "xo"])
  pi.place(0, motor)
  expect refusal(pi, :digits) == :words_first and weakest(pi) == 2
  pi.record(0, Answer { question: :word, is_right: true })
  expect refusal(pi, :digits) is none
}
