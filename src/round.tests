import ./samples { chain_of, invisible_chars, key, meter, notch, sauce, tulip }

fn play(edit chain: Chain, question: Question, answers: [Str]) -> List<Bool> {
  var round = Round.new(chain, question)
  for answer in answers {
    round.typed = answer
    round.submit(edit chain)
  }

  round.results
}

test "a word has to be the chain's own, though capitals don't matter" {
  var pi = chain_of("31415926", [meter, tulip, notch])
  expect play(edit pi, :word, ["motor", "Tulip", "not"]) == [false, true, false]
}

// A chain that was saved by an earlier release may have one in a word.
test "an invisible character in a word or in an answer never decides whether it's right" {
  for char in invisible_chars() {
    for at in 0..=3 {
      marked = "{"key"[..at]}{char}{"key"[at..]}"
      saved = Word { ..key, spelling: marked }
      var made = chain_of("7777", [saved, key, saved, saved])
      expect play(edit made, :word, ["key", marked, marked, "{char}", "keys"])
        == [true, true, true, false]
    }
  }
}

test "digits have to be exact, leading zeros and all" {
  var bond = chain_of("007007007", [sauce, key, sauce, key, sauce, key])
  _ = play(edit bond, :word, ["sauce", "key", "sauce", "key", "sauce", "key"])
  expect play(edit bond, :digits, ["00", "07", "0", "7", "000", "77"])
    == [true, false, false, true, false, false]
}

test "a blank answer, or letters in place of digits, isn't counted" {
  var made = chain_of("7", [key])
  expect play(edit made, :word, ["", " "]).is_empty() and made == chain_of("7", [key])
  _ = play(edit made, :word, ["key"])
  expect play(edit made, :digits, ["", "key", "7"]) == [true]
}

type Reply = right | wrong | gives_up

test "each answer goes to its own link, even where a word is repeated" (rounds: List<List<Reply>>) {
  var made = chain_of("777", [key, key, key])
  var expected: List<List<Bool>> = [[], [], []]
  for replies in rounds {
    var round = Round.new(made, :word)
    for at, reply in replies.first_items(3) {
      round.typed = if reply is :wrong { "cow" } else { "key" }
      if reply is :gives_up { round.give_up(edit made) } else { round.submit(edit made) }
      expected[at].push(reply is :right)
    }

    expect round.is_over(made) == (replies.size >= 3)
  }

  for at, results in expected {
    link = made.link(at) else panic("it's complete")
    expect link.history == results.map(result => Answer { question: :word, is_right: result })
  }
}
