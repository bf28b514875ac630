import ./samples { chain_of, key, mat, meter, motor, notch, outline, sauce, tulip }

const right = Answer { question: :word, is_right: true }
const wrong = Answer { question: :digits, is_right: false }

fn practiced_pi() -> Chain {
  var pi = chain_of("31415926", [meter, tulip, notch])
  pi.record(0, right)
  pi.record(1, wrong)
  pi.record(2, right)
  pi.record(2, wrong)
  pi
}

fn histories(chain: Chain) -> List<List<Answer>> {
  chain.pieces.filter_map(piece => if piece is :link(link) { link.history } else { none })
}

test "leading zeros need a word like any other digits" {
  expect chain_of("007", [key]) fails DoesNotFit {}
  expect not chain_of("007", [sauce]).is_complete()
  expect chain_of("007", [sauce, key]).is_complete()
}

test "a word can't run past the end of the number" {
  expect chain_of("31", [meter]) fails DoesNotFit {}
}

test "a new word starts with no history, and the others keep theirs" {
  var pi = practiced_pi()
  pi.place(0, motor)
  expect outline(pi) == "motor tulip notch"
  expect histories(pi) == [[], [wrong], [right, wrong]]
}

test "a word that's put in its own place keeps its history" {
  var pi = practiced_pi()
  pi.place(0, meter)
  expect pi == practiced_pi()
}

test "a shorter word leaves a gap, which a longer one can take back" {
  var pi = practiced_pi()
  pi.place(0, mat)
  expect outline(pi) == "mat 4 tulip notch"
  pi.place(0, motor)
  expect outline(pi) == "motor tulip notch"
  expect histories(pi) == [[], [wrong], [right, wrong]]
}

test "a longer word never pushes the next one out" {
  var short = chain_of("314", [mat, Word { spelling: "ear", sounds: [:r] }])
  expect short.place(0, meter) fails DoesNotFit {}
  expect outline(short) == "mat ear"
}

test "a removed word's digits join the gaps beside them" {
  var pi = practiced_pi()
  expect pi.remove(0) == 0 and pi.remove(2) == 2
  expect outline(pi) == "314 tulip 26" and histories(pi) == [[wrong]]
  expect pi.remove(1) == 0 and outline(pi) == "31415926"
}

test "the other words don't slide along, even where they'd fit" {
  cake = Word { spelling: "cake", sounds: [:k, :k] }
  var sevens = chain_of("7777", [cake, key, Word { spelling: "cow", sounds: [:k] }])
  sevens.place(0, key)
  expect outline(sevens) == "key 7 key cow"
  expect sevens.remove(0) == 0 and outline(sevens) == "77 key cow"
}
