import ./samples { chain_of, key, mat, meter, notch, outline, tulip }
import ./sounds { Sound, digits_text, parse_number }

const cake = Word { spelling: "cake", sounds: [:k, :k] }
const cook = Word { spelling: "cook", sounds: [:k, :k] }

fn changed(chain: Chain, number: Str) -> Text { outline(chain.with_number(parse_number(number))) }

test "words keep to the start or the end that's shared" {
  pi = chain_of("31415926", [meter, tulip, notch])
  expect changed(pi, "3141592653") == "meter tulip notch 53"
  expect changed(pi, "0031415926") == "00 meter tulip notch"
  expect changed(pi, "314015926") == "meter 0 tulip notch"
  expect changed(pi, "31426") == "meter notch"
}

test "the shared start is settled before the shared end" {
  expect changed(chain_of("314", [meter]), "314314") == "meter 314"
  expect changed(chain_of("7777", [cake, cook]), "77") == "cake"
}

test "a word between two changes stays if it still matches" {
  expect changed(chain_of("31415926", [meter, tulip, notch]), "01415920") == "014 tulip 20"
}

test "a word is dropped if its digits have changed or gone" {
  pi = chain_of("31415926", [meter, tulip, notch])
  expect changed(pi, "31415826") == "meter 158 notch"
  expect changed(pi, "314105926") == "meter 1059 notch"
  expect changed(pi, "3141592") == "meter tulip 2"
  expect changed(pi, "271") == "271"

  // It isn't looked for anywhere else.
  expect changed(pi, "0314159260") == "0314159260"
}

test "a word that moved is kept in place of one that would stay on its digits" {
  var sevens = chain_of("97777", [Word { spelling: "bee", sounds: [:b] }, cake, cook])
  expect changed(sevens, "777") == "7 cook"
  sevens.place(2, key)
  expect changed(sevens, "777") == "7 key 7"
}

test "a word that stays can be passed by one that moves" {
  expect changed(chain_of("267317", [notch, key, mat]), "317") == "mat key"
}

test "a word counts as dropped even if its twin moves into its place" {
  twins = chain_of("7314159314", [key, meter, tulip, meter])
  expect changed(twins, "0314") == "0 meter"
  expect twins.links_dropped_by([0, 3, 1, 4]).map(link => link.word) == [key, meter, tulip]
}

// A link, and the position of its first digit.
data Placed { start: Int, link: Link }

fn Placed.end(self) -> Int { @start + @link.word.sounds.size }

fn placed_links(chain: Chain) -> List<Placed> {
  var placed = List<Placed>(), start = 0
  for piece in chain.pieces {
    if piece is :link(link) { placed.push(Placed { start, link }) }
    start += piece.digits().size
  }

  placed
}

fn links_missing(was: Chain, now: Chain) -> List<Link> {
  placed_links(was).map(each => each.link).filter(link => not now.pieces.has(:link(link)))
}

// Works out where each word goes, one at a time, by the rule in README.md and NOTES.md.
fn model(was: Str, links: [Placed], now: Str) -> List<Placed> {
  shortest = min(was.size, now.size)
  var start = 0, end = 0
  while start < shortest and was[start] == now[start] { start += 1 }
  while start + end < shortest and was[was.size - 1 - end] == now[now.size - 1 - end] { end += 1 }

  moved = links
    .filter(each => each.start >= was.size - end)
    .map(each => Placed { ..each, start: each.start + now.size - was.size })
  stayed = links.filter(
    each => each.start < was.size - end
      and now.slice(each.start, each.end()) == digits_text(each.link.word.digits())
      and moved.all(other => other.end() <= each.start or each.end() <= other.start)
  )
  (moved + stayed).sorted_by(each => each.start)
}

// Every number of zeros and ones, up to this long. With so few digits, words often match by chance.
fn numbers_up_to(longest: Size) -> List<Text> {
  List.filled_by(2.pow(longest + 1) - 2, n => copy (n + 2).to_radix(2, 0)[1..])
}

// Every chain for a number, with words of up to three sounds. No two have the same history.
fn chains_from(chain: Chain, start: Size) -> List<Chain> {
  if start == chain.number.size { return [chain] }

  var chains = List<Chain>()
  for end in start + 1..=min(start + 3, chain.number.size) {
    sounds = chain.number[start..end].map(digit => if digit == 0 { Sound.s } else { Sound.t })
    var next = copy chain
    at = next.pieces.size - 1
    next.place(at, Word { spelling: "w", sounds })
    for _ in 0..=at { next.record(at, Answer { question: :word, is_right: true }) }
    chains.extend(chains_from(next, end))
  }

  chains
}

test "every change of a short number agrees with a plain model" {
  set_time_limit(120s)
  was = numbers_up_to(5)[each(0..62)]
  numbers = numbers_up_to(6)
  for complete in chains_from(Chain.new(parse_number(was)), 0) {
    for removed in 0..2.pow(complete.pieces.size) {
      var chain = copy complete
      for at in reverse 0..complete.pieces.size {
        if (removed >> at) % 2 == 1 { _ = chain.remove(at) }
      }

      expect chain.with_number(chain.number) == chain
      for now in numbers {
        after = chain.with_number(parse_number(now))
        expect placed_links(after) == model(was, placed_links(chain), now)
        expect chain.links_dropped_by(after.number) == links_missing(chain, after)
        expect digits_text(after.pieces.flat_map(piece => piece.digits())) == now
      }
    }
  }
}

test "a chain of 100,000 words is changed in one pass" {
  pieces = List.filled<Piece>(100_000, :link(Link { word: key }))
  sevens = Chain { number: parse_number("7".repeat(100_000)), pieces }
  after = sevens.with_number(parse_number("{"7".repeat(50_000)}0{"7".repeat(50_000)}"))
  expect after.pieces == pieces[..50_000] + [:gap([0])] + pieces[50_000..]
  expect sevens.links_dropped_by(after.number).is_empty()
  expect sevens.links_dropped_by([0]).size == 100_000
}
