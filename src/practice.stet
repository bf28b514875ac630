// What a chain's practice history says about it.
import ./chain { Answer, Chain, Question }

// A link's weakness goes by this many of its latest answers, so old misses are forgiven.
pub const recent_answers = 5

// Each recent miss adds to it, from 5 for the latest answer down to 1 for the fifth latest.
fn weakness(history: [Answer]) -> Int {
  claim result >= 0
  claim (result > 0) == has_recent_miss(history)

  var total = 0
  for age in 0..min(recent_answers, history.size) {
    if not history[history.size - 1 - age].is_right { total += recent_answers - age }
  }

  total
}

spec fn has_recent_miss(history: [Answer]) -> Bool {
  any at in max(history.size - 5, 0)..history.size { not history[at].is_right }
}

fn weakness_at(chain: Chain, at: Size) -> Int {
  if chain.link(at) is some(link) { weakness(link.history) } else { 0 }
}

// Returns the position of the weakest link, and of several the earliest, since a break there loses
// the most of the story. It's none if no link has been missed lately.
pub fn weakest(chain: Chain) -> Size? {
  claim if result is some(at) {
    chain.link(at) is some(link) and has_recent_miss(link.history)
  }

  claim if result is some(at) {
    every other in 0..chain.pieces.size { weakness_at(chain, other) <= weakness_at(chain, at) }
  }

  claim if result is some(at) {
    every earlier in 0..at { weakness_at(chain, earlier) < weakness_at(chain, at) }
  }

  claim if result is none {
    every at in 0..chain.pieces.size {
      if chain.link(at) is some(link) { not has_recent_miss(link.history) }
    }
  }

  var found: Size? = none, greatest = 0
  for at in 0..chain.pieces.size {
    invariant every other in 0..at { weakness_at(chain, other) <= greatest }
    invariant if found is some(best) {
      greatest > 0
        and greatest == weakness_at(chain, best)
        and best < at
        and every earlier in 0..best { weakness_at(chain, earlier) < greatest }
    } else {
      greatest == 0
    }

    score = weakness_at(chain, at)
    if score > greatest { (found, greatest) = (at, score) }
  }

  found
}

// Counts the links for which this question has been answered correctly at least once.
pub fn recalled_count(chain: Chain, question: Question) -> Size {
  chain.pieces.count(
    piece => piece is :link(link) and link.history.has(Answer { question, is_right: true })
  )
}

pub type Refusal = incomplete | words_first

// Returns why a round can't start, or none if it can. The digits come only after the words.
pub fn refusal(chain: Chain, question: Question) -> Refusal? {
  claim (result == :incomplete) == chain.pieces.any(piece => piece is :gap(_))
  claim (result is none) == every piece in chain.pieces {
    piece is :link(link)
      and (question is :word
        or link.history.any(answer => answer.question is :word and answer.is_right))
  }

  if not chain.is_complete() { return :incomplete }
  if question is :digits and recalled_count(chain, :word) < chain.pieces.size {
    return :words_first
  }

  none
}
