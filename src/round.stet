// A recall round, which asks for each link of a complete chain in order.
import ./chain { Answer, Chain, Question }
import ./practice
import ./sounds { Word }

// `results` says whether each link so far was recalled.
pub type Round {
  pub readonly question: Question,
  pub readonly results: List<Bool> = [],
  pub typed: Text = "",
}

pub fn Round.new(chain: Chain, question: Question) -> Round {
  claim if succeeds { chain.is_complete() and result.results.is_empty() }

  if practice.refusal(chain, question) is some(reason) { fail reason }
  Round { question }
}

pub fn Round.is_over(self, chain: Chain) -> Bool { @results.size == chain.pieces.size }

// A round's chain is complete, and can't be edited until the round is closed.
pub fn word_at(chain: Chain, at: Size) -> read Word {
  link = chain.link(at) else panic("a round's chain has no gaps")
  link.word
}

// Returns none for a slip that isn't an answer at all, such as a second Enter.
fn is_right(question: Question, word: Word, typed: Str) -> Bool? {
  match question {
    :word => {
      spelling = sounds.normal_spelling(typed)
      if spelling.is_empty() { none } else { spelling == word.spelling }
    }
    :digits => (sounds.parse_number(typed) catch _ { return none }) == word.digits()
  }
}

// The screen spaces a link's digits out, so someone who types "3 1 4" hasn't answered at the 3.
pub fn Round.is_ended_by_space(self, chain: Chain) -> Bool {
  @question is :word
    or @typed.bytes.count(byte => byte.is_digit()) >= word_at(chain, @results.size).sounds.size
}

// Takes what's typed as the answer for the link that's being asked for.
pub fn Round.submit(edit self, edit chain: Chain) {
  require not @is_over(chain)

  verdict = is_right(@question, word_at(chain, @results.size), @typed) else return
  @record(edit chain, verdict)
}

pub fn Round.give_up(edit self, edit chain: Chain) {
  require not @is_over(chain)

  @record(edit chain, false)
}

// The answer goes into the history at once, so it counts even if the round is left early.
fn Round.record(edit self, edit chain: Chain, was_right: Bool) {
  chain.record(@results.size, Answer { question: @question, is_right: was_right })
  @results.push(was_right)
  @typed.clear()
}
