// A recall round, which asks for each link of a complete chain in order.
import ./chain { Answer, Chain, Question }
import ./practice
import ./sounds { Word }

// `results` says whether each link so far was recalled.
pub type Round {
  pub readonly question: Question,
  pub readonly results: List<Bool> = [],
  pub typed: Text = "",
}

pub type Action = set_typed(Text) | submit | give_up

pub fn Round.new(chain: Chain, question: Question) -> Round {
  claim succeeds == (practice.refusal(chain, question) is none)
  claim if succeeds { chain.is_complete() and result.results.is_empty() }
  claim if succeeds { result.question == question and result.is_about(chain) }

  if practice.refusal(chain, question) is some(reason) { fail reason }
  Round { question }
}

// The chain is complete, and each result that's shown is the latest answer in that link's history.
pub spec fn Round.is_about(self, chain: Chain) -> Bool {
  chain.is_complete() and @results.size <= chain.pieces.size and every at in 0..@results.size {
    chain.pieces[at] is :link(link)
      and link.history.last() == Answer { question: @question, is_right: @results[at] }
  }
}

pub fn Round.is_over(self, chain: Chain) -> Bool { @results.size == chain.pieces.size }

// A round's chain is complete, and can't be edited until the round is closed.
pub fn word_at(chain: Chain, at: Size) -> read Word {
  claim chain.link(at)?.word == result

  link = chain.link(at) else panic("a round's chain has no gaps")
  link.word
}

// The word of the link that's being asked for, which is the first that has no result yet.
pub fn Round.asked_word(self, chain: Chain) -> read Word { word_at(chain, @results.size) }

// Returns none for a slip that isn't an answer at all, such as a second Enter.
fn is_right(question: Question, word: Word, typed: Str) -> Bool? {
  claim if question is :digits {
    (result is not none) == sounds.is_number(typed)
      and (result == true)
        == (sounds.is_number(typed)
          and sounds.digits_in(typed.char_list()) == word.sounds.map(sound => sound.digit))
  }

  claim if question is :word {
    (result is none) == sounds.spelling_key(typed).is_empty()
      and (result == true) == (result is not none and sounds.spelling_key(typed) == word.key())
  }

  match question {
    :word => {
      key = sounds.spelling_key(typed)
      if key.is_empty() { return none }
      key == word.key()
    }
    :digits => (sounds.parse_number(typed) catch _ { return none }) == word.digits()
  }
}

// The screen spaces a link's digits out, so someone who types "3 1 4" hasn't answered at the 3.
pub fn Round.is_ended_by_space(self, chain: Chain) -> Bool {
  @question is :word
    or @typed.bytes.count(byte => byte.is_digit()) >= @asked_word(chain).sounds.size
}

pub fn Round.apply(edit self, edit chain: Chain, action: Action) {
  claim if (old self).is_about(old chain) { @is_about(chain) }
  claim (old self).leads_to(old chain, action, self, chain)

  match action {
    :set_typed(typed) => @typed = typed
    :submit => @submit(edit chain)
    :give_up => @give_up(edit chain)
  }
}

// What each action does. Nothing changes the chain but one answer for the link that's being asked
// for, which is judged by what's typed.
pub spec fn Round.leads_to(self, was: Chain, action: Action, next: Round, now: Chain) -> Bool {
  match action {
    :set_typed(typed) => next == Round { ..self, typed } and now == was
    :submit => was.link(@results.size) is some(asked)
      and match is_right(@question, asked.word, @typed) {
        some(verdict) => is_answered(self, was, verdict, next, now)
        none => next == self and now == was
      }
    :give_up => is_answered(self, was, false, next, now)
  }
}

// Takes what's typed as the answer for the link that's being asked for.
fn Round.submit(edit self, edit chain: Chain) {
  require not @is_over(chain)
  claim if (old self).is_about(old chain) { @is_about(chain) }
  claim (old self).leads_to(old chain, :submit, self, chain)

  verdict = is_right(@question, @asked_word(chain), @typed) else return
  @record(edit chain, verdict)
}

fn Round.give_up(edit self, edit chain: Chain) {
  require not @is_over(chain)
  claim if (old self).is_about(old chain) { @is_about(chain) }
  claim is_answered(old self, old chain, false, self, chain)

  @record(edit chain, false)
}

// The answer goes into the history at once, so it counts even if the round is left early.
fn Round.record(edit self, edit chain: Chain, was_right: Bool) {
  claim if (old self).is_about(old chain) { @is_about(chain) }
  claim is_answered(old self, old chain, was_right, self, chain)

  chain.record(@results.size, Answer { question: @question, is_right: was_right })
  @results.push(was_right)
  @typed.clear()
}

// The link that was asked for has one more answer, no other piece has changed, and the round has
// gone on to the next link.
spec fn is_answered(
  asking: Round,
  before: Chain,
  was_right: Bool,
  next: Round,
  after: Chain,
) -> Bool {
  at = asking.results.size
  next.question == asking.question
    and next.results == asking.results + [was_right]
    and before.link(at) is some(asked)
    and after.link(at) is some(answered)
    and answered.word == asked.word
    and answered.history
      == asked.history + [Answer { question: asking.question, is_right: was_right }]
    and after.pieces.size == before.pieces.size
    and every other in 0..after.pieces.size {
      other == at or after.pieces[other] == before.pieces[other]
    }
}
