// Tries a small world of spellings in each place where two are compared: a list, the editor and a
// round. The claims share the code's idea of which are the same, so this has its own.
import ./chain { Answer, Chain }
import ./editor { Editor }
import ./round { Round }
import ./samples { chain_of, vocabulary_of }
import ./sounds { Sound, Word }
import ./status { status }
import ./vocabulary { Vocabulary }

// The marks in a group count as the same, and no others do.
const groups: List<List<Text>> = [
  ["'", "\u{2018}", "\u{2019}", "\u{2bc}"],
  ["-", "\u{2010}", "\u{2011}"],
  ["σ", "ς"],
  ["`"],
  ["\u{b4}"],
  ["\u{2bb}"],
  ["\u{2032}"],
  ["\u{2013}"],
  ["\u{2212}"],
  [""],
  ["e"],
  ["é"],
  ["ß"],
  ["ss"],
  ["i"],
  ["i\u{307}"],
  ["ı"],
]

// Two spellings that differ in one mark at most.
data Pair { first: Text, second: Text, is_same: Bool }

fn pairs() -> List<Pair> {
  var found = List<Pair>()
  for (before, after) in [("", "λ"), ("λ", "λ"), ("λ", "")] {
    for group in groups {
      for mark in group {
        for other in groups.flat_map(marks => marks) {
          found.push(Pair {
            first: "{before}{mark}{after}",
            second: "{before}{other}{after}",
            is_same: group.has(other),
          })
        }
      }
    }
  }

  found
}

fn word(spelling: Str) -> Word { Word { spelling, sounds: [:l] } }

// Capitals hide which sigma is meant.
fn in_capitals(spelling: Str) -> Text {
  spelling.replace("λ", "Λ").replace("σ", "Σ").replace("ς", "Σ").replace("i\u{307}", "İ")
}

fn typing(vocabulary: Vocabulary, chain: Chain, typed: Str) -> Editor {
  var editor = Editor.new(vocabulary, chain)
  editor.typed = typed
  editor
}

test "a list has one word for lines that count as the same, and it's the first" {
  for pair in pairs() {
    vocabulary = vocabulary_of("{pair.first} L\n{pair.second} L\n{pair.second} L L")
    var expected: List<Word> = [word(pair.first)]
    if not pair.is_same { expected.push(word(pair.second)) }
    expect vocabulary.words_for([5]) == expected
      and vocabulary.words_for([5, 5])[0].spelling == pair.second
  }
}

test "a word is offered exactly when what's typed counts as its start" {
  made = chain_of("5", [])
  for pair in pairs() {
    vocabulary = vocabulary_of("{pair.first}|end L")
    for typed in [pair.second, in_capitals(pair.second)] {
      expect typing(vocabulary, made, "{typed}|").choices(vocabulary, made).size
        == Int(pair.is_same)
      if pair.is_same {
        expect typing(vocabulary, made, typed).choices(vocabulary, made)[0].word
          == word("{pair.first}|end")
      }
    }
  }
}

test "a word is typed in full exactly when the spellings count as the same" {
  (dead_end, elsewhere) = (chain_of("57", []), chain_of("7", []))
  for pair in pairs() {
    vocabulary = vocabulary_of("{pair.first} L")
    typed = in_capitals(pair.second)
    expect typing(vocabulary, dead_end, typed).choices(vocabulary, dead_end).size
      == Int(pair.is_same)
    news = status(vocabulary, elsewhere, typing(vocabulary, elsewhere, typed), [])
    expect (news is :unknown_word(_)) == not pair.is_same
  }
}

test "a word that's typed in full comes before a longer one" {
  made = chain_of("5", [])
  for pair in pairs().filter(pair => pair.is_same) {
    vocabulary = vocabulary_of("{pair.second}x L\n{pair.first} L")
    expect typing(vocabulary, made, pair.second)
        .choices(vocabulary, made)
        .map(choice => choice.word)
      == [word(pair.first), word("{pair.second}x")]
  }
}

test "an answer is right exactly when the spellings count as the same" {
  for pair in pairs() {
    for typed in [pair.second, in_capitals(pair.second)] {
      var made = chain_of("5", [word(pair.first)]), round = Round.new(made, :word)
      round.apply(edit made, :set_typed(typed))
      round.apply(edit made, :submit)
      expect round.results == [pair.is_same]
    }
  }
}

test "a link keeps its history exactly when the chosen word counts as the one that's there" {
  for pair in pairs() {
    // An earlier release may have saved it with something invisible in it.
    for saved in [pair.first, "\u{feff}{pair.first}\u{ad}"] {
      for heard in [Sound.t, Sound.d] {
        vocabulary = vocabulary_of("{pair.second} {heard.name}")
        is_same = pair.is_same and heard is :t

        // On 17 the list's word is a dead end.
        for number in ["1", "17"] {
          var made = chain_of(number, [Word { spelling: saved, sounds: [:t] }])
          made.record(0, Answer { question: :word, is_right: true })
          before = made
          var editor = Editor.at(vocabulary, made, 0)
          editor.typed = pair.second
          choices = editor.choices(vocabulary, made)
          expect choices.any(choice => choice.outlook is not :current) == not is_same
          editor.highlighted = choices.find_where(choice => choice.outlook is not :current) else 0
          editor.apply(vocabulary, edit made, :place)
          expect if is_same { made == before } else { made.link(0)?.history.size == 0 }
        }
      }
    }
  }
}
