import ./chain { Answer }
import ./samples { chain_of, vocabulary_of, mat, meter, notch, outline, tulip }

fn small_vocabulary() -> Vocabulary {
  vocabulary_of("meter M T R\nmetro M T R\nmat M T\nmatter M T R\nham M\nrat R T\ntulip T L P")
}

fn listed(editor: Editor, chain: Chain) -> List<(Text, Outlook)> {
  editor.choices(small_vocabulary(), chain).map(choice => (choice.word.spelling, choice.outlook))
}

test "typing narrows the choices, and a word that's typed in full comes first" {
  pi = chain_of("314", [])
  var editor = Editor.new(small_vocabulary(), pi)
  editor.typed = "ME"
  expect listed(editor, pi) == [("meter", :suggested(0)), ("metro", :suggested(0))]
  editor.typed = "mat"
  expect listed(editor, pi) == [("mat", :dead_end), ("matter", :suggested(0))]
  editor.typed = "rat"
  expect listed(editor, pi).is_empty()
}

test "a dead end is listed only once it's typed in full, and can still be placed" {
  vocabulary = small_vocabulary()
  var made = chain_of("3141", []), editor = Editor.new(vocabulary, made)
  editor.typed = "mete"
  expect listed(editor, made).is_empty()
  editor.typed = "meter"
  editor.place(vocabulary, edit made)
  expect outline(made) == "meter 1" and editor.cursor == 1 and editor.is_stuck == [false, true]
}

test "a stray Enter keeps the word at the cursor, even one from another list" {
  vocabulary = small_vocabulary()
  var pi = chain_of("26", [notch]), editor = Editor.new(vocabulary, pi)
  expect listed(editor, pi) == [("notch", :current)]
  editor.place(vocabulary, edit pi)
  expect pi == chain_of("26", [notch])
}

test "the cursor goes on to the next gap, and then back to an earlier one" {
  vocabulary = small_vocabulary()
  var made = chain_of("3131314", [mat, mat])
  _ = made.remove(0)
  var editor = Editor.at(vocabulary, made, 2)
  editor.place(vocabulary, edit made)
  expect outline(made) == "31 mat meter" and editor.cursor == 0
}

test "undo brings back a word with its history" {
  vocabulary = small_vocabulary()
  var pi = chain_of("314159", [meter, tulip])
  pi.record(0, Answer { question: :word, is_right: true })
  before = pi
  var editor = Editor.new(vocabulary, pi)
  if each(true, false) {
    editor.remove(vocabulary, edit pi)
  } else {
    editor.typed = "metro"
    editor.place(vocabulary, edit pi)
  }

  expect pi != before
  editor.move_to(vocabulary, pi, 1)
  editor.undo(vocabulary, edit pi)
  expect pi == before and editor.cursor == 0
}
