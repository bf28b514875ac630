// Which screen is open, and how the user gets from one to another. There are no ports here.
import unicode
import ./chain { Chain, Link, Question }
import ./editor { Editor }
import ./my_words { MyWords }
import ./notebook { Entry, Notebook }
import ./practice
import ./round { Round }
import ./sounds { Digit, Digits, Word, digits_text }
import ./vocabulary { Vocabulary }
import ./word_form { WordForm }
import ./word_list { WordList }

// `is_change` is set if it's about the selected number, and not a new one.
pub data NumberForm {
  number: Text = "",
  name: Text = "",
  problem: Text = "",
  is_change: Bool = false,
}

// Returns the digits that were typed, or else notes why they're refused.
fn NumberForm.read_digits(edit self) -> Digits? {
  sounds.parse_number(@number) catch e {
    @problem = match e {
      :no_digits => "Type at least one digit."
      :not_a_digit(char) => "\"{char}\" isn't a digit."
    }

    none
  }
}

// A change that hasn't been made yet. It has to wait for a yes if it would drop any links.
pub data NumberChange { form: NumberForm, number: Digits, dropped: List<Link> }

// `number` is the form's digits, and `dropped` is what this chain would lose by them.
spec fn NumberChange.is_about(self, chain: Chain) -> Bool {
  @number == sounds.digits_in(@form.number.char_list())
    and @dropped == chain.links_without_place(@number)
}

pub type Screen =
  | home
  | number_form(NumberForm)
  | confirm_change(NumberChange)
  | confirm_delete
  | editor(Editor)
  | round(Round)
  | my_words
  | confirm_delete_word

// A question, an editor or a round is about the selected chain as it is now.
spec fn Screen.is_about(self, vocabulary: Vocabulary, entries: [Entry], selected: Size) -> Bool {
  match self {
    :confirm_change(asked) => selected < entries.size and asked.is_about(entries[selected].chain)
    :editor(open) => selected < entries.size and open.is_about(vocabulary, entries[selected].chain)
    :round(open) => selected < entries.size and open.is_about(entries[selected].chain)
    :home | :number_form(_) | :confirm_delete | :my_words | :confirm_delete_word => true
  }
}

// `selected` is the entry that's highlighted on the home screen, and that the editor and the rounds
// are about. `selected_word` is the one among my words. `word_form` covers the screen while it's
// open. `notice` says why a round didn't start. `newly_kept` names the files in which a changed
// notebook has been kept since this screen was opened.
pub type App {
  pub readonly vocabulary: Frozen<Vocabulary>,
  pub readonly notebook: Notebook,
  pub readonly selected: Size = 0,
  pub selected_word: Size = 0,
  pub readonly screen: Screen = :home,
  pub word_form: WordForm? = none,
  pub notice: Text = "",
  pub newly_kept: List<Text> = [],
}
  // The words of mine that count are those in the notebook as it is now.
  claim @vocabulary.mine.in_order == @notebook.my_words.value
  claim @screen.is_about(@vocabulary.value, @notebook.entries, @selected)
  // Only deleting loses a number, and only the selected one can change.
  claim every method except [delete_selected] {
    @notebook.entries.size >= (old @notebook).entries.size
      and every at, was in (old @notebook).entries {
        at == old @selected or @notebook.entries[at] == was
      }
  }
  // Nothing else changes a number's name or its digits.
  claim every method except [delete_selected, change_number, confirm_change, make_change] {
    every at, was in (old @notebook).entries {
      now = @notebook.entries[at]
      now.name == was.name and now.chain.number == was.chain.number
    }
  }
  // Outside the editor and the rounds, only answering a question can lose a word or its history.
  claim every method except [delete_selected, confirm_change, make_change] {
    old @screen is :editor(_) | :round(_) or every at, was in (old @notebook).entries {
      @notebook.entries[at].chain.has_all_but(was.chain, [])
    }
  }
  // Nothing else changes my words.
  claim every method except [submit_word, add_word, delete_word] {
    @notebook.my_words.value == (old @notebook).my_words.value
  }
  claim every method { identical(@vocabulary.listed, (old @vocabulary).listed) }

// With no numbers yet, there's nothing to do but enter one.
pub fn App.new(take list: WordList, notebook: Notebook) -> App {
  claim result.notebook == notebook

  App {
    vocabulary: Frozen.of(Vocabulary.new(list, notebook.my_words.value)),
    notebook,
    screen: if notebook.entries.is_empty() { :number_form(NumberForm {}) } else { :home },
  }
}

pub fn App.entry(self) -> read Entry { @notebook.entries[@selected] }

pub fn App.select(edit self, at: Size) {
  require @screen is :home | :number_form(_) | :confirm_delete

  @selected = at
}

// Leaves this screen for another. A kept file is named until then. Dialogs, forms and questions are
// part of the screen that they're on, so they come and go without this.
fn App.go_to(edit self, take screen: Screen) {
  proved require screen.is_about(@vocabulary.value, @notebook.entries, @selected)
  claim @screen == screen

  @newly_kept.clear()
  @screen = screen
}

pub fn App.go_home(edit self) { @go_to(:home) }

pub fn App.close_dialog(edit self) {
  @screen = if @screen is :confirm_delete_word { :my_words } else { :home }
}

pub fn App.show_number_form(edit self, form: NumberForm) { @screen = :number_form(form) }

pub fn App.ask_to_delete(edit self) { @screen = :confirm_delete }

pub fn App.add_number(edit self) {
  // The new chain is for exactly the digits that were typed.
  claim if old @screen is :number_form(form) and sounds.is_number(form.number) {
    @screen is :editor(_)
      and @selected == (old @notebook).entries.size
      and @entry().chain.number == sounds.digits_in(form.number.char_list())
  } else {
    @notebook == old @notebook
  }

  if edit @screen is :number_form(form) {
    number = form.read_digits() else return
    @selected = @notebook.entries.size
    @notebook.entries.push(Entry { name: unicode.trim(form.name), chain: Chain.new(number) })
    @open_editor()
  }
}

pub fn App.open_change_form(edit self) {
  entry = @entry()
  @show_number_form(NumberForm {
    number: digits_text(entry.chain.number),
    name: entry.name,
    is_change: true,
  })
}

pub fn App.change_number(edit self) {
  claim @selected == old @selected and @notebook.entries.size == (old @notebook).entries.size

  // A change is made at once if it drops nothing, and otherwise I'm asked. Digits that are refused
  // change nothing, and the typing is kept.
  claim if old @screen is :number_form(form) {
    if sounds.parse_number(form.number) returns number {
      if (old self).entry().chain.links_dropped_by(number).is_empty() {
        @has_changed((old self).entry(), form)
      } else {
        @notebook == old @notebook and @screen is :confirm_change(asked) and asked.form == form
      }
    } else {
      @notebook == old @notebook
        and @screen is :number_form(shown)
        and not shown.problem.is_empty()
        and (shown.number, shown.name) == (form.number, form.name)
    }
  } else {
    @notebook == old @notebook
  }

  if edit @screen is :number_form(form) {
    number = form.read_digits() else return
    dropped = @notebook.entries[@selected].chain.links_dropped_by(number)
    change = NumberChange { form, number, dropped }
    if dropped.is_empty() { @make_change(change) } else { @screen = :confirm_change(change) }
  }
}

pub fn App.confirm_change(edit self) {
  claim @selected == old @selected and @notebook.entries.size == (old @notebook).entries.size

  // It drops exactly the words that I was asked about.
  claim if old @screen is :confirm_change(asked) {
    was = (old self).entry()
    @has_changed(was, asked.form) and @entry().chain.has_all_but(was.chain, asked.dropped)
  } else {
    @notebook == old @notebook
  }

  if @screen is :confirm_change(change) { @make_change(change) }
}

fn App.make_change(edit self, change: NumberChange) {
  proved require change.is_about(@entry().chain)
  claim @selected == old @selected and @notebook.entries.size == (old @notebook).entries.size
  claim @has_changed((old self).entry(), change.form)
  claim @entry().chain.has_all_but((old self).entry().chain, change.dropped)

  @screen = :home  // Any question is about the old chain, so it closes first.
  chain = @entry().chain.with_number(change.number)
  @notebook.entries[@selected] = Entry { name: unicode.trim(change.form.name), chain }
  @open_editor()
}

// The chain is for exactly the digits that were typed, and the editor has opened as it does from
// the home screen.
spec fn App.has_changed(self, was: Entry, form: NumberForm) -> Bool {
  @notebook.entries.get(@selected) is some(now)
    and now.chain.number == sounds.digits_in(form.number.char_list())
    and now.chain.has_words_of(was.chain)
    and now.name == unicode.trim(form.name)
    and @screen is :editor(open)
    and open.has_no_undo()
}

pub fn App.open_editor(edit self) {
  @go_to(:editor(Editor.new(@vocabulary.value, @entry().chain)))
}

pub fn App.edit_chain(edit self, action: editor.Action) {
  claim if old @screen is :editor(open) and action is not :undo {
    @entry().chain.keeps_others((old self).entry().chain, open.cursor)
  }

  claim if old @screen is :editor(open) {
    open.leads_to(@vocabulary.value, (old self).entry().chain, action, @entry().chain)
  }

  if edit @screen is :editor(open) {
    open.apply(@vocabulary.value, edit @notebook.entries[@selected].chain, action)
  }
}

// The digits that a new word has to fit, if it's to be placed.
pub fn App.free_digits(self) -> List<Digit>? {
  if @screen is :editor(open) { @entry().chain.room(open.cursor) } else { none }
}

pub fn App.submit_word(edit self, form: WordForm) {
  // The word is added as it was typed, and one that's refused changes nothing.
  claim if form.word((old self).free_digits()) returns word {
    @word_form is none
      and @notebook.my_words.value == my_words.with_word((old @notebook).my_words.value, word)
  } else {
    @notebook == old @notebook
      and @word_form is some(shown)
      and shown.refusal is not none
      and (shown.spelling, shown.sounds) == (form.spelling, form.sounds)
  }

  claim if old @screen is :editor(open) {
    @entry().chain.keeps_others((old self).entry().chain, open.cursor)
  } else {
    @notebook.entries == (old @notebook).entries
  }

  word = form.word(@free_digits()) catch refusal {
    @word_form = WordForm { ..form, refusal }
    return
  }

  @add_word(word)
  @word_form = none
}

// Makes a word mine, and in the editor places it too.
fn App.add_word(edit self, word: Word) {
  claim @notebook.my_words.value == my_words.with_word((old @notebook).my_words.value, word)

  // Only the link at the cursor can change, and undo takes that back.
  claim if old @screen is :editor(open) {
    (was, now) = ((old self).entry().chain, @entry().chain)
    now.keeps_others(was, open.cursor)
      and editor.is_placed((old @vocabulary).value.adding(word).1, open.cursor, was, now)
      and @screen is :editor(next)
      and next.can_go_back(open, was, now)
  } else {
    @notebook.entries == (old @notebook).entries
  }

  (vocabulary, kept) = @vocabulary.value.adding(word)
  @notebook.my_words = Frozen.of(vocabulary.mine.in_order)
  @vocabulary = Frozen.of(vocabulary)
  if edit @screen is :editor(open) {
    open.place_word(@vocabulary.value, edit @notebook.entries[@selected].chain, kept)
  } else {
    @selected_word = @notebook.my_words.value.find(kept) else panic("it's mine now")
  }
}

pub fn App.open_my_words(edit self) { @go_to(:my_words) }

pub fn App.ask_to_delete_word(edit self) { @screen = :confirm_delete_word }

pub fn App.delete_word(edit self) {
  claim @notebook.my_words.value == (old @notebook).my_words.value.without(old @selected_word)
  claim @notebook.entries == (old @notebook).entries

  var words = copy @notebook.my_words.value
  _ = words.remove(@selected_word)
  @vocabulary = Frozen.of(Vocabulary { listed: @vocabulary.listed, mine: MyWords.new(words) })
  @notebook.my_words = Frozen.of(words)
  @screen = :my_words
}

pub fn App.start_round(edit self, question: Question) {
  claim @notebook == old @notebook and @selected == old @selected
  claim if practice.refusal(@entry().chain, question) is none {
    @screen is :round(open) and open.question == question and open.results.is_empty()
  } else {
    @screen == old @screen
  }

  started = Round.new(@entry().chain, question) catch refusal {
    @notice = match refusal {
      :incomplete => "Cover every digit with a word first."
      :words_first => "The digits come later, once you've recalled each word."
    }

    return
  }

  @go_to(:round(started))
}

pub fn App.play_round(edit self, action: round.Action) {
  claim if old @screen is :round(asking) {
    @screen is :round(next)
      and asking.leads_to((old self).entry().chain, action, next, @entry().chain)
  }

  if edit @screen is :round(open) { open.apply(edit @notebook.entries[@selected].chain, action) }
}

pub fn App.delete_selected(edit self) {
  claim @notebook.entries == (old @notebook).entries.without(old @selected)

  _ = @notebook.entries.remove(@selected)
  if @selected > 0 { @selected -= 1 }
  @screen = :home
}
