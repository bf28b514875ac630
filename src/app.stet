// Which screen is open, and how the user gets from one to another. There are no ports here.
import unicode
import ./chain { Chain, Question }
import ./editor { Editor }
import ./notebook { Entry, Notebook }
import ./round { Round }
import ./sounds
import ./word_list { WordList }

pub data NumberForm { number: Text = "", name: Text = "", problem: Text = "" }

pub type Screen = home | new_number(NumberForm) | confirm_delete | editor(Editor) | round(Round)

// `selected` is the entry that's highlighted on the home screen, and that the other screens are
// about. `notice` says why a round didn't start.
pub data App { notebook: Notebook, selected: Size = 0, screen: Screen = :home, notice: Text = "" }

// With no numbers yet, there's nothing to do but enter one.
pub fn App.new(notebook: Notebook) -> App {
  App {
    notebook,
    screen: if notebook.entries.is_empty() { :new_number(NumberForm {}) } else { :home },
  }
}

pub fn App.entry(self) -> edit Entry { @notebook.entries[@selected] }

pub fn App.add_number(edit self, list: WordList) {
  if edit @screen is :new_number(form) {
    number = sounds.parse_number(form.number) catch e {
      form.problem = match e {
        :no_digits => "Type at least one digit."
        :not_a_digit(char) => "\"{char}\" isn't a digit."
      }

      return
    }

    @selected = @notebook.entries.size
    @notebook.entries.push(Entry { name: unicode.trim(form.name), chain: Chain.new(number) })
    @open_editor(list)
  }
}

pub fn App.open_editor(edit self, list: WordList) {
  @screen = :editor(Editor.new(list, @entry().chain))
}

pub fn App.start_round(edit self, question: Question) {
  started = Round.new(@entry().chain, question) catch refusal {
    @notice = match refusal {
      :incomplete => "Cover every digit with a word first."
      :words_first => "The digits come later, once you've recalled each word."
    }

    return
  }

  @screen = :round(started)
}

pub fn App.delete_selected(edit self) {
  _ = @notebook.entries.remove(@selected)
  if @selected > 0 { @selected -= 1 }
  @screen = :home
}
