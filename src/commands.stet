// The commands that run without a screen: import, built-in, add and mine.
import backoff
import io
import ./folder_lock
import ./list_file
import ./my_words { MyWords }
import ./notebook { Notebook }
import ./report { Failure, report_kept }
import ./sounds { Word }
import ./storage { NotebookFile }

// Nobody quits `chain add`, so it gives up on a save by itself, after about three seconds.
const save_attempts = 20
const retry_delay = 200ms

pub fn import_list(folder: Path, file: Path) {
  list = storage.import_list(folder, io.read(file)) catch list_file.ListError(problem) {
    fail Failure { message: "can't import {file}: {problem}" }
  }

  Console.print("Imported {list.size().with_noun("word", "words")}.")
}

pub fn use_built_in_list(folder: Path) {
  storage.forget_list(folder)
  Console.print("Using the built-in words.")
}

pub fn add_words(folder: Path, source: Path) {
  // It only adds words after those that I have, and leaves the chains alone.
  claim before storage.save_notebook(_, _, written) {
    any storage.load_notebook(_) returned loaded {
      written.entries == loaded.0.entries
        and written.my_words.value.starts_with(loaded.0.my_words.value)
    }
  }

  // A pipe can take any time to read, so the lock comes afterwards.
  var words = List<Word>()
  list_file.each_word(
    io.read(source),
    word => words.push(word),
  ) catch list_file.ListError(problem) {
    fail Failure { message: "can't add {source}: {problem}" }
  }

  folder_lock.lock_at_start(folder)
  (notebook, file) = storage.load_notebook(folder)
  var mine = MyWords.new(notebook.my_words.value)
  for word in words { _ = mine.add(word) }
  added = mine.in_order.size - notebook.my_words.value.size

  // It saves even if nothing is new, in case the run that added them failed before its last sync.
  save_with_retries(folder, file, Notebook { ..notebook, my_words: Frozen.of(mine.in_order) })
  Console.print("Added {added.with_noun("word", "words")}.")
}

fn save_with_retries(folder: Path, take file: NotebookFile, notebook: Notebook) {
  claim if succeeds {
    any storage.save_notebook(_, _, written) returned _ { written == notebook }
  }

  var retries = backoff.Backoff.new(save_attempts, retry_delay, max_delay: retry_delay)
  loop {
    var problem: LogLine? = none
    storage.save_notebook(folder, edit file, notebook) catch e {
      problem = "the words weren't saved: {e}"
    }

    report_kept(folder, file.take_newly_kept())
    message = problem else return
    if not retries.wait() { fail Failure { message } }
  }
}

pub fn print_my_words(folder: Path) {
  words = storage.load_my_words(folder)
  for word in words { Console.print(list_file.line_of(word)) }
}
