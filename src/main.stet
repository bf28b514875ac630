// chain [import FILE | built-in | add FILE | mine]
//
// A trainer for remembering long numbers as chains of words.
import cli
import io
import ./commands
import ./folder_lock { HeldLock, LockHolder }
import ./storage
import ./trainer

// The lock is taken before the notebook is read, and nothing is saved unless it could be read.
claim before storage.save_notebook(_, _, _) { storage.load_notebook returned _ }
claim before storage.load_notebook(_) { io.lock returned _ }

claim never uses files except [
  files.read,
  folder_lock.lock,
  storage.open_folder,
  storage.save_notebook,
  storage.import_list,
  storage.forget_list,
]

// Helps you to remember a long number as a chain of words.
data Options { command: Command? }

type Command =
  | import(file: cli.File)  // use the words in FILE, with a line such as "tomato T M T" for each
  | built_in                // go back to the built-in words
  | add(file: cli.File)     // add the words in FILE to your own, which count with any list
  | mine                    // print your own words

Options is cli.Cli { command as "COMMAND" }

fn run(command: Command?) -> u8 {
  folder = storage.open_folder()
  match command {
    none => if trainer.run(folder) is :interrupted { return 130 }  // as a shell reports Ctrl-C
    some(:import(file)) => commands.import_list(folder, file.path())
    some(:built_in) => commands.use_built_in_list(folder)
    some(:add(file)) => commands.add_words(folder, file.path())
    some(:mine) => commands.print_my_words(folder)
  }

  0
}

pub fn main() -> u8 {
  options = cli.read<Options>("chain") catch e { return cli.report(e) }
  with HeldLock = LockHolder.new() {
    run(options.command) catch e { io.report(1, "chain: {e}") }
  }
}
