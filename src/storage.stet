// The folder in which the user's work is kept.
import bytes
import file_details
import io
import settings
import ./folder_lock
import ./list_file
import ./notebook { Notebook }
import ./sounds { Word }
import ./word_list { WordList }

pub type Damaged { path: Path }

pub Damaged is Shown {
  fn text(self) -> LogLine {
    "{@path} is damaged or from a newer version. Move it away to start afresh"
  }
}

pub fn open_folder() -> Path {
  folder = settings.path("XDG_DATA_HOME/chain")
    else settings.path("HOME/.local/share/chain")
    else fail settings.invalid("HOME", "it isn't set")
  io.make_private_folders(folder)
  folder
}

fn notebook_path(folder: Path) -> Path { "{folder}/notebook" }

// What this run knows about the notebook's file, which something else may change at any time.
pub type NotebookFile {
  // What a save may overwrite: what was last read or written, and each write that's been tried
  // since, because one can fail before or after it replaces the file.
  known: List<Frozen<List<u8>>> = [],
  // The names of the files in which anything else has been kept, the earliest first.
  pub readonly kept: List<Text> = [],
  // How many of those `take_newly_kept` has returned.
  taken: Size = 0,
  // The last kept file, if the disk failed before its name was safe from a power loss.
  unsynced: Text? = none,
}

fn NotebookFile.knows(self, contents: List<u8>) -> Bool {
  @known.any(version => version.value == contents)
}

// Returns the names of the files that have been kept since it was last called.
pub fn NotebookFile.take_newly_kept(edit self) -> List<Text> {
  earlier = replace(edit @taken, @kept.size)
  @kept[earlier..]
}

pub fn load_notebook(folder: Path) -> (Notebook, NotebookFile) {
  claim before io.read(path, _) { path == notebook_path(folder) }
  claim io.read called

  // Only a file that isn't there counts as an empty notebook.
  claim if succeeds {
    (any io.read(_, _) returned contents { bytes.try_decode<Notebook>(contents) == result.0 })
      or (io.read failed io.Error { reason: :missing, .. } and result.0 == Notebook {})
  }

  // What was saved reads back, whatever the notebook.
  claim every saved: Notebook {
    if any io.read(_, _) returned contents { bytes.spells(contents, saved) } {
      succeeds and result.0 == saved
    }
  }

  claim every version: List<u8> {
    if succeeds {
      result.1.knows(version) == any io.read(_, _) returned read { read == version }
    }
  }

  (notebook, contents) = read_notebook(folder) else return (Notebook {}, NotebookFile {})
  (notebook, NotebookFile { known: [Frozen.of(contents)] })
}

// This needs no lock, since a save replaces the file whole.
pub fn load_my_words(folder: Path) -> List<Word> {
  claim before io.read(path, _) { path == notebook_path(folder) }
  claim every saved: Notebook {
    if any io.read(_, _) returned contents { bytes.spells(contents, saved) } {
      succeeds and result == saved.my_words.value
    }
  }

  (notebook, _) = read_notebook(folder) else return []
  notebook.my_words.value
}

// Returns the notebook and the bytes that it was read from, or none if the file is missing.
fn read_notebook(folder: Path) -> (Notebook, List<u8>)? {
  path = notebook_path(folder)
  contents = io.read(path) catch io.Error { reason: :missing, .. } { return none }
  notebook = bytes.try_decode<Notebook>(contents) else fail Damaged { path }
  (notebook, contents)
}

// A number that's worth remembering may well be a secret, so only its owner can read the file.
pub fn save_notebook(folder: Path, edit file: NotebookFile, notebook: Notebook) {
  claim never uses files except [files.read, folder_lock.lock, keep, io.save_private]
  claim if succeeds {
    any io.save_private(path, contents) returned _ {
      path == notebook_path(folder) and bytes.spells(contents, notebook)
    }
  }

  // Nothing is written until the folder that now has this name is known to be locked.
  claim before keep(_, _, _) { is_locked(folder) }
  claim before io.save_private(_, _) { is_locked(folder) }

  // The file is only overwritten after a look, and if what's there is known or has been kept.
  claim before io.save_private(path, _) {
    path == notebook_path(folder) and any look(seen) returned found {
      seen == path
        and if found is some(contents) { (old file).knows(contents) or is_kept(contents) }
    }
  }

  // Nothing becomes known but what's been kept and this notebook, which is all once it's written.
  claim every version: List<u8> {
    if succeeds {
      file.knows(version) == bytes.spells(version, notebook)
    } else if file.knows(version) {
      (old file).knows(version) or is_kept(version) or bytes.spells(version, notebook)
    }
  }

  if not folder_lock.is_held(folder) { folder_lock.lock(folder) }
  if look(notebook_path(folder)) is some(found) {
    if not file.knows(found) { keep(folder, edit file, found) }
    file.known = [Frozen.of(found)]
  }

  file.unsynced = none
  contents = bytes.encode(notebook)
  if not file.knows(contents) { file.known.push(Frozen.of(contents)) }
  io.save_private(notebook_path(folder), contents)
  file.known = [Frozen.of(contents)]

  // If the folder was replaced meanwhile, a retry will lock the new one.
  if not folder_lock.is_held(folder) { fail io.error(folder, :changed) }
}

spec fn is_locked(folder: Path) -> Bool {
  (any folder_lock.is_held(path) returned true { path == folder })
    or any folder_lock.lock(path) returned _ { path == folder }
}

spec fn is_kept(contents: List<u8>) -> Bool {
  any keep(_, _, copied) returned _ { copied == contents }
}

// Returns none if the file is missing. It refuses a named pipe, on which `io.read` would hang.
fn look(path: Path) -> List<u8>? {
  opened = file_details.open_regular_file(path) catch io.Error { reason: :missing, .. } {
    return none
  }

  opened.read_all()
}

// Puts these bytes in a new file beside the notebook.
fn keep(folder: Path, edit file: NotebookFile, contents: List<u8>) {
  claim never uses files except [files.read, io.save_new_private, io.sync]
  claim file.known == old file.known
  claim if succeeds {
    (any io.save_new_private(_, copied, _) returned _ { copied == contents })
      or (look returned some(contents) and io.sync returned _)
  }

  // Without this, each retry on a failing disk could leave another copy.
  if file.unsynced is some(name) and is_copy(folder, name, contents) { return io.sync(folder) }

  name = free_name(folder)
  io.save_new_private("{folder}/{name}", contents) catch e {
    if is_copy(folder, name, contents) {
      file.kept.push(name)
      file.unsynced = name
    }

    fail e
  }

  file.kept.push(name)
}

// A file that can't be read is no use as a copy.
fn is_copy(folder: Path, name: Str, contents: List<u8>) -> Bool {
  (look("{folder}/{name}") catch _ { none }) == contents
}

fn free_name(folder: Path) -> Text {
  taken = io.list_names(folder)
  var number = 1
  while taken.has("notebook.kept-{number}") { number += 1 }
  "notebook.kept-{number}"
}

pub fn list_path(folder: Path) -> Path { "{folder}/words.txt" }

// Returns the imported list, or the built-in one if none has been imported.
pub fn load_list(folder: Path) -> WordList {
  contents = io.read(list_path(folder)) catch io.Error { reason: :missing, .. } {
    return list_file.built_in()
  }

  list_file.parse(contents, commas: :allowed)
}

// Keeps a copy of a list for later runs, unless it has a mistake in it.
pub fn import_list(folder: Path, contents: [u8]) -> WordList {
  claim before io.save(path, _, _) {
    path == list_path(folder) and list_file.parse(commas: :refused) returned _
  }

  claim never uses files except [io.save]

  list = list_file.parse(contents)
  io.save(list_path(folder), contents)
  list
}

pub fn forget_list(folder: Path) {
  claim before io.remove(path, _) { path == list_path(folder) }
  claim never uses files except [io.remove]

  io.remove(list_path(folder))
}

pub proof fn a_saved_notebook_reads_back(notebook: Notebook) {
  claim bytes.try_decode<Notebook>(bytes.encode(notebook)) == notebook
}
