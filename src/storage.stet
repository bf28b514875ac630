// The folder in which the user's work is kept.
import bytes
import io
import settings
import ./list_file
import ./notebook { Notebook }
import ./word_list { WordList }

pub data Damaged {}

pub fn open_folder() -> Path {
  folder = settings.path("XDG_DATA_HOME/chain")
    else settings.path("HOME/.local/share/chain")
    else fail settings.invalid("HOME", "it isn't set")
  io.make_private_folders(folder)
  folder
}

pub fn notebook_path(folder: Path) -> Path { "{folder}/notebook" }

pub fn load_notebook(folder: Path) -> Notebook {
  claim before io.read(path, _) { path == notebook_path(folder) }
  claim io.read called

  // Only a file that isn't there counts as an empty notebook.
  claim if succeeds {
    (any io.read(_, _) returned contents { bytes.try_decode<Notebook>(contents) == result })
      or (io.read failed io.Error { reason: :missing, .. } and result.entries.is_empty())
  }

  // What was saved reads back, whatever the notebook.
  claim every saved: Notebook {
    if any io.read(_, _) returned contents { bytes.spells(contents, saved) } {
      succeeds and result == saved
    }
  }

  contents = io.read(notebook_path(folder)) catch io.Error { reason: :missing, .. } {
    return Notebook {}
  }

  bytes.try_decode<Notebook>(contents) else fail Damaged {}
}

// A number that's worth remembering may well be a secret, so only its owner can read the file.
pub fn save_notebook(folder: Path, notebook: Notebook) {
  claim never uses files except [io.save_private]
  claim if succeeds {
    any io.save_private(path, contents) returned _ {
      path == notebook_path(folder) and bytes.spells(contents, notebook)
    }
  }

  io.save_private(notebook_path(folder), bytes.encode(notebook))
}

pub fn list_path(folder: Path) -> Path { "{folder}/words.txt" }

// Returns the imported list, or the built-in one if none has been imported.
pub fn load_list(folder: Path) -> WordList {
  contents = io.read(list_path(folder)) catch io.Error { reason: :missing, .. } {
    return list_file.built_in()
  }

  list_file.parse(contents)
}

// Keeps a copy of a list for later runs, unless it has a mistake in it.
pub fn import_list(folder: Path, contents: [u8]) -> WordList {
  claim before io.save(path, _, _) { path == list_path(folder) and list_file.parse returned _ }
  claim never uses files except [io.save]

  list = list_file.parse(contents)
  io.save(list_path(folder), contents)
  list
}

pub fn forget_list(folder: Path) {
  claim before io.remove(path, _) { path == list_path(folder) }
  claim never uses files except [io.remove]

  io.remove(list_path(folder))
}

pub proof fn a_saved_notebook_reads_back(notebook: Notebook) {
  claim bytes.try_decode<Notebook>(bytes.encode(notebook)) == notebook
}
