// The folder in which the user's work is kept.
import bytes
import io
import settings
import ./notebook { Notebook }

pub data Damaged {}

pub fn open_folder() -> Path {
  folder = settings.path("XDG_DATA_HOME/chain")
    else settings.path("HOME/.local/share/chain")
    else fail settings.invalid("HOME", "it isn't set")
  io.make_private_folders(folder)
  folder
}

pub fn notebook_path(folder: Path) -> Path { "{folder}/notebook" }

pub fn load_notebook(folder: Path) -> Notebook {
  contents = io.read(notebook_path(folder)) catch io.Error { reason: :missing, .. } {
    return Notebook {}
  }

  bytes.try_decode<Notebook>(contents) else fail Damaged {}
}

// A number that's worth remembering may well be a secret, so only its owner can read the file.
pub fn save_notebook(folder: Path, notebook: Notebook) {
  io.save_private(notebook_path(folder), bytes.encode(notebook))
}

pub proof fn a_saved_notebook_reads_back(notebook: Notebook) {
  claim bytes.try_decode<Notebook>(bytes.encode(notebook)) == notebook
}
