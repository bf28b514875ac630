import codec
import system { FakeDisk }
import ./chain { Answer, Chain }
import ./folder_lock { HeldLock, LockHolder }
import ./notebook { Entry }
import ./samples { chain_of, key, meter, sauce }
import ./sounds { Digits, Word }

test "a notebook reads back as it was saved" (
  name: Text,
  links: List<(Word, List<Answer>)>,
  rest: Digits,
  mine: List<Word>,
) {
  var made = Chain.new(links.flat_map(((word, _)) => word.digits()) + rest)
  for at, (word, history) in links {
    made.place(at, word)
    for answer in history { made.record(at, answer) }
  }

  saved = Notebook {
    entries: [Entry { name, chain: made }, Entry { name: "", chain: Chain.new(rest) }],
    my_words: Frozen.of(mine),
  }

  expect bytes.try_decode<Notebook>(bytes.encode(saved)) == saved
}

test "a damaged file never gives a chain whose words don't match its number" {
  saved = bytes.encode(Notebook {
    entries: [Entry { name: "Bond", chain: chain_of("007", [sauce, key]) }],
  })

  for at in 0..saved.size {
    expect bytes.try_decode<Notebook>(saved[..at]) is none
    for byte in 0..=255 {
      var damaged = copy saved
      damaged[at] = u8(byte)
      read = bytes.try_decode<Notebook>(damaged) else continue
      for entry in read.entries {
        expect entry.chain.pieces.flat_map(piece => piece.digits()) == entry.chain.number
      }
    }
  }
}

// The first release wrote this, when a digit was a u8.
const first_release_hex = """
  81abeda202df3062c344426f6e6482df30766b62c1b20b826583aecb828142c7fc45736175636562c08eb3c08eb3a202
  d46790ae01c0658301c092b6c1b20b826583aecb828142c7fc436b657961c0e6d6a202d46790ae01c0658300c092b643
  0000074082df30766b62c1b20b826583aecb828142c7fc456d6574657263c074c7c0afccc019b060c1d8694401050902
  4703010401050902
  """

test "a notebook from the first release reads back, and is written the same way" {
  var bond = chain_of("007", [sauce, key])
  for at in 0..2 {
    bond.record(at, Answer { question: :word, is_right: true })
    bond.record(at, Answer { question: :digits, is_right: at == 0 })
  }

  notebook = Notebook {
    entries: [
      Entry { name: "Bond", chain: bond },
      Entry { name: "", chain: chain_of("3141592", [meter]) },
    ],
  }

  saved = codec.from_hex(first_release_hex.replace("\n", "")) else panic("it's hex")
  expect bytes.try_decode<Notebook>(saved) == notebook

  // Only the notebook's own header has grown, by the name of `my_words` and its empty list.
  header: List<u8> = [0x82, 0x6c, 0xd9, 0xab, 0xed, 0x60]
  expect bytes.encode(notebook) == header + saved[3..]
}

const folder: Path = "data"
const first_kept: Path = "data/notebook.kept-1"

with Fs, Disk, FileInfo, FileControl = FakeDisk.new(), HeldLock = LockHolder.new()

fn bond() -> Notebook {
  Notebook { entries: [Entry { name: "", chain: chain_of("007", [sauce]) }] }
}

// Returns a file that was loaded while it was missing, and that something else has since written.
fn changed_file() -> NotebookFile {
  folder_lock.lock(folder)
  (_, file) = load_notebook(folder)
  io.save(notebook_path(folder), "hello")
  file
}

fn expect_nothing_lost() {
  expect [notebook_path(folder), first_kept].any(path => look(path) == "hello".bytes)
}

test "a kept file is readable only by its owner" {
  var file = changed_file()
  save_notebook(folder, edit file, bond())
  expect file_details.metadata(first_kept, false) is some(details) and details.mode & 0o777 == 0o600
}

test "a name that a folder or a broken link has isn't free" {
  var file = changed_file()
  io.make_folders(first_kept)
  file_details.make_symlink("nowhere", "data/notebook.kept-2")
  save_notebook(folder, edit file, bond())
  expect file.kept == ["notebook.kept-3"] and io.read("data/notebook.kept-3") == "hello".bytes
}

test "a file that can't be read is left as it is" {
  var file = changed_file()
  file_details.chmod(notebook_path(folder), 0o200)
  expect save_notebook(folder, edit file, bond()) fails io.Error { reason: :denied, .. }
  expect Fs.files["data/notebook"] == "hello".bytes and file.kept.is_empty()
}

test "a pipe in the file's place is refused, and not waited for" {
  var file = changed_file()
  io.remove(notebook_path(folder))
  file_details.make_pipe(notebook_path(folder), 0o600)
  expect save_notebook(folder, edit file, bond()) fails io.Error { reason: :not_file, .. }
}

test "whichever call fails, a changed file is kept once by the time that a retry succeeds" {
  var file = changed_file()
  Fs.failing_calls = [each(0..60)]
  save_notebook(folder, edit file, bond()) catch _ {}
  Fs.failing_calls = []
  expect_nothing_lost()

  save_notebook(folder, edit file, bond())
  Disk.restart(each(0..4))
  expect file.kept == ["notebook.kept-1"] and not io.exists("data/notebook.kept-2")
  expect io.read(first_kept) == "hello".bytes and load_notebook(folder).0 == bond()
}

test "a changed file outlasts a power cut at any point of a save" {
  var file = changed_file()
  Disk.power_loss_after = each(0..16)
  save_notebook(folder, edit file, bond()) catch _ {}
  Disk.restart(each(0..10))
  expect_nothing_lost()
}

test "whichever call fails, a missing folder is back and locked once a retry succeeds" {
  var file = changed_file()
  io.rename(folder, "moved")
  Fs.failing_calls = [each(0..60)]
  save_notebook(folder, edit file, bond()) catch _ {}
  Fs.failing_calls = []

  save_notebook(folder, edit file, bond())
  expect io.lock("data/", 0s) fails io.Error { reason: :busy, .. }
  _ = io.lock("moved/", 0s)
  Disk.restart(each(0..4))
  expect io.read(notebook_path(folder)) == bytes.encode(bond()) and file.kept.is_empty()
  expect io.read("moved/notebook") == "hello".bytes
}
