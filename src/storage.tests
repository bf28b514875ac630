import codec
import ./chain { Answer, Chain }
import ./notebook { Entry }
import ./samples { chain_of, key, meter, sauce }
import ./sounds { Digits, Word }

test "a notebook reads back as it was saved" (
  name: Text,
  links: List<(Word, List<Answer>)>,
  rest: Digits,
) {
  var made = Chain.new(links.flat_map(((word, _)) => word.digits()) + rest)
  for at, (word, history) in links {
    made.place(at, word)
    for answer in history { made.record(at, answer) }
  }

  saved = Notebook {
    entries: [Entry { name, chain: made }, Entry { name: "", chain: Chain.new(rest) }],
  }

  expect bytes.try_decode<Notebook>(bytes.encode(saved)) == saved
}

test "a damaged file never gives a chain whose words don't match its number" {
  saved = bytes.encode(Notebook {
    entries: [Entry { name: "Bond", chain: chain_of("007", [sauce, key]) }],
  })

  for at in 0..saved.size {
    expect bytes.try_decode<Notebook>(saved[..at]) is none
    for byte in 0..=255 {
      var damaged = copy saved
      damaged[at] = u8(byte)
      read = bytes.try_decode<Notebook>(damaged) else continue
      for entry in read.entries {
        expect entry.chain.pieces.flat_map(piece => piece.digits()) == entry.chain.number
      }
    }
  }
}

// The first release wrote this, when a digit was a u8.
const first_release_hex = """
  81abeda202df3062c344426f6e6482df30766b62c1b20b826583aecb828142c7fc45736175636562c08eb3c08eb3a202
  d46790ae01c0658301c092b6c1b20b826583aecb828142c7fc436b657961c0e6d6a202d46790ae01c0658300c092b643
  0000074082df30766b62c1b20b826583aecb828142c7fc456d6574657263c074c7c0afccc019b060c1d8694401050902
  4703010401050902
  """

test "a notebook from the first release reads back, and is written the same way" {
  var bond = chain_of("007", [sauce, key])
  for at in 0..2 {
    bond.record(at, Answer { question: :word, is_right: true })
    bond.record(at, Answer { question: :digits, is_right: at == 0 })
  }

  notebook = Notebook {
    entries: [
      Entry { name: "Bond", chain: bond },
      Entry { name: "", chain: chain_of("3141592", [meter]) },
    ],
  }

  saved = codec.from_hex(first_release_hex.replace("\n", "")) else panic("it's hex")
  expect bytes.try_decode<Notebook>(saved) == notebook
  expect bytes.encode(notebook) == saved
}
