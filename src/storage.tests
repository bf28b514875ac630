import ./chain { Answer, Chain }
import ./notebook { Entry }
import ./samples { chain_of, key, sauce }
import ./sounds { Digits, Word }

test "a notebook reads back as it was saved" (
  name: Text,
  links: List<(Word, List<Answer>)>,
  rest: Digits,
) {
  var made = Chain.new(links.flat_map(((word, _)) => word.digits()) + rest)
  for at, (word, history) in links {
    made.place(at, word)
    for answer in history { made.record(at, answer) }
  }

  saved = Notebook {
    entries: [Entry { name, chain: made }, Entry { name: "", chain: Chain.new(rest) }],
  }

  expect bytes.try_decode<Notebook>(bytes.encode(saved)) == saved
}

test "a damaged file never gives a chain whose words don't match its number" {
  saved = bytes.encode(Notebook {
    entries: [Entry { name: "Bond", chain: chain_of("007", [sauce, key]) }],
  })

  for at in 0..saved.size {
    expect bytes.try_decode<Notebook>(saved[..at]) is none
    for byte in 0..=255 {
      var damaged = copy saved
      damaged[at] = u8(byte)
      read = bytes.try_decode<Notebook>(damaged) else continue
      for entry in read.entries {
        expect entry.chain.pieces.flat_map(piece => piece.digits()) == entry.chain.number
      }
    }
  }
}
