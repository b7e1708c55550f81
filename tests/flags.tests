// Builds titles from whole flags, and expects each flag to be spelled without regard to the others.
import slugs { Rules }

// With so few, the halves of two flags often look like a third.
table Letter | text: Str {
  s          | "\u{1f1f8}"
  u          | "\u{1f1fa}"
  a          | "\u{1f1e6}"
  z          | "\u{1f1ff}"
}

type Flag = (Letter, Letter)

// A letter that's left over ends its run of flags, and so does a word.
type Piece = flag(Flag) | left_over(Letter) | word

data Entry { source: Text, replacement: Text }

fn Letter.spelling(self, listed: [Letter]) -> Str {
  if listed.has(self) { @name } else { " " }
}

fn entry_for(flag: Flag) -> Entry {
  Entry { source: flag.0.text + flag.1.text, replacement: "flag{flag.0.name}{flag.1.name}" }
}

test "a flag is spelled by its own entry, or else by those of its letters" (
  pieces: List<Piece>,
  flags: List<Flag>,
  letters: List<Letter>,
) {
  var title = "x", expected = "x"
  for piece in pieces {
    match piece {
      :flag(flag) => {
        title.add(entry_for(flag).source)
        by_letters = flag.0.spelling(letters) + flag.1.spelling(letters)
        expected.add(if flags.has(flag) { entry_for(flag).replacement } else { by_letters })
      }
      :left_over(letter) => {
        title.add("{letter.text} ")
        expected.add("{letter.spelling(letters)} ")
      }
      :word => {
        title.add("é")
        expected.add("e")
      }
    }
  }

  entries = flags.map(entry_for)
    + letters.map(letter => Entry { source: letter.text, replacement: letter.name })
  table = entries.map(entry => (entry.source[..], entry.replacement[..]))
  expect Rules.new(Int.max_value(), [], table).stem(title) == expected.words().list().join("-")
}
