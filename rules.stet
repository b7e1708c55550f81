// The user's choices: how titles are spelled, which words are reserved and how long a slug may be.
import ./shape { is_well_formed, shorten }
import ./spelling { Speller, TableError, Unknown, Unspellable }

// A number of characters. A slug is ASCII, so it's a number of bytes too.
pub type MaxLength = Int where it >= 1

pub type Rules { pub readonly max_length: MaxLength, reserved: Set<Text>, speller: Speller }

// Each transliteration is a text and the ASCII that replaces it, as in ("ß", "ss") or
// ("&", " and "). Case doesn't matter in them, or in the reserved words.
pub fn Rules.new(
  max_length: MaxLength,
  reserved: [Str] = [],
  transliterations: [(Str, Str)] = [],
  unknown: Unknown = :refuse,
) -> Rules fails TableError {
  claim if succeeds { result.max_length == max_length }
  claim if succeeds {
    every word in reserved { result.is_reserved(word) }
  }

  speller = Speller.new(transliterations, unknown)
  var words = Set<Text>()
  for word in reserved {
    // The table may respell a word that other titles can still produce, so both forms are kept.
    words.add(word)
    words.add(word.lower_ascii())

    // If a word can't be spelled, then a title that says it is refused anyway.
    spelled = speller.spell(word) catch Unspellable(_) { continue }
    words.add(spelled)
  }

  Rules { max_length, reserved: words, speller }
}

pub fn Rules.is_reserved(self, slug: Str) -> Bool { @reserved.has(slug) }

// Returns the slug that a title gets unless that's taken or reserved, or none if the title has no
// letters or digits.
pub fn Rules.stem(self, title: Str) -> Text? fails Unspellable {
  claim if succeeds and result is some(stem) { is_well_formed(stem) and stem.size <= @max_length }

  words = @speller.spell(title)
  if words.is_empty() { none } else { shorten(words, @max_length) }
}
