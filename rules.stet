// The user's choices: how titles are spelled, which words are reserved and how long a slug may be.
import ./shape { cut_to, is_well_formed, shorten }
import ./spelling { Speller, TableError, Unknown, Unspellable }

// A number of characters. A slug is ASCII, so it's a number of bytes too.
pub type MaxLength = Int where it >= 1

// Why a title got no slug.
pub type Refusal = empty_title | no_transliteration(Char) | no_free_slug

pub Refusal is Shown {
  fn text(self) -> Text {
    match self {
      :empty_title => "the title has no letters or digits to make a slug from"
      :no_transliteration(char) => "the title has \"{char}\", which has no transliteration"
      :no_free_slug => "every slug for the title that fits in max_length is taken or reserved"
    }
  }
}

pub type Rules { pub readonly max_length: MaxLength, reserved: Set<Text>, speller: Speller }

// Each transliteration is a text and the ASCII that replaces it, as in ("ß", "ss") or
// ("&", " and "). Case doesn't matter in them, or in the reserved words.
pub fn Rules.new(
  max_length: MaxLength,
  reserved: [Str] = [],
  transliterations: [(Str, Str)] = [],
  unknown: Unknown = :refuse,
) -> Rules fails TableError {
  claim if succeeds { result.max_length == max_length }
  claim if succeeds {
    identical(result.speller, Speller.new(transliterations, unknown))
  }

  claim if succeeds {
    every word in reserved { result.is_reserved(word) }
  }

  // A word's other spellings are reserved too, and nothing else is.
  claim if succeeds {
    every slug: Text {
      result.is_reserved(slug) == any word in reserved { result.is_spelling_of(slug, word) }
    }
  }

  var rules = Rules { max_length, reserved: Set(), speller: Speller.new(transliterations, unknown) }
  for at, word in reserved {
    invariant every slug: Text {
      rules.is_reserved(slug) == any done in reserved[..at] { rules.is_spelling_of(slug, done) }
    }

    rules.reserved.extend(rules.spellings_of(word))
  }

  rules
}

// Returns the slugs that a word reserves.
internal fn Rules.spellings_of(self, word: Str) -> List<Text> {
  claim every slug: Text { result.has(slug) == @is_spelling_of(slug, word) }

  // The table may respell a word that other titles can still produce, so both forms are kept.
  written: List<Text> = [word, word.lower_ascii()]

  // If a word can't be spelled, then a title that says it is refused anyway.
  spelled = @speller.spell(word) catch Unspellable(_) { return written }
  written + [spelled]
}

internal spec fn Rules.is_spelling_of(self, slug: Str, word: Str) -> Bool {
  slug == word
    or slug == word.lower_ascii()
    or (@speller.spell(word) returns spelled and slug == spelled)
}

internal fn Rules.reserve_slug(edit self, slug: Str) { @reserved.add(slug) }

pub fn Rules.is_reserved(self, slug: Str) -> Bool { @reserved.has(slug) }

// Whether a slug may be issued, supposing that nobody has it.
pub fn Rules.allows(self, slug: Str) -> Bool {
  is_well_formed(slug) and slug.size <= @max_length and not @is_reserved(slug)
}

// Returns the slug that a title gets unless that's taken or reserved.
pub fn Rules.stem(self, title: Str) -> Text fails Refusal {
  claim if succeeds { is_well_formed(result) and result.size <= @max_length }
  claim if @speller.spell(title) returns words {
    if words.is_empty() {
      fails :empty_title
    } else {
      succeeds and result == cut_to(words, @max_length)
    }
  } else {
    fails :no_transliteration(_)
  }

  words = @speller.spell(title) catch Unspellable(e) { fail :no_transliteration(e.char) }
  if words.is_empty() { fail :empty_title }
  shorten(words, @max_length)
}

// Whether two sets of rules have the same limit, and spell titles alike.
internal spec fn Rules.makes_stems_as(self, other: Rules) -> Bool {
  @max_length == other.max_length and identical(@speller, other.speller)
}

// Whether they also reserve the same slugs, in whatever order those were added.
internal spec fn Rules.is_equivalent_to(self, other: Rules) -> Bool {
  @makes_stems_as(other) and every slug: Text { @is_reserved(slug) == other.is_reserved(slug) }
}
