// The shape of a slug, and the ways to build one that keep it.

// Whether text is words of lower-case ASCII letters and digits, joined by single hyphens.
pub fn is_well_formed(text: [u8]) -> Bool {
  text.size > 0
    and text[0] != '-'
    and text[text.size - 1] != '-'
    and text.all(byte => byte is 'a'..='z' | '0'..='9' | '-')
    and every i in 1..text.size { text[i - 1] != '-' or text[i] != '-' }
}

// Collects ASCII into words. A hyphen is only written when the next word begins, so there's never
// one to trim.
pub type Words { pub readonly text: Text = "", is_between_words: Bool = false }
  claim @text.size == 0 or is_well_formed(@text)

pub fn Words.new() -> Words { Words {} }

pub fn Words.end_word(edit self) { @is_between_words = true }

// Adds a letter or a digit. An apostrophe is left out, as in "don't", and anything else ends the
// word.
pub fn Words.add(edit self, byte: Ascii) {
  lower = byte.lower_ascii()
  if lower is 'a'..='z' | '0'..='9' {
    if @is_between_words and not @text.is_empty() { @text.push('-') }
    @text.push(lower)
    @is_between_words = false
  } else if byte != '\'' {
    @end_word()
  }
}

// Cuts a slug to at most `limit` characters, without leaving a hyphen at its end.
pub fn shorten(slug: Str, limit: Int) -> Str {
  proved require is_well_formed(slug) and limit >= 1

  claim is_well_formed(result) and result.size <= limit
  claim result == slug[..result.size]
  claim if slug.size <= limit { result == slug } else { result.size >= limit - 1 }

  slug.first_bytes(if slug.get(limit - 1) == '-' { limit - 1 } else { limit })
}

// Adds a number to a stem, which is shortened to make room for it. Returns none if that would leave
// nothing of the stem.
pub fn with_number(stem: Str, number: Int, limit: Int) -> Text? {
  proved require is_well_formed(stem) and number >= 0 and limit >= 1

  claim if result is some(slug) { is_well_formed(slug) and slug.size <= limit }

  suffix = "-{number}"
  if suffix.size >= limit { return none }
  shorten(stem, limit - suffix.size) + suffix
}
