// The shape of a slug, and the ways to build one that keep it.

// Whether text is words of lower-case ASCII letters and digits, joined by single hyphens.
pub fn is_well_formed(text: [u8]) -> Bool {
  text.size > 0
    and text[0] != '-'
    and text[text.size - 1] != '-'
    and text.all(byte => byte is 'a'..='z' | '0'..='9' | '-')
    and every i in 1..text.size { text[i - 1] != '-' or text[i] != '-' }
}

// Whether a hyphen is due before the next letter or digit.
type Gap = closed | before_digit | open

// Collects ASCII into words. A hyphen is only written when the next word begins, so there's never
// one to trim.
pub type Words { pub readonly text: Text = "", gap: Gap = :closed }
  claim @text.size == 0 or is_well_formed(@text)

pub fn Words.new() -> Words { Words {} }

pub fn Words.end_word(edit self) { @gap = :open }

// Keeps the next digit from running on from the last one. A letter still joins the word.
pub fn Words.end_number(edit self) {
  if @gap is :closed and @text.bytes.last() is some('0'..='9') { @gap = :before_digit }
}

// Adds a letter or a digit. An apostrophe is left out, as in "don't", and anything else ends the
// word.
pub fn Words.add(edit self, byte: Ascii) {
  lower = byte.lower_ascii()
  if lower is 'a'..='z' | '0'..='9' {
    is_new_word = @gap is :open or (@gap is :before_digit and lower.is_digit())
    if is_new_word and not @text.is_empty() { @text.push('-') }
    @text.push(lower)
    @gap = :closed
  } else if byte != '\'' {
    @end_word()
  }
}

// Cuts a slug to at most `limit` characters, without leaving a hyphen at its end.
pub fn shorten(slug: Str, limit: Int) -> Str {
  proved require is_well_formed(slug) and limit >= 1

  claim is_well_formed(result) and result.size <= limit
  claim result == slug[..result.size]
  claim if slug.size <= limit { result == slug } else { result.size >= limit - 1 }
  claim result == cut_to(slug, limit)

  slug.first_bytes(if slug.get(limit - 1) == '-' { limit - 1 } else { limit })
}

// Adds a number to a stem, which is shortened to make room for it. Returns none if that would leave
// nothing of the stem.
pub fn with_number(stem: Str, number: Int, limit: Int) -> Text? {
  proved require is_well_formed(stem) and number >= 0 and limit >= 1

  claim if result is some(slug) { is_well_formed(slug) and slug.size <= limit }
  claim (result is not none) == (room_beside(number, limit) >= 1)
  claim if result is some(slug) {
    slug == joined(cut_to(stem, room_beside(number, limit)), number)
  }

  suffix = "-{number}"
  if suffix.size >= limit { return none }
  shorten(stem, limit - suffix.size) + suffix
}

// The first `size` characters of some words, less any hyphen at the end.
pub spec fn cut_to(words: [u8], size: Int) -> [u8] {
  if size < 1 { return [] }
  if words.size <= size { return words }
  if words[size - 1] == '-' { words[..size - 1] } else { words[..size] }
}

// How many characters of a stem fit before a hyphen and a number.
pub spec fn room_beside(number: Int, limit: Int) -> Int { limit - 1 - width(number) }

// How many digits a number has.
pub spec fn width(number: Int) -> Int { decimal(max(number, 0)).size }

pub spec fn joined(prefix: [u8], number: Int) -> [u8] { prefix + ['-'] + decimal(max(number, 0)) }

// What comes before a slug's last hyphen, and the number that comes after it.
pub spec fn prefix_in(slug: [u8]) -> [u8] { slug[..slug.find_last('-') else 0] }

pub spec fn number_in(slug: [u8]) -> Int {
  hyphen = slug.find_last('-') else return 0
  value_of_digits(slug[hyphen + 1..], 10)
}

// Whether a slug is one of those that a stem may get when it's taken or reserved: as much of the
// stem as fits, a hyphen, and a number from 2 up.
pub spec fn is_numbered_from(slug: [u8], stem: [u8], limit: Int) -> Bool {
  number = number_in(slug)
  room = room_beside(number, limit)
  number >= 2 and room >= 1 and slug == joined(cut_to(stem, room), number)
}

// A prefix and a number can be read back from the slug that they make.
pub proof fn joined_reads_back(prefix: [u8], number: Int) {
  require number >= 0

  claim prefix_in(joined(prefix, number)) == prefix
  claim number_in(joined(prefix, number)) == number
}

pub proof fn width_is_below_power(number: Int, digits: Int) {
  require number >= 0, digits >= 1

  claim (width(number) <= digits) == (number < Int(10).power(digits))

  if number >= 10 and digits > 1 { width_is_below_power(number / 10, digits - 1) }
}

pub proof fn width_grows(low: Int, high: Int) {
  require 0 <= low <= high

  claim width(low) <= width(high)

  width_is_below_power(low, width(high))
  width_is_below_power(high, width(high))
}
