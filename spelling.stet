// Spells a title in any script as hyphenated ASCII words, by the user's table of transliterations.
import unicode
import ./shape { Words, is_well_formed }

// What to do with a letter or a digit that can't be spelled in ASCII.
pub type Unknown = refuse | skip

// What's wrong with a table of transliterations. Each case holds the text that was to be replaced.
pub type TableError = empty_source | not_ascii(Text) | conflict(Text)

pub TableError is Shown {
  fn text(self) -> Text {
    match self {
      :empty_source => "a transliteration has no text to replace"
      :not_ascii(source) => "the transliteration of \"{source}\" isn't ASCII"
      :conflict(source) => "\"{source}\" has two different transliterations"
    }
  }
}

pub data Unspellable { char: Char }

pub type Speller {
  // The keys are folded, as a title is before it's looked up.
  replacements: Map<Text, List<Ascii>>,
  longest_source: Size,
  unknown: Unknown,
}
  // A search that starts at this size misses no entry.
  claim every source, _ in @replacements { 1 <= source.size <= @longest_source }

pub fn Speller.new(transliterations: [(Str, Str)], unknown: Unknown) -> Speller fails TableError {
  var replacements = Map<Text, List<Ascii>>(), longest_source: Size = 0
  for (source, target) in transliterations {
    key = folded(source)
    if key.is_empty() { fail :empty_source }
    if not target.bytes.is_ascii() { fail :not_ascii(source) }

    replacement = target.bytes.map(byte => Ascii(byte.lower_ascii()))
    if replacements.get_or_insert(key, replacement) != replacement { fail :conflict(source) }
    longest_source = max(longest_source, key.size)
  }

  Speller { replacements, longest_source, unknown }
}

// Returns the title's words, which are empty if it has no letters or digits. Its helpers are inline
// where a call for each character would slow it.
pub fn Speller.spell(self, title: Str) -> Text fails Unspellable {
  claim terminates
  claim if succeeds { result.size == 0 or is_well_formed(result) }

  text = folded(title)
  var words = Words.new(), last_numeral = Numeral.plain, is_in_flag = false
  var rest: Str = text, unspelled_size = text.size
  loop {
    decreases rest.size

    start = rest
    char = rest.next_char() else break

    // A character may have been spelled already, together with the one before it.
    if start.size <= unspelled_size {
      keep_numbers_apart(edit words, edit last_numeral, char)

      // A flag's second letter may have an entry of its own, but makes no flag with the next.
      is_alone = is_in_flag and looks_like_flag(char, rest)
      matchable = if is_alone { start.first_bytes(char.utf8_size()) } else { start }
      unspelled_size = start.size - @add_start(edit words, char, matchable)
    }

    // Flag letters pair off from the left. This says that the character is a pair's first.
    is_in_flag = is_flag_letter(char) and not is_in_flag
  }

  words.text
}

// Spells the start of a text, whose first character is `char`, in the first way that works. Returns
// how many bytes that used.
inline fn Speller.add_start(self, edit words: Words, char: Char, text: Str) -> Size
    fails Unspellable {
  // 1. By the table.
  if (@longest_entry(text) else @voiced_entry(char, text)) is some(entry) {
    for byte in entry.replacement { words.add(byte) }
    return entry.size
  }

  // 2. As ASCII, a separator or nothing.
  if add_plain(edit words, char) { return char.utf8_size() }

  // 3. By its parts, together with the accents after it.
  after_char = text.last_bytes(text.size - char.utf8_size())
  (accents, _) = unicode.split_prefix_where(after_char, is_accent)
  size = char.utf8_size() + accents.size
  if @add_parts(edit words, char, accents) { return size }

  // 4. Not at all. If it's skipped, the numbers around it stay apart, as in "1月15日".
  if @unknown is :refuse { fail Unspellable { char } }
  words.end_number()
  size
}

// Removes differences of case, and of whether an accent was typed with its letter or after it.
fn folded(text: Str) -> Text {
  if text.bytes.is_ascii() { return text.lower_ascii() }
  unicode.nfc(unicode.fold_simple(unicode.nfd(text)))
}

// ## The table

// An entry's replacement, and how many bytes of a text it's for.
data Entry { replacement: [Ascii], size: Size }

// Returns the longest entry that a text starts with.
inline fn Speller.longest_entry(self, text: Str) -> Entry? {
  claim if result is some(entry) { entry.size >= 1 and text.is_boundary(entry.size) }

  for size in reverse 1..=min(@longest_source, text.size) {
    if text.is_boundary(size) and @replacements.get(text[..size]) is some(replacement) {
      if not @splits_voiced_letter(text[..size], text[size..]) {
        return Entry { replacement, size }
      }
    }
  }

  none
}

// Returns the entry for the voiced letter that a text starts with. `char` is its first character.
inline fn Speller.voiced_entry(self, char: Char, text: Str) -> Entry? {
  claim if result is some(entry) { entry.size >= 1 and text.is_boundary(entry.size) }

  if not is_kana(char) { return none }
  var rest = text
  _ = rest.next_char()
  replacement = try @voiced_replacement(char, rest)
  _ = rest.next_char()
  Entry { replacement, size: text.size - rest.size }
}

// Whether a match ends between a kana and its mark, though the table lists their letter.
fn Speller.splits_voiced_letter(self, matched: Str, after: Str) -> Bool {
  matched.chars.last() is some(kana) and @voiced_replacement(kana, after) is not none
}

// Looks up the letter that a kana makes with a voicing mark after it, such as "ガ" for "ｶﾞ".
// Folding doesn't join the two if either is half-width, so they can have an entry of their own.
fn Speller.voiced_replacement(self, kana: Char, after: Str) -> read List<Ascii>? {
  mark = try after.chars.first()
  if mark is not '\u{3099}' | '\u{309a}' | 'ﾞ' | 'ﾟ' { return none }
  voiced = try unicode.compose_chars(full_width(kana) else kana, full_width(mark) else mark)
  @replacements.get("{voiced}")
}

fn is_kana(char: Char) -> Bool { char is 'ぁ'..='ヿ' | 'ｦ'..='ﾟ' }

// Returns the usual form of a half-width katakana or voicing mark.
fn full_width(char: Char) -> Char? {
  if char is 'ｦ'..='ﾟ' { unicode.nfkd("{char}").chars.first() } else { none }
}

// ## Characters that need no entry

// Spells a character that needs no transliteration, and returns false for any other.
inline fn add_plain(edit words: Words, char: Char) -> Bool {
  if Ascii.of(Int(char)) is some(byte) {
    words.add(byte)
  } else if is_silent(char) {
    return true
  } else if is_separator(char) {
    words.end_word()
  } else {
    return false
  }

  true
}

fn is_separator(char: Char) -> Bool {
  char.is_space() or (unicode.is_punctuation_or_symbol(char) and plain_letter(char) is none)
}

// Whether a character is left out without ending its word.
fn is_silent(char: Char) -> Bool {
  is_apostrophe = char is '‘' | '’' | 'ʻ' | 'ʼ' | '＇' | '՚'
  is_apostrophe or is_accent(char) or unicode.is_default_ignorable(char)
}

// ## A character's parts

// Spells a character and the accents after it by the parts that Unicode gives them, such as "e" and
// an accent for "é", or "f" and "i" for "ﬁ". Returns false if one of them can't be spelled.
inline fn Speller.add_parts(self, edit words: Words, char: Char, accents: Str) -> Bool {
  claim terminates

  letter = plain_letter(char) else char
  parts = @with_listed_accents(unicode.fold_simple(unicode.nfkd("{letter}{accents}")))

  // A fraction starts a word, even after a letter.
  if parts.contains("\u{2044}") { words.end_word() }

  var is_complete = true, rest: Str = parts
  loop {
    decreases rest.size

    start = rest
    part = rest.next_char() else break
    if @longest_entry(start) is some(entry) {
      for byte in entry.replacement { words.add(byte) }
      rest = start[entry.size..]
    } else if not add_plain(edit words, part) {
      is_complete = false
    }
  }

  is_complete
}

// Joins each letter to an accent of its own if the table lists the two together, so that an entry
// for "ü" covers "ǜ".
fn Speller.with_listed_accents(self, parts: Str) -> Text {
  var chars = List<Char>(), letter_at = 0
  for part in parts.chars {
    if unicode.category(part) is not :nonspacing_mark {
      letter_at = chars.size
    } else if chars.get(letter_at) is some(letter)
        and unicode.compose_chars(letter, part) is some(accented)
        and @replacements.has("{accented}") {
      chars[letter_at] = accented
      continue
    }

    chars.push(part)
  }

  Text.from_chars(chars)
}

// The marks in Unicode's five blocks of diacritics, and those that enclose a character. Other marks
// aren't accents, since in scripts such as Devanagari they're the vowels.
fn is_accent(char: Char) -> Bool {
  is_diacritic = char is '\u{300}'..='\u{36f}' | '\u{1ab0}'..='\u{1aff}' | '\u{1dc0}'..='\u{1dff}'
    | '\u{20d0}'..='\u{20ff}' | '\u{fe20}'..='\u{fe2f}'
  is_diacritic or unicode.category(char) is :enclosing_mark
}

// The A of each alphabet that Unicode counts as symbols: in brackets, circles, boxes or outline.
// Ⓐ is missing because it's folded to ⓐ.
const symbol_alphabets: List<Char> = ['⒜', 'ⓐ', '🄐', '🄰', '🅐', '🅰', '\u{1ccd6}']

// Returns the letter that a character of one of those alphabets shows.
fn plain_letter(char: Char) -> Char? {
  for first in symbol_alphabets {
    position = Int(char) - Int(first)
    if 0 <= position < 26 { return Char(u8('a') + u8(position)) }
  }

  none
}

// ## Flags and numerals

// Whether a character makes a pair of flag letters with the one that comes after it.
fn looks_like_flag(char: Char, after: Str) -> Bool {
  is_flag_letter(char) and after.chars.first() is some(next) and is_flag_letter(next)
}

fn is_flag_letter(char: Char) -> Bool { char is '\u{1f1e6}'..='\u{1f1ff}' }

// Digits make one number only if they have the same style, or "10⁶" would read as "106". A whole
// numeral, such as ½ or ⑩, is a number by itself.
type Numeral = plain | raised | lowered | circled | whole

// Ends the last number if a character is a numeral that can't continue it.
inline fn keep_numbers_apart(edit words: Words, edit last: Numeral, char: Char) {
  numeral = numeral_of(char) else return
  if numeral != last or numeral is :whole { words.end_number() }
  last = numeral
}

fn numeral_of(char: Char) -> Numeral? {
  match char {
    // Most titles are ASCII, which needs no lookup in Unicode's tables.
    '0'..='9' => :plain
    ' '..='~' => none
    '⁰' | '¹' | '²' | '³' | '⁴'..='⁹' => :raised
    '₀'..='₉' => :lowered
    '⓪' | '①'..='⑨' => :circled
    else => match unicode.category(char) {
      :decimal_number => :plain
      :other_number => :whole
      else => none
    }
  }
}
