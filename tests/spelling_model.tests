// Compares the spelling of titles with a plain model, for generated tables.
import slugs { Rules, Unknown }

// `plain` is what a character is spelled as when no entry matches, and `base` is its letter without
// the accent or the style.
table Piece   | text: Str  | lower: Str | base: Str | plain: Str? {
  a           | "a"        | "a"        | "a"       | "a"
  capital_a   | "A"        | "a"        | "a"       | "a"
  b           | "b"        | "b"        | "b"       | "b"
  digit       | "7"        | "7"        | "7"       | "7"
  space       | " "        | " "        | " "       | " "
  plus        | "+"        | "+"        | "+"       | " "
  apostrophe  | "’"        | "’"        | "’"       | ""
  umlaut      | "Ä"        | "ä"        | "a"       | "a"
  typed_apart | "a\u{308}" | "ä"        | "a"       | "a"
  circled     | "Ⓑ"        | "ⓑ"        | "b"       | "b"
  emoji       | "🎉"       | "🎉"       | "🎉"      | " "
  cyrillic    | "Ж"        | "ж"        | "ж"       | none
}

// These overlap, and some replacements hold another entry's source.
table Entry | source: Str | replacement: Str {
  a         | "a"         | "b"
  b         | "b"         | "v"
  ab        | "ab"        | "x"
  a_plus    | "a++"       | "app"
  plus      | "+"         | " and "
  umlaut    | "ä"         | "ae"
  cyrillic  | "ж"         | "zh"
  doubled   | "жж"        | ""
}

fn replacement_of(source: Str, entries: [Entry]) -> Text? {
  entries.first_where(entry => entry.source == source)?.replacement
}

// Returns the first pieces' spelling, and how many pieces that uses.
fn spell_start(pieces: [Piece], entries: [Entry]) -> (Text?, Int) {
  for count in reverse 1..=pieces.size {
    source = pieces[..count].map(piece => piece.lower).join("")
    if replacement_of(source, entries) is some(replacement) { return (replacement, count) }
  }

  (replacement_of(pieces[0].base, entries) else pieces[0].plain, 1)
}

// Returns none if a piece can't be spelled.
fn model_words(pieces: [Piece], entries: [Entry], unknown: Unknown) -> Text? {
  var spelled = "", at = 0
  while at < pieces.size {
    (text, count) = spell_start(pieces[at..], entries)
    if text is none and unknown is :refuse { return none }
    spelled.add(text else "?")
    at += count
  }

  // What's skipped is left out, except that it keeps two numbers apart.
  while spelled.contains("??") { spelled = spelled.replace("??", "?") }
  while spelled.contains("7?7") { spelled = spelled.replace("7?7", "7 7") }
  spelled.replace("?", "").words().list().join("-")
}

fn expect_agreement(pieces: [Piece], entries: [Entry], unknown: Unknown) {
  transliterations = entries.map(entry => (entry.source, entry.replacement))
  rules = Rules.new(Int.max_value(), [], transliterations, unknown)
  title = pieces.map(piece => piece.text).join("")
  match model_words(pieces, entries, unknown) {
    none => expect rules.stem(title) fails :no_transliteration('ж')
    some("") => expect rules.stem(title) fails :empty_title
    some(words) => expect rules.stem(title) == words
  }
}

test "a title is spelled as the model spells it" (
  pieces: List<Piece>,
  entries: List<Entry>,
  unknown: Unknown,
) {
  expect_agreement(pieces, entries, unknown)
}

test "every title of three pieces matches the model, with no table or all of it in either order" {
  entries: List<Entry> = match each(0..3) {
    0 => []
    1 => copy Entry.all
    else => Entry.all.reversed()
  }

  unknown = each(Unknown.refuse, Unknown.skip)
  for a in Piece.all {
    for b in Piece.all {
      for c in Piece.all { expect_agreement([a, b, c], entries, unknown) }
    }
  }
}
