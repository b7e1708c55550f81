fn spelled(title: Str, table: [(Str, Str)] = [], unknown: Unknown = :refuse) -> Text {
  Speller.new(table, unknown).spell(title)
}

test "accents and styled letters need no table" {
  expect spelled("Café Opening Hours") == "cafe-opening-hours"
  expect spelled("Cafe\u{301} Opening Hours") == "cafe-opening-hours"
  expect spelled("Tiếng Việt, İstanbul") == "tieng-viet-istanbul"
  expect spelled("ﬁne Ｗｉｄｅ 𝐁𝐨𝐥𝐝 CO₂") == "fine-wide-bold-co2"
  expect spelled("1½ cups") == "1-1-2-cups"
}

test "spaces, punctuation and symbols end a word" {
  expect spelled("«One»—two\u{a0}three\u{3000}four™five🎉six\n7") == "one-two-three-four-five-six-7"
  expect spelled("../a/%2e?b#c") == "a-2e-b-c"
  expect spelled(each("", " ", "…", "❤\u{fe0f}")) == ""
}

test "apostrophes and invisible characters don't" {
  expect spelled("Don’t go to Hawaiʻi") == "dont-go-to-hawaii"
  expect spelled("\u{feff}ad\u{200b}mi\u{ad}n 1\u{fe0f}\u{20e3}") == "admin-1"
}

test "the table comes first, whatever the case or the way an accent was typed" {
  expect spelled(each("Über", "über", "U\u{308}ber"), [(each("ü", "Ü", "u\u{308}"), "UE")])
    == "ueber"
  expect spelled("R&D", [("&", " and ")]) == "r-and-d"
  expect spelled("Ольга", [("о", "o"), ("л", "l"), ("ь", ""), ("г", "g"), ("а", "a")]) == "olga"
}

test "the longest entry wins, and its replacement isn't looked up again" {
  expect spelled("C++ + C", [("+", "plus"), ("c++", "cpp"), ("p", "x")]) == "cpp-plus-c"
  expect spelled("きゃき", [("き", "ki"), ("きゃ", "kya")]) == "kyaki"
}

test "a letter's entry covers its accented and final forms" {
  expect spelled(each("Σοφός", "ΣΟΦΟΣ"), [("σ", "s"), ("ο", "o"), ("φ", "f")]) == "sofos"
}

test "a letter with no transliteration is refused, or skipped on request" {
  expect spelled("Straße") fails Unspellable { char: 'ß' }
  expect spelled("Ёж") fails Unspellable { char: 'ё' }
  expect spelled("कि", [("क", "k")]) fails Unspellable { char: '\u{93f}' }
  expect spelled("Straße 東京 2", unknown: :skip) == "strae-2"
}

test "a table that can't be followed is refused" {
  expect Speller.new([("", "a")], :refuse) fails :empty_source
  expect Speller.new([("ж", "ž")], :refuse) fails :not_ascii("ж")
  expect Speller.new([("ä", "ae"), ("Ä", "a")], :refuse) fails :conflict("Ä")
  expect spelled("Ää", [("ä", "ae"), ("Ä", "Ae")]) == "aeae"
}

test "spelling a second time changes nothing" (chars: List<Char>) {
  once = spelled(Text.from_chars(chars), unknown: :skip)
  expect spelled(once) == once
}
