fn spelled(title: Str, table: [(Str, Str)] = [], unknown: Unknown = :refuse) -> Text {
  Speller.new(table, unknown).spell(title)
}

fn char_at(code: Int) -> Char { Char.of(u32(code)) else panic("it isn't a surrogate") }

fn all_chars() -> List<Char> {
  var chars = List<Char>()
  for code in 0..=0x10ffff {
    if Char.of(u32(code)) is some(char) { chars.push(char) }
  }

  chars
}

fn non_ascii_chars() -> List<Char> { copy all_chars()[0x80..] }

// ## Accents and styled letters

test "accents and styled letters need no table" {
  expect spelled("Café Opening Hours") == "cafe-opening-hours"
  expect spelled("Cafe\u{301} Opening Hours") == "cafe-opening-hours"
  expect spelled("Tiếng Việt, İstanbul") == "tieng-viet-istanbul"
  expect spelled("ﬁne Ｗｉｄｅ 𝐁𝐨𝐥𝐝 CO₂") == "fine-wide-bold-co2"
  expect spelled("1½ cups") == "1-1-2-cups"
}

test "rare accents are dropped, such as the ties of library catalogs" {
  expect spelled("T\u{fe20}S\u{fe21}vetaeva") == "tsvetaeva"
  expect spelled("o\u{1dc4}ba") == "oba"
  expect spelled("The v\u{20d7} field") == "the-v-field"
}

test "in all of Unicode, a mark that any script may use is dropped, unless it's listed here" {
  speller = Speller.new([], :refuse)
  for char in non_ascii_chars() {
    if unicode.category(char) is not :nonspacing_mark | :enclosing_mark { continue }
    if unicode.script(char) is not :inherited { continue }

    // The Greek iota under a letter, and the marks of Cyrillic, Arabic, Vedic, Chinese and kana.
    code = Int(char)
    is_for_some_scripts = code is 0x345 | 0x485..=0x486 | 0x64b..=0x670 | 0x951..=0x954
      | 0x1cd0..=0x1cff | 0x302a..=0x309a
    is_historic_or_musical = code is 0x10000..=0x1ffff
    is_dropped = (speller.spell("x{char}x") catch _ { "" }) == "xx"
    expect is_dropped == not (is_for_some_scripts or is_historic_or_musical)
  }
}

test "a letter in a circle, a box or brackets is a letter, though Unicode calls it a symbol" {
  expect spelled(each("Ⓐdmin", "ⓐⓓⓜⓘⓝ", "⒜⒟⒨⒤⒩", "🄐dmin", "🄰🄳🄼🄸🄽", "🅐🅓🅜🅘🅝", "🅰\u{fe0f}dmin"))
    == "admin"
}

test "each alphabet of symbols runs from a to z, and the table applies to its letters" {
  first = Int(each('⒜', 'Ⓐ', 'ⓐ', '🄐', '🄰', '🅐', '🅰', '\u{1ccd6}'))
  alphabet = Text.from_chars(List.filled_by(26, i => char_at(first + i)))
  expect spelled(alphabet) == "abcdefghijklmnopqrstuvwxyz"
  expect spelled(alphabet, [("w", "vv")]) == "abcdefghijklmnopqrstuvvvxyz"
}

test "a sign that's made of letters is still a symbol" {
  expect spelled("a{each("©", "®", "™", "℃", "🄪", "🅊", "🆊", "🆗", "🇫🇷", "㊗", "㋐")}b") == "a-b"
}

test "in all of Unicode, all but two styles of an ASCII character are spelled as that character" {
  speller = Speller.new([], :skip)
  var misspelled = ""
  for char in non_ascii_chars() {
    plain = unicode.nfkd("{char}").lower_ascii()
    if plain.size != 1 { continue }

    expected = if plain[0].is_letter() or plain[0].is_digit() {
      "x{plain}x"
    } else if plain == "'" {
      "xx"
    } else {
      "x-x"
    }

    if speller.spell("x{char}x") != expected { misspelled.push_char(char) }
  }

  // These belong to no alphabet, and are signs like © and ®.
  expect misspelled == "🄫🄬"
}

// ## Where words end

test "spaces, punctuation and symbols end a word" {
  expect spelled("«One»—two\u{a0}three\u{3000}four™five🎉six\n7") == "one-two-three-four-five-six-7"
  expect spelled("../a/%2e?b#c") == "a-2e-b-c"
  expect spelled(each("", " ", "…", "❤\u{fe0f}")) == ""
}

test "apostrophes and invisible characters don't end a word" {
  expect spelled("Don’t go to Hawaiʻi") == "dont-go-to-hawaii"
  expect spelled("\u{feff}ad\u{200b}mi\u{ad}n 1\u{fe0f}\u{20e3}") == "admin-1"
}

test "the full-width apostrophe and the Armenian one don't end a word" {
  expect spelled("Ｄｏｎ＇ｔ") == "dont"
  expect spelled("կ՚ա", [("կ", "g"), ("ա", "a")]) == "ga"
}

test "an acute accent by itself isn't an apostrophe, and an apostrophe doesn't part numbers" {
  expect spelled("Don\u{b4}t") == "don-t"
  expect spelled("5'11") == "511"
}

test "spelling a second time changes nothing" (chars: List<Char>) {
  once = spelled(Text.from_chars(chars), unknown: :skip)
  expect spelled(once) == once
}

// ## Numbers

test "two numbers don't run together into a third" {
  expect spelled("½2") == "1-2-2"
  expect spelled("10⁶ ways") == "10-6-ways"
  expect spelled("1¹\u{2044}₁₆ inch") == "1-1-16-inch"
  expect spelled("Part ⑩⑪") == "part-10-11"
  expect spelled("2024年1月15日", unknown: :skip) == "2024-1-15"
}

test "one number stays whole, and keeps the letters beside it" {
  expect spelled("2¹\u{200b}⁰ C₁₂H₂₂ x²y") == "2-10-c12h22-x2y"
  expect spelled("②⓪②④ ２0𝟐4 1'000 1½oz") == "2024-2024-1000-1-1-2oz"
  expect spelled("3ø a東4", unknown: :skip) == "3-a4"
}

test "an empty entry joins the numbers around it, and a space keeps them apart" {
  expect spelled("2024年1月15日", [("年", ""), ("月", ""), ("日", "")]) == "2024115"
  expect spelled("2024年1月15日", [("年", " "), ("月", " "), ("日", " ")]) == "2024-1-15"
}

test "Roman numerals, and digits within an entry of several characters, aren't kept apart" {
  expect spelled("2024Ⅱ", [("Ⅱ", "2")]) == "20242"
  expect spelled("CO₂2030", [("CO₂", "co2")]) == "co22030"
}

test "in all of Unicode, a numeral joins another only if they're digits of one style" {
  speller = Speller.new([], :refuse)
  var numerals: List<(Char, Text)> = [('7', "7")]
  for char in non_ascii_chars() {
    if unicode.category(char) is not :other_number { continue }
    words = speller.spell("{char}") catch _ { continue }
    numerals.push((char, words))
  }

  styles = ["7", "⁰¹²³⁴⁵⁶⁷⁸⁹", "₀₁₂₃₄₅₆₇₈₉", "⓪①②③④⑤⑥⑦⑧⑨"]
  for (first, first_words) in numerals {
    for (second, second_words) in numerals {
      is_one_number = styles.any(style => style.contains("{first}") and style.contains("{second}"))
      hyphen = if is_one_number { "" } else { "-" }
      expect speller.spell("{first}{second}") == "{first_words}{hyphen}{second_words}"
    }
  }
}

test "in all of Unicode, skipping a character doesn't join the numbers around it" {
  strict = Speller.new([], :refuse)
  lenient = Speller.new([], :skip)
  for char in non_ascii_chars() {
    if unicode.category(char) is :unassigned | :private_use { continue }
    _ = strict.spell("{char}") catch _ {
      expect lenient.spell("7{char}7") != "77"
      continue
    }
  }
}

// ## What an entry covers

test "the table comes first, whatever the case or the way an accent was typed" {
  expect spelled(each("Über", "über", "U\u{308}ber"), [(each("ü", "Ü", "u\u{308}"), "UE")])
    == "ueber"
  expect spelled("R&D", [("&", " and ")]) == "r-and-d"
  expect spelled("Ольга", [("о", "o"), ("л", "l"), ("ь", ""), ("г", "g"), ("а", "a")]) == "olga"
}

test "the longest entry wins, and its replacement isn't looked up again" {
  expect spelled("C++ + C", [("+", "plus"), ("c++", "cpp"), ("p", "x")]) == "cpp-plus-c"
  expect spelled("きゃき", [("き", "ki"), ("きゃ", "kya")]) == "kyaki"
}

test "an entry for punctuation, or of several characters, covers only the form that's listed" {
  table = [("'", "-"), ("&", " and "), ("c++", "cpp")]
  expect spelled("l'été", table) == "l-ete"
  expect spelled("l\u{2019}été", table) == "lete"
  expect spelled("R\u{ff06}D", table) == "r-d"
  expect spelled("Ｃ＋＋ Guide", table) == "c-guide"
}

test "an entry for a styled letter leaves the plain one alone" {
  expect spelled("Ⓜ map", [("Ⓜ", "metro")]) == "metro-map"
}

test "an entry for a rare letter also covers the letter that it folds to" {
  expect spelled("kit", [("\u{212a}", "kelvin")]) == "kelvinit"
}

test "a letter's entry covers its accented and final forms" {
  expect spelled(each("Σοφός", "ΣΟΦΟΣ"), [("σ", "s"), ("ο", "o"), ("φ", "f")]) == "sofos"
}

test "an accented letter's entry covers it with a second accent, and inside a ligature" {
  expect spelled("lǜ nǚ lù", [("ü", "v")]) == "lv-nv-lu"
  expect spelled("Tiếng Việt", [("ê", "ee")]) == "tieeng-vieet"
  expect spelled("ǅep", [("ž", "zh")]) == "dzhep"
}

test "if both of a letter's accents have entries, the one that Unicode puts first wins" {
  expect spelled("ậ", [("ạ", "x"), ("â", "y")]) == "x"
  expect spelled("ậ", [("â", "y")]) == "y"
}

test "in all of Unicode, no further accent hides the entry for a letter with one accent" {
  for char in non_ascii_chars() {
    if not unicode.is_letter(char) { continue }
    [_, mark] = unicode.nfd("{char}").char_list() else continue
    if unicode.category(mark) is not :nonspacing_mark { continue }

    // A few, such as İ, are two characters in lower case, and such an entry matches only as
    // written.
    if folded("{char}").char_count() > 1 { continue }

    // Unicode puts some of these before a letter's own accent, and some after it.
    speller = Speller.new([("{char}", "entry")], :refuse)
    for accent in "\u{301}\u{304}\u{308}\u{31b}\u{323}\u{328}\u{331}\u{336}".chars {
      expect speller.spell("{char}{accent}") == "entry"
    }
  }
}

test "in all of Unicode, a styled letter gets the entries of the letters that it's made of" {
  for char in non_ascii_chars() {
    plain = unicode.fold_simple(unicode.nfkc("{char}"))
    if not unicode.is_letter(char) or unicode.nfkd("{char}") == unicode.nfd("{char}") { continue }
    if unicode.is_default_ignorable(char) { continue }

    entries = plain.char_list().map(part => ("{part}", "u{Int(part)}"))
    table = entries.map(entry => (entry.0[..], entry.1[..]))
    expect spelled("{char}", table) == spelled(plain, table)
  }
}

// ## Voiced kana

fn katakana() -> List<(Str, Str)> {
  [
    ("カ", "ka"),
    ("ガ", "ga"),
    ("イ", "i"),
    ("ト", "to"),
    ("ド", "do"),
    ("ハ", "ha"),
    ("パ", "pa"),
    ("ン", "n"),
  ]
}

// Returns a character, and any half-width form of it.
fn in_either_width(char: Char) -> List<Char> {
  half_width = List.filled_by(0x8f, i => char_at(0xff61 + i))
  half_width.filter(other => unicode.nfkd("{other}") == "{char}") + [char]
}

test "a voiced letter's entry covers the letter and its mark, each in either width" {
  unknown = each(Unknown.all)
  expect spelled(each("ｶﾞｲﾄﾞ", "ガイド"), katakana(), unknown) == "gaido"
  expect spelled("ﾊﾟﾝ", katakana(), unknown) == "pan"
  expect spelled("ｶｲﾄ", katakana(), unknown) == "kaito"
  expect spelled(each("\u{30ab}\u{ff9e}", "\u{ff76}\u{3099}"), katakana(), unknown) == "ga"
}

test "a voiced letter that isn't listed is refused, or loses its mark" {
  expect spelled("ﾊﾞﾝ", katakana()) fails Unspellable { char: 'ﾞ' }
  expect spelled("ﾊﾞﾝ", katakana(), :skip) == "han"
}

test "an entry for a kana and its mark as written comes before the voiced letter's" {
  var table = katakana()
  table.push(("ｶﾞ", "nga"))
  unknown = each(Unknown.all)
  expect spelled("ｶﾞｲﾄ", table, unknown) == "ngaito"
  expect spelled("ガイト", table, unknown) == "gaito"
}

test "a sign isn't voiced, and the free-standing mark is a symbol" {
  expect spelled("イ㋕ﾞト", katakana(), :skip) == "i-to"
  expect spelled("カ\u{309b}イト", katakana()) == "ka-ito"
}

test "in all of Unicode, a voiced letter's entry covers each width, whatever else is listed" {
  for voiced in non_ascii_chars() {
    [base, voicing] = unicode.nfd("{voiced}").char_list() else continue
    if voicing is not '\u{3099}' | '\u{309a}' { continue }

    for letter in in_either_width(base) {
      for mark in in_either_width(voicing) {
        title = "x{letter}{mark}y"
        for other in ["z", "{base}", "{letter}", "{mark}", "x{letter}", "{mark}y"] {
          expect spelled(title, [("{voiced}", "v"), (other, "other")]) == "xvy"
        }

        // Without that entry, the letter and the mark are spelled one by one.
        expect spelled(title, [("{base}", "b"), ("{voicing}", "m")]) == "xbmy"

        // An entry for them as written wins, unless it's the very same entry.
        if letter == base and mark == voicing { continue }
        expect spelled(title, [("{voiced}", "v"), ("{letter}{mark}", "own")]) == "xowny"
        expect spelled(title, [("{voiced}", "v"), (title, "own")]) == "own"
      }
    }
  }
}

// ## Flags

test "two flags side by side aren't spelled as a third" {
  table = [("🇺🇸", "usa")]
  expect spelled(each("Final 🇦🇺🇸🇬", "Final 🇷🇺🇸🇪"), table) == "final"
  expect spelled(each("Final 🇦🇺🇺🇸", "Final 🇺🇸🇸🇬", "Final 🇦🇺🇸🇬🇺🇸"), table) == "final-usa"
  expect spelled("Final 🇺🇸", [("\u{1f1fa}", "u"), ("\u{1f1f8}", "s")]) == "final-us"
}

test "two flags aren't read as a third by a longer entry, or after one that ends inside a flag" {
  table = [("🇺🇸🇬🇧", "derby"), ("🇺🇸 team", "squad"), ("go \u{1f1e6}", "go"), ("🇺🇸", "usa")]
  expect spelled("🇺🇸🇬🇧, 🇺🇸 team", table) == "derby-squad"
  expect spelled("🇦🇺🇸🇬🇧🇷, 🇦🇺\u{1f1f8} team", table) == "team"
  expect spelled("Go 🇦🇺🇸🇬", table) == "go"
}

test "an entry for a plain flag matches the start of one that's built on it, unless that's listed" {
  white = "\u{1f3f3}"
  rainbow = "\u{1f3f3}\u{fe0f}\u{200d}\u{1f308}"
  expect spelled("Go {rainbow}", [(white, "white")]) == "go-white"

  table = [(white, "white"), (rainbow, "pride")]
  expect spelled("Go {rainbow}", table) == "go-pride"
  expect spelled("Go {white}", table) == "go-white"
}

// ## Refusals

test "a letter with no transliteration is refused, or skipped on request" {
  expect spelled("Straße") fails Unspellable { char: 'ß' }
  expect spelled("ᴀdmin") fails Unspellable { char: 'ᴀ' }
  expect spelled("Ёж") fails Unspellable { char: 'ё' }
  expect spelled("कि", [("क", "k")]) fails Unspellable { char: '\u{93f}' }
  expect spelled("Straße 東京 2", unknown: :skip) == "strae-2"
}

test "in all of Unicode, no visible letter or digit is lost without a refusal" {
  speller = Speller.new([], :refuse)
  var lost = ""
  for char in all_chars() {
    if not (unicode.is_letter(char) or unicode.is_digit(char)) { continue }
    words = speller.spell("{char}") catch _ { continue }
    if words.is_empty() { lost.push_char(char) }
  }

  // Unicode counts two apostrophes and four invisible Hangul fillers as letters.
  expect lost == "ʻʼ\u{115f}\u{1160}\u{3164}\u{ffa0}"
}

test "a table that can't be followed is refused" {
  expect Speller.new([("", "a")], :refuse) fails :empty_source
  expect Speller.new([("ж", "ž")], :refuse) fails :not_ascii("ж")
  expect Speller.new([("ä", "ae"), ("Ä", "a")], :refuse) fails :conflict("Ä")
  expect spelled("Ää", [("ä", "ae"), ("Ä", "Ae")]) == "aeae"
}
