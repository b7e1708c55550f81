fn words_of(text: Str) -> Text {
  var words = Words.new()
  for byte in text.bytes { words.add(Ascii(byte)) }
  words.text
}

expect words_of("Opening Hours") == "opening-hours"
expect words_of("  --Top 10: A/B_tests!  ") == "top-10-a-b-tests"
expect words_of("Don't 'quote' me") == "dont-quote-me"
expect words_of("?! '") == ""

expect shorten("opening-hours", 13) == "opening-hours"
expect shorten("opening-hours", 9) == "opening-h"
expect shorten("opening-hours", 8) == "opening"
expect shorten("a-b", 2) == "a"
expect shorten("opening-hours", 1) == "o"

expect with_number("opening-hours", 2, 15) == "opening-hours-2"
expect with_number("opening-hours", 10, 15) == "opening-hour-10"
expect with_number("opening-hours", 2, 10) == "opening-2"
expect with_number("opening-hours", 9, 3) == "o-9"
expect with_number("opening-hours", 10, 3) is none
