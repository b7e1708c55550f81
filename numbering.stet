// Finds the lowest free number for a stem, without trying each one that has been issued.
//
// A series is the slugs that differ only in a number of one width, such as news-2 to news-9, or
// news-10 to news-99. Stems that are shortened to the same text share their series.
import ./shape { is_well_formed, with_number }

const first_number = 2

// A longer number may not fit in an Int, and no registry is large enough to count up to one.
const max_digits = 18
const max_number = 999_999_999_999_999_999

type RunLength = Int where 1 <= it <= max_number

pub type Numbering {
  // For the first slug of a series, how many slugs from there on are known not to be free. A slug
  // never becomes free again, so a run is never out of date.
  runs: Map<Text, RunLength> = Map(),
}

pub fn Numbering.new() -> Numbering { Numbering {} }

// Returns the stem with the lowest number that makes it free, or none if no such slug fits.
pub fn Numbering.lowest_free(self, stem: Str, limit: Int, is_free: pure fn(Str) -> Bool) -> Text? {
  proved require is_well_formed(stem) and limit >= 1

  claim if result is some(slug) {
    is_well_formed(slug) and slug.size <= limit and is_free(slug)
  }

  var number = first_number
  while number <= max_number {
    slug = try with_number(stem, number, limit)
    if is_free(slug) { return slug }
    number += (@runs.get(slug) else 1)
  }

  panic("more slugs are taken than a registry can hold")
}

// Call this after a slug is issued. It goes by the slug's text, since a title such as "Top 10"
// takes a number too.
pub fn Numbering.record(edit self, slug: Str, is_free: pure fn(Str) -> Bool) {
  (prefix, some(digits)) = slug.cut_last('-') else return
  if not (1 <= digits.size <= max_digits and digits.bytes.all(byte => byte.is_digit())) { return }

  first = max(10.pow(digits.size - 1), first_number)
  end = 10.pow(digits.size)
  first_slug = "{prefix}-{first}"
  var next = first + (@runs.get(first_slug) else 0)
  while next < end and not is_free("{prefix}-{next}") { next += 1 }
  if next > first { @runs[first_slug] = next - first }
}
