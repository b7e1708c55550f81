// Finds the lowest free number for a stem, without trying each one that has been issued.
//
// A series is the slugs that differ only in a number of one width, such as news-2 to news-9, or
// news-10 to news-99. Stems that are shortened to the same text share their series.
import ./shape {
  cut_to, is_numbered_from, is_well_formed, joined, joined_reads_back, number_in, prefix_in,
  room_beside, width, width_grows, width_is_below_power, with_number,
}

const first_number = 2

// A longer number may not fit in an Int, and no registry is large enough to count up to one.
const max_digits = 18
const max_number = 999_999_999_999_999_999

type RunLength = Int where 1 <= it <= max_number

pub type Numbering {
  // For the first slug of a series, how many slugs from there on are known not to be free. A slug
  // never becomes free again, so a run is never out of date.
  runs: Map<Text, RunLength> = Map(),
}
  // A run stays within its series.
  claim every first, length in @runs {
    width(number_in(first) + length - 1) == width(number_in(first))
  }

// Whether a search may pass over a slug without asking if it's free.
pub spec fn Numbering.skips(self, slug: [u8]) -> Bool {
  any first, length in @runs { is_in_run(slug, first, length) }
}

spec fn is_in_run(slug: [u8], first: [u8], length: Int) -> Bool {
  slug == joined(prefix_in(first), number_in(slug))
    and number_in(first) <= number_in(slug) < number_in(first) + length
}

pub fn Numbering.new() -> Numbering {
  claim every slug: Text { not result.skips(slug) }

  Numbering {}
}

// Returns the stem with the lowest number that makes it free, or none if no such slug fits.
pub fn Numbering.lowest_free(self, stem: Str, limit: Int, is_free: pure fn(Str) -> Bool) -> Text? {
  proved require is_well_formed(stem) and limit >= 1
  proved require every slug: Text {
    if @skips(slug) { not is_free(slug) }
  }

  claim if result is some(slug) {
    is_well_formed(slug) and slug.size <= limit and is_free(slug)
  }

  claim if result is some(slug) { is_numbered_from(slug, stem, limit) }
  claim if result is some(slug) and slug != stem and stem.size <= limit { stands_for(slug, stem) }
  claim every other: Text {
    if is_numbered_from(other, stem, limit) and is_free(other) {
      result is some(slug) and number_in(slug) <= number_in(other)
    }
  }

  var number = first_number
  while number <= max_number {
    invariant every other: Text {
      if is_numbered_from(other, stem, limit) and is_free(other) { number <= number_in(other) }
    }

    // If this number doesn't fit, no higher one does.
    prove every other: Text {
      if number <= number_in(other) { width(number) <= width(number_in(other)) }
    } by {
      width_grows(number, number_in(other))
    }

    slug = try with_number(stem, number, limit)
    proof joined_reads_back(cut_to(stem, room_beside(number, limit)), number)
    if is_free(slug) { return slug }

    length = @runs.get(slug) else 1

    // The numbers in a run have one width, so they all follow the same part of the stem.
    prove every other: Text {
      if is_numbered_from(other, stem, limit) and number <= number_in(other) < number + length {
        not is_free(other)
      }
    } by {
      width_grows(number_in(other), number + length - 1)
      prove other == slug or @skips(other)
    }

    number += length
  }

  panic("more slugs are taken than a registry can hold")
}

// Call this after a slug is issued. It goes by the slug's text, since a title such as "Top 10"
// takes a number too.
pub fn Numbering.record(edit self, slug: Str, is_free: pure fn(Str) -> Bool) {
  claim every other: Text {
    if @skips(other) { (old self).skips(other) or not is_free(other) }
  }

  (prefix, some(digits)) = slug.cut_last('-') else return
  if not (1 <= digits.size <= max_digits and digits.bytes.all(byte => byte.is_digit())) { return }

  first = max(10.pow(digits.size - 1), first_number)
  end = 10.pow(digits.size)
  first_slug = "{prefix}-{first}"
  proof joined_reads_back(prefix, first)
  prove first_slug == joined(prefix, first)

  // The run stays in its series, since `first` and every number below `end` have the same width.
  prove width(first) == digits.size by {
    width_is_below_power(first, digits.size)
    if digits.size > 1 { width_is_below_power(first, digits.size - 1) }
  }

  var next = first + (@runs.get(first_slug) else 0)
  proof width_is_below_power(next - 1, digits.size)
  while next < end and not is_free("{prefix}-{next}") {
    invariant first <= next <= end
    invariant every other: Text {
      if is_in_run(other, first_slug, next - first) { @skips(other) or not is_free(other) }
    }

    next += 1
  }

  proof width_is_below_power(next - 1, digits.size)
  prove if next > first { width(next - 1) == width(first) } by { width_grows(first, next - 1) }
  if next > first { @runs[first_slug] = next - first }
}

// Whether a slug could have been issued in place of a stem, under some limit. The limit may have
// changed since, so this tries the lowest that holds them both.
pub fn can_stand_for(slug: Str, stem: Str) -> Bool {
  claim result == stands_for(slug, stem)

  if slug == stem or not is_well_formed(stem) { return false }
  (_, some(digits)) = slug.cut_last('-') else return false
  number = digits.bytes.parse_digits(10) else return false
  first_number <= number <= max_number
    and with_number(stem, number, max(slug.size, stem.size)) == slug
}

// What `can_stand_for` tests. `lowest_free` claims this of its slugs, so none of them is refused.
pub spec fn stands_for(slug: Str, stem: Str) -> Bool {
  slug != stem
    and is_well_formed(stem)
    and is_numbered_from(slug, stem, max(slug.size, stem.size))
    and number_in(slug) <= max_number
}
