// Finds the lowest free number for a stem, without trying each one that has been issued.
//
// A series is the slugs that differ only in a number of one width, such as news-2 to news-9, or
// news-10 to news-99. Stems that are shortened to the same text share their series.
import ./shape {
  cut_to, is_numbered_from, is_well_formed, joined, joined_reads_back, number_in, prefix_in,
  room_beside, width, width_grows, width_is_below_power, with_number,
}

const first_number = 2

// A longer number may not fit in an Int, and no registry is large enough to count up to one.
const max_digits = 18
const max_number = 999_999_999_999_999_999

type RunLength = Int where 1 <= it <= max_number

// A run is two or more slugs in a row, within a series, that are known not to be free. A slug never
// becomes free again, so a run is never out of date.
pub type Numbering {
  // Each run's length is kept under its first slug and under its last, so that a slug which fills
  // a gap joins the runs on both sides without going through them. The last is a prefix and a
  // number, since no search looks it up, and that's quicker to make than its text.
  by_first: Map<Text, RunLength> = Map(),
  by_last: Map<(Text, Int), RunLength> = Map(),
}
  // A run stays within its series.
  claim every first, length in @by_first {
    width(number_in(first) + length - 1) == width(number_in(first))
  }
  claim every last, length in @by_last {
    last.1 - length + 1 >= first_number and width(last.1 - length + 1) == width(last.1)
  }

// Whether a search may pass over a slug without asking if it's free.
pub spec fn Numbering.skips(self, slug: [u8]) -> Bool {
  (any first, length in @by_first { is_in_run(slug, prefix_in(first), number_in(first), length) })
    or any last, length in @by_last { is_in_run(slug, last.0, last.1 - length + 1, length) }
}

spec fn is_in_run(slug: [u8], prefix: [u8], first: Int, length: Int) -> Bool {
  slug == joined(prefix, number_in(slug)) and first <= number_in(slug) < first + length
}

pub fn Numbering.new() -> Numbering {
  claim every slug: Text { not result.skips(slug) }

  Numbering {}
}

// Returns the stem with the lowest number that makes it free, or none if no such slug fits.
pub fn Numbering.lowest_free(self, stem: Str, limit: Int, is_free: pure fn(Str) -> Bool) -> Text? {
  proved require is_well_formed(stem) and limit >= 1
  proved require every slug: Text {
    if @skips(slug) { not is_free(slug) }
  }

  claim if result is some(slug) {
    is_well_formed(slug) and slug.size <= limit and is_free(slug)
  }

  claim if result is some(slug) { is_numbered_from(slug, stem, limit) }
  claim if result is some(slug) and slug != stem and stem.size <= limit { stands_for(slug, stem) }
  claim every other: Text {
    if is_numbered_from(other, stem, limit) and is_free(other) {
      result is some(slug) and number_in(slug) <= number_in(other)
    }
  }

  var number = first_number
  while number <= max_number {
    invariant every other: Text {
      if is_numbered_from(other, stem, limit) and is_free(other) { number <= number_in(other) }
    }

    // If this number doesn't fit, no higher one does.
    prove every other: Text {
      if number <= number_in(other) { width(number) <= width(number_in(other)) }
    } by {
      width_grows(number, number_in(other))
    }

    slug = try with_number(stem, number, limit)
    proof joined_reads_back(cut_to(stem, room_beside(number, limit)), number)
    if is_free(slug) { return slug }

    length = @by_first.get(slug) else 1

    // The numbers in a run have one width, so they all follow the same part of the stem.
    prove every other: Text {
      if is_numbered_from(other, stem, limit) and number <= number_in(other) < number + length {
        not is_free(other)
      }
    } by {
      width_grows(number_in(other), number + length - 1)
    }

    number += length
  }

  panic("more slugs are taken than a registry can hold")
}

// Call this once for each slug, as it stops being free. It goes by the slug's text, since a title
// such as "Top 10" takes a number too.
pub fn Numbering.record(edit self, slug: Str, is_free: pure fn(Str) -> Bool) {
  proved require not is_free(slug)

  claim every other: Text {
    if @skips(other) { (old self).skips(other) or not is_free(other) }
  }

  Position { prefix, number, lowest, highest } = position_of(slug) else return

  // Each loop takes one step, apart from those over words that were reserved from the start.
  var first = number, last = number
  while first > lowest {
    invariant lowest <= first <= number
    invariant every key, length in @by_last { (old @by_last).get(key) == length }

    // The run only grows over slugs that were in a run before, or aren't free.
    invariant every other: Text {
      if is_in_run(other, prefix, first, last - first + 1) {
        (old self).skips(other) or not is_free(other)
      }
    }

    decreases first

    length = @by_last.swap_remove((prefix, first - 1))
    if length is none and is_free("{prefix}-{first - 1}") { break }
    first -= length else 1
  }

  while last < highest {
    invariant number <= last <= highest
    invariant every key, length in @by_first { (old @by_first).get(key) == length }
    invariant every other: Text {
      if is_in_run(other, prefix, first, last - first + 1) {
        (old self).skips(other) or not is_free(other)
      }
    }

    decreases highest - last

    above = "{prefix}-{last + 1}"
    proof joined_reads_back(prefix, last + 1)
    if is_free(above) { break }
    last += @by_first.swap_remove(above) else 1
  }

  if first == last { return }
  first_slug = "{prefix}-{first}"
  proof joined_reads_back(prefix, first)
  prove first_slug == joined(prefix, first)
  @by_first[first_slug] = last - first + 1
  @by_last[(prefix, last)] = last - first + 1
}

// A slug's prefix and number, and the lowest and highest numbers of its series.
data Position { prefix: Str, number: Int, lowest: Int, highest: Int }

// Returns none if the slug isn't in a series, as news-1 and news-02 aren't.
fn position_of(slug: Str) -> Position? {
  claim if result is some(Position { prefix, number, lowest, highest }) {
    slug == joined(prefix, number)
      and first_number <= lowest <= number <= highest <= max_number
      and every other: Int {
        if other >= first_number {
          (width(other) == width(number)) == (lowest <= other <= highest)
        }
      }
  }

  (prefix, some(digits)) = slug.cut_last('-') else return none
  if not (1 <= digits.size <= max_digits) or digits[0] == '0' { return none }
  number = try digits.bytes.parse_digits(10)
  if number < first_number { return none }

  lowest = max(10.pow(digits.size - 1), first_number)
  highest = 10.pow(digits.size) - 1
  proof one_decimal(digits)
  prove width(number) == digits.size
  prove every other: Int {
    if other >= first_number {
      (width(other) == digits.size) == (lowest <= other <= highest)
    }
  } by {
    width_is_below_power(other, digits.size)
    if digits.size > 1 { width_is_below_power(other, digits.size - 1) }
  }

  Position { prefix, number, lowest, highest }
}

// Whether a slug could have been issued in place of a stem, under some limit. The limit may have
// changed since, so this tries the lowest that holds them both.
pub fn can_stand_for(slug: Str, stem: Str) -> Bool {
  claim result == stands_for(slug, stem)

  if slug == stem or not is_well_formed(stem) { return false }
  (_, some(digits)) = slug.cut_last('-') else return false
  number = digits.bytes.parse_digits(10) else return false
  first_number <= number <= max_number
    and with_number(stem, number, max(slug.size, stem.size)) == slug
}

// What `can_stand_for` tests. `lowest_free` claims this of its slugs, so none of them is refused.
pub spec fn stands_for(slug: Str, stem: Str) -> Bool {
  slug != stem
    and is_well_formed(stem)
    and is_numbered_from(slug, stem, max(slug.size, stem.size))
    and number_in(slug) <= max_number
}
