import bytes
import json
import slugs { Change, Defect, Registry, RestoreError, Row, Rules, Target }
import ./helpers { new_site, site_rules }

fn sample_rows() -> List<Row<Int>> {
  new_site([(1, "News"), (2, "News"), (2, "Admin")]).snapshot()
}

const saved = """
  [\{"slug":"news","owner":1,"is_current":true},
  \{"slug":"news-2","owner":2,"is_current":false,"in_place_of":"news"},
  \{"slug":"admin-2","owner":2,"is_current":true,"in_place_of":"admin"}]
  """

test "a snapshot can be saved as JSON or as bytes" {
  rows = sample_rows()
  expect json.encode(rows) == saved.replace("\n", "")
  expect json.decode<List<Row<Int>>>(saved) == rows
  expect bytes.try_decode<List<Row<Int>>>(bytes.encode(rows)) == rows
}

test "a restored registry carries on, whatever the order of its rows" {
  rows = if each(false, true) { sample_rows().reversed() } else { sample_rows() }
  var pages = Registry<Int>.restore(site_rules(), rows)
  expect pages.snapshot() == rows
  expect pages.resolve("news-2") == Target { owner: 2, current: "admin-2", is_redirect: true }
  expect pages.assign(3, "News") == "news-3"
  expect pages.assign(2, "News") == "news-2"
}

test "an owner keeps its numbered slug when the word is no longer reserved" {
  var pages = Registry<Int>.restore(Rules.new(20), sample_rows())
  expect pages.assign(2, "Admin") == "admin-2"
  expect pages.assign(3, "Admin") == "admin"
  expect pages.assign(2, "Admin") == "admin-2"
}

test "a number that's no longer reserved is issued, though higher ones were before it" {
  var pages = Registry<Int>.new(Rules.new(20, reserved: ["news-3"]))
  for owner in 1..=4 { _ = pages.assign(owner, "News") }
  pages = Registry<Int>.restore(Rules.new(20), pages.snapshot())
  expect pages.assign(5, "News") == "news-3"
  expect pages.assign(6, "News") == "news-6"
}

test "an owner can have both a stem and a slug in place of it, each for its own title" {
  var pages = Registry<Int>.new(Rules.new(20, reserved: ["news", "news-2"]))
  expect pages.assign(1, "News 2") == "news-2-2"
  rules = Rules.new(20, reserved: ["news"])
  pages = Registry<Int>.restore(rules, pages.snapshot())
  expect pages.assign(1, "News") == "news-2"
  pages = Registry<Int>.restore(rules, pages.snapshot())
  expect pages.assign(1, "News 2") == "news-2-2"
  expect pages.assign(1, "News") == "news-2"
}

test "a title that new rules spell differently is a new title, and its old slug redirects" {
  var pages = Registry<Int>.new(Rules.new(5))
  expect pages.assign(1, "Grün Tee") == "grun"
  (rules, slug) =
    each((Rules.new(20), "grun-tee"), (Rules.new(5, transliterations: [("ü", "ue")]), "gruen"))

  pages = Registry<Int>.restore(rules, pages.snapshot())
  expect pages.assign(1, "Grün Tee") == slug
  expect pages.resolve("grun") == Target { owner: 1, current: slug, is_redirect: true }
}

// Titles that an earlier version of the package misspelled, with the slugs that it gave them.
table Respelled | title: Str   | old_slug: Str | new_slug: Str {
  katakana      | "ｶﾞｲﾄﾞ"      | "kaito"       | "gaido"
  flags         | "Final 🇦🇺🇸🇬" | "final-usa"   | "final"
}

fn respelling_rules(reserved: [Str] = []) -> Rules {
  table = [("カ", "ka"), ("ガ", "ga"), ("イ", "i"), ("ト", "to"), ("ド", "do"), ("🇺🇸", "usa")]
  Rules.new(20, reserved, table, :skip)
}

test "a slug from an old spelling keeps its owner, whether it was saved as a row or a change" {
  sample = each(Respelled.all)
  var pages = Registry<Int>.new(respelling_rules())
  pages.apply(Change { number: 1, owner: 1, slug: sample.old_slug })
  if each(true, false) { pages = Registry<Int>.restore(pages.rules, pages.snapshot()) }

  expect pages.assign(1, sample.title) == sample.new_slug
  expect pages.assign(2, sample.old_slug) == "{sample.old_slug}-2"
  expect pages.owner_of(sample.old_slug) == 1
}

test "a restore is refused if a reserved word's new spelling is someone's slug" {
  sample = each(Respelled.all)
  rows = [Row<Int> { slug: sample.new_slug, owner: 1, is_current: true }]
  rules = respelling_rules([sample.title])
  expect Registry<Int>.restore(rules, rows) fails RestoreError { defect: :reserved, .. }
  expect Registry<Int>.restore(respelling_rules([sample.old_slug]), rows) succeeds
}

test "new rules have to allow every slug, even a redirect" {
  rows = sample_rows()
  expect Registry<Int>.restore(Rules.new(6), rows) fails RestoreError {
    slug: "admin-2",
    defect: :too_long,
  }

  expect Registry<Int>.restore(Rules.new(7, reserved: ["news-2"]), rows) fails RestoreError {
    slug: "news-2",
    defect: :reserved,
  }
}

fn expect_row_refused(extra: Row<Int>, defect: Defect) {
  expect Registry<Int>.restore(site_rules(), sample_rows() + [extra]) fails RestoreError(e)
    and e == RestoreError { slug: extra.slug, defect }
}

test "a row that isn't a slug is refused" {
  slug = each("", "Up", "-a", "a-", "a--b", "a/b", "é")
  expect_row_refused(Row { slug, owner: 3, is_current: true }, :malformed)
}

test "rows that contradict each other are refused" {
  expect_row_refused(Row { slug: "news", owner: 3, is_current: true }, :repeated)
  expect_row_refused(Row { slug: "b", owner: 1, is_current: true }, :second_current)
  expect_row_refused(Row { slug: "b", owner: 3, is_current: false }, :no_current)
  expect_row_refused(
    Row { slug: "news-3", owner: 2, is_current: false, in_place_of: "news" },
    :repeated_stem,
  )
}

test "a slug has to be a numbered form of the stem that it's in place of" {
  (slug, stem) = each(
    ("b-2", ""),
    ("b-2", "b-2"),
    ("b-2", "c"),
    ("b-2", "B"),
    ("b-2", "b-"),
    ("b-2", "bé"),
    ("b-2", "bcde"),
    ("b", "news"),
    ("b-c", "b"),
    ("b-1", "b"),
    ("b-02", "b"),
    ("b-1000000000000000000", "b"),
    ("b-99999999999999999999", "b"),
  )

  rows = [Row { slug, owner: 1, is_current: true, in_place_of: stem }]
  expect Registry<Int>.restore(Rules.new(60), rows) fails RestoreError { slug, defect: :wrong_stem }
}

test "rows can't send a title away from the slug that its owner was given for it" {
  (slug, defect) = each(("a", Defect.wrong_stem), ("b-2", Defect.repeated_stem))
  var rows: List<Row<Int>> = [
    Row { slug, owner: 1, is_current: true, in_place_of: "b" },
    Row { slug: "b", owner: 1, is_current: false },
  ]

  if each(false, true) { rows.reverse() }
  expect Registry<Int>.restore(Rules.new(60), rows) fails RestoreError { slug, defect }
}

test "a stem may be longer than the new limit, as long as its slug isn't" {
  var pages = Registry<Int>.new(Rules.new(5, reserved: ["ab-cd"]))
  expect pages.assign(1, "Ab cd") == "ab-2"
  rows = Registry<Int>.restore(Rules.new(4), pages.snapshot()).snapshot()
  pages = Registry<Int>.restore(Rules.new(5), rows)
  expect pages.assign(1, "Ab cd") == "ab-2"
}

test "a numbered row is accepted exactly when requests under some limit would issue it" {
  stems = [
    "a", "ab", "abc", "abcd", "abcde", "a-b", "a-bc", "ab-c", "ab-cd", "a-2", "a-10", "a-b-2",
  ]
  var issued = Set<(Text, Text)>()
  for stem in stems {
    for limit in stem.size..=9 {
      var pages = Registry<Int>.new(Rules.new(limit, reserved: [stem]))
      for owner in 0..12 {
        slug = pages.assign(owner, stem) catch :no_free_slug { break }
        issued.add((slug, stem))
      }
    }
  }

  rules = Rules.new(60)
  for stem in stems {
    for prefix in stems {
      for number in ["0", "1", "2", "02", "9", "10"] {
        row = Row { slug: "{prefix}-{number}", owner: 1, is_current: true, in_place_of: stem }
        expect is_accepted(rules, row) == issued.has((row.slug, stem))
      }
    }
  }
}

fn is_accepted(rules: Rules, row: Row<Int>) -> Bool {
  _ = Registry<Int>.restore(rules, [row]) catch _ { return false }
  true
}
