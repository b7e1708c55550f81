import bytes
import json
import slugs { Change, Checkpoint, Registry, RestoreError, Row, Rules, Target, WrongRowCount }
import ./helpers { change_for, history, site_at, site_rules }

fn restored(checkpoint: Checkpoint<Int>) -> Registry<Int> {
  Registry<Int>.restore_checkpoint(site_rules(), checkpoint)
}

const saved = `{"revision":1,"row_count":1,"rows":[{"slug":"news","owner":1,"is_current":true}]}`

test "a checkpoint can be saved as JSON or as bytes" {
  checkpoint = site_at(1).checkpoint()
  expect json.encode(checkpoint) == saved
  expect json.decode<Checkpoint<Int>>(saved) == checkpoint
  expect bytes.try_decode<Checkpoint<Int>>(bytes.encode(checkpoint)) == checkpoint
}

test "a checkpoint can't be read without its count and its revision" {
  (part, damaged) =
    each((`"row_count":1,`, ""), (`"revision":1,`, ""), (`"revision":1`, `"revision":-1`))

  expect json.try_decode<Checkpoint<Int>>(saved.replace(part, damaged)) is none
}

test "a checkpoint restores at its revision, and catches up from there" {
  revision = each(0..=5)
  var pages = restored(site_at(revision).checkpoint())
  expect pages.revision == revision

  (original, changes) = history()
  pages.catch_up(changes[each(0, revision)..])
  expect pages.revision == 5 and pages.snapshot() == original.snapshot()
  expect pages.resolve("sport") == Target { owner: 2, current: "news-2", is_redirect: true }
  expect change_for(pages, 4, "News")
    == Change { number: 6, owner: 4, slug: "news-3", in_place_of: "news" }
}

test "a checkpoint that has lost a row is refused" {
  var checkpoint = site_at(3).checkpoint()
  slug = each("news", "news-2", "sport")
  checkpoint.rows.retain(row => row.slug != slug)
  expect restored(checkpoint) fails WrongRowCount { expected: 3, found: 2 }

  // A copy of another row can't make up the count.
  checkpoint.rows.push(checkpoint.rows[0])
  expect restored(checkpoint) fails RestoreError { defect: :repeated, .. }
}

test "a checkpoint that has gained a row is refused" {
  var checkpoint = site_at(1).checkpoint()
  checkpoint.rows.push(Row { slug: "weather", owner: 4, is_current: true })
  expect restored(checkpoint) fails WrongRowCount { expected: 1, found: 2 }
  expect "{WrongRowCount { expected: 1, found: 2 }}"
    == "the checkpoint was taken with 1 row, and now has 2"
}

test "a checkpoint's rows have to be allowed by the new rules" {
  rules = Rules.new(20, reserved: ["news-2"])
  expect Registry<Int>.restore_checkpoint(rules, site_at(3).checkpoint()) fails RestoreError {
    slug: "news-2",
    defect: :reserved,
  }
}

test "an export restores at revision 0, and can then be checkpointed" {
  pages = Registry<Int>.restore(site_rules(), site_at(3).snapshot())
  expect pages.revision == 0
  expect pages.resolve("news-2") == Target { owner: 2, current: "sport", is_redirect: true }
  expect change_for(restored(pages.checkpoint()), 4, "News")
    == Change { number: 1, owner: 4, slug: "news-3", in_place_of: "news" }
}

test "an export can be given the changes that it already holds" {
  var pages = Registry<Int>.restore(site_rules(), site_at(each(1..=5)).snapshot())
  (original, changes) = history()
  pages.catch_up(changes)
  expect pages.checkpoint() == original.checkpoint()
}
