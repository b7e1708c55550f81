// Runs one history with each kind of key as the owner.
import bytes { Bytes }
import json { Json }
import slugs { Change, ChangeError, Checkpoint, Registry, Row, Rules, Target }

data Page { site: Text, id: Int }

Page is Json
Page is Bytes

type Channel = lobby | team(Text)

Channel is Json
Channel is Bytes

// Each test passes two owners that differ as little as they can.
fn expect_kept_apart<Owner: Key + Copy + Owned + Json + Bytes<bytes.Anywhere>>(
  first: Owner,
  second: Owner,
) {
  var pages = Registry<Owner>.new(Rules.new(60))
  expect pages.assign(first, "News") == "news"
  expect pages.slug_of(second) is none
  expect pages.assign(second, "News") == "news-2"
  expect pages.assign(second, "Weather") == "weather"

  rows = pages.snapshot()
  expect json.decode<List<Row<Owner>>>(json.encode(rows)) == rows
  expect bytes.try_decode<List<Row<Owner>>>(bytes.encode(rows)) == rows

  if each(false, true) { pages = Registry<Owner>.restore(pages.rules, rows) }
  expect pages.resolve("news") == Target { owner: first, current: "news", is_redirect: false }
  expect pages.resolve("news-2") == Target { owner: second, current: "weather", is_redirect: true }
  expect pages.resolve("sport") is none
  expect pages.assign(first, "Weather") == "weather-2"
  expect pages.assign(second, "News") == "news-2"
  expect pages.assign(first, "News") == "news"

  checkpoint = pages.checkpoint()
  expect json.decode<Checkpoint<Owner>>(json.encode(checkpoint)) == checkpoint
  expect bytes.try_decode<Checkpoint<Owner>>(bytes.encode(checkpoint)) == checkpoint

  change = pages.propose(first, "Sport").change else panic("the title is new")
  expect json.decode<Change<Owner>>(json.encode(change)) == change
  expect bytes.try_decode<Change<Owner>>(bytes.encode(change)) == change

  pages = Registry<Owner>.restore_checkpoint(pages.rules, checkpoint)
  expect pages.catch_up([Change { ..change, number: 1 }]) fails ChangeError { fault: :parted, .. }
  pages.catch_up([change, change])
  theft = Change { ..change, number: change.number + 1, owner: second }
  expect pages.apply(theft) fails ChangeError { fault: :someone_elses, .. }
  expect pages.slug_of(first) == "sport"
}

test "an owner can be a record" {
  other = each(Page { site: "a", id: 2 }, Page { site: "b", id: 1 })
  expect_kept_apart(Page { site: "a", id: 1 }, other)
}

test "an owner can be a tuple" {
  expect_kept_apart<(Text, Text)>(("ab", "c"), each(("a", "bc"), ("c", "ab"), ("ab", "")))
}

test "an owner can be a variant" {
  expect_kept_apart<Channel>(:team(""), each(Channel.lobby, Channel.team("a")))
}

test "an owner can be a list" { expect_kept_apart<List<Int>>([], [0]) }

// `owner_of` then has to tell a slug whose owner is none from a slug that has no owner.
test "an owner can be optional" {
  expect_kept_apart<Int?>(none, 0)
  expect_kept_apart<Int?>(0, none)
}
