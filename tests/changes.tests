import bytes
import json
import slugs { Change, ChangeError, Fault, Proposal, Registry, Row, Rules }
import ./helpers { change_for, history, new_site }

test "a proposal holds its slug for nobody" {
  pages = new_site()
  for owner in [1, 2] {
    expect pages.propose(owner, "Café Hours")
      == Proposal { slug: "cafe-hours", change: Change { number: 1, owner, slug: "cafe-hours" } }
  }

  expect pages.revision == 0 and pages.resolve("cafe-hours") is none
}

test "a proposal is refused as a request would be" {
  var pages = Registry<Int>.new(Rules.new(2))
  _ = pages.assign(1, "A")
  expect pages.propose(2, "!!!") fails :empty_title
  expect pages.propose(2, "Straße") fails :no_transliteration('ß')
  expect pages.propose(2, "A") fails :no_free_slug
}

test "a return to an earlier slug is a change, and keeping the current one isn't" {
  var pages = new_site()
  _ = pages.assign(1, "Admin")
  title = each("Admin", "Admin 2")
  expect pages.propose(1, title) == Proposal { slug: "admin-2", change: none }
  _ = pages.assign(1, "Sport")
  expect pages.propose(1, title).change
    == Change { number: 3, owner: 1, slug: "admin-2", in_place_of: "admin" }
}

test "a change can be saved as JSON or as bytes" {
  (title, saved) = each(
    ("News", `{"number":1,"owner":7,"slug":"news"}`),
    ("Admin", `{"number":1,"owner":7,"slug":"admin-2","in_place_of":"admin"}`),
  )

  change = change_for(new_site(), 7, title)
  expect json.encode(change) == saved
  expect json.decode<Change<Int>>(saved) == change
  expect bytes.try_decode<Change<Int>>(bytes.encode(change)) == change
}

test "a proposal takes effect when its change is applied" {
  var pages = new_site()
  pages.apply(change_for(pages, 1, "Café Hours"))
  expect pages.revision == 1 and pages.owner_of("cafe-hours") == 1
  expect pages.propose(1, "CAFE hours!") == Proposal { slug: "cafe-hours", change: none }
  expect pages.propose(1, "!!!") fails :empty_title
  expect pages.assign(1, "CAFE hours!") == "cafe-hours"
  expect pages.assign(1, "!!!") fails :empty_title
  expect pages.revision == 1
}

test "a change that names its owner's current slug only raises the revision" {
  var pages = Registry<Int>.new(Rules.new(60))
  expect pages.assign(1, "News") == "news"
  pages.apply(Change { number: 2, owner: 1, slug: "news" })
  expect pages.revision == 2
  expect pages.snapshot() == [Row { slug: "news", owner: 1, is_current: true }]
}

test "changes are numbered in turn" {
  (_, changes) = history()
  expect changes.map(change => "{change.number} {change.slug}")
    == ["1 news", "2 news-2", "3 sport", "4 admin-2", "5 news-2"]
}

test "the loser of a race applies the winner's change, and proposes again" {
  var first = new_site(), second = new_site()
  won = change_for(first, 1, "News")
  lost = change_for(second, 2, "News")
  expect (won.number, won.slug) == (1, "news") and (lost.number, lost.slug) == (1, "news")
  first.apply(won)
  second.apply(won)
  expect second.apply(lost) fails ChangeError { number: 1, fault: :not_next(2) }
  expect second.catch_up([lost]) fails ChangeError { number: 1, fault: :parted }
  expect change_for(second, 2, "News")
    == Change { number: 2, owner: 2, slug: "news-2", in_place_of: "news" }
}

test "an ordinary request makes a proposed change stale" {
  var pages = history().0
  change = change_for(pages, 4, "Weather")
  expect change == Change { number: 6, owner: 4, slug: "weather" }
  expect pages.assign(5, "Travel") == "travel" and pages.revision == 6
  expect pages.apply(change) fails ChangeError { number: 6, fault: :not_next(7) }
  expect pages.resolve("weather") is none
}

test "only the next number is applied" {
  var pages = history().0
  number = each(Int.min_value(), -1, 0, 5, 7, Int.max_value())
  expect pages.apply(Change { number, owner: 4, slug: "weather" }) fails ChangeError {
    number,
    fault: :not_next(6),
  }
}

// Tries the change as the sixth, after the shared history.
fn expect_change_refused(owner: Int, slug: Str, in_place_of: Text?, fault: Fault) {
  var pages = history().0
  rows = pages.snapshot()
  change = Change { number: 6, owner, slug, in_place_of }
  expect pages.apply(change) fails ChangeError(e) and e == ChangeError { number: 6, fault }
  expect pages.revision == 5 and pages.snapshot() == rows
}

test "a change can't take a slug, even a redirect" {
  expect_change_refused(3, each("news", "sport"), none, :someone_elses)
}

test "a change can't add a slug that the rules forbid" {
  expect_change_refused(4, each("", "Up", "a--b", "a/b", "é"), none, :bad_slug(:malformed))
  expect_change_refused(4, "a".repeat(21), none, :bad_slug(:too_long))
  expect_change_refused(4, "admin", none, :bad_slug(:reserved))
}

test "a change can't leave rows that a restore refuses" {
  expect_change_refused(4, "news-3", each("", "sport", "news-3", "News"), :bad_slug(:wrong_stem))
  expect_change_refused(each(1, 2), "news-3", "news", :bad_slug(:repeated_stem))
}

test "a change can't alter the slug that an owner returns to" {
  expect_change_refused(2, "news-2", none, :other_stem)
  expect_change_refused(2, "sport", "news", :other_stem)
  expect_change_refused(2, "news-2-2", "news-2", :bad_slug(:repeated_stem))

  var pages = Registry<Int>.restore(Rules.new(20), history().0.snapshot())
  expect pages.apply(Change { number: 1, owner: 3, slug: "admin" }) fails ChangeError {
    number: 1,
    fault: :bad_slug(:repeated_stem),
  }
}

test "a refusal says which change, and why" {
  (fault, text) = each(
    (Fault.not_next(7), "change 6 isn't the next one, which is 7"),
    (Fault.missing, "change 6 is missing"),
    (Fault.conflicting, "change 6 differs from another with the same number"),
    (Fault.parted, "change 6 is from a history that has parted from this one"),
    (Fault.someone_elses, "change 6 has a slug that is someone else's"),
    (Fault.other_stem, "change 6 has a slug that its owner was given for another stem"),
    (Fault.bad_slug(:reserved), "change 6 has a slug that is reserved"),
  )

  expect "{ChangeError { number: 6, fault }}" == text
}
