import json
import slugs { Change, ChangeError, Fault, Proposal, Registry, Rules, Target }
import ./helpers { change_for, history, new_site, site_at }

// Returns the history's changes that have these numbers.
fn picked(numbers: [Int]) -> List<Change<Int>> {
  (_, changes) = history()
  numbers.map(number => changes[number - 1])
}

// Tries the list both forward and backward.
fn expect_list_refused(
  edit pages: Registry<Int>,
  changes: [Change<Int>],
  number: Int,
  fault: Fault,
) {
  before = (pages.revision, pages.snapshot())
  list = if each(false, true) { changes.reversed() } else { copy changes }
  expect pages.catch_up(list) fails ChangeError(e) and e == ChangeError { number, fault }
  expect (pages.revision, pages.snapshot()) == before
}

test "a registry catches up in any order, and copies count once" {
  var pages = site_at(each(0..=5))
  pages.catch_up(json.decode<List<Change<Int>>>(json.encode(picked([5, 3, 1, 2, 2, 4]))))
  expect pages.revision == 5
  expect pages.resolve("sport") == Target { owner: 2, current: "news-2", is_redirect: true }
  expect pages.snapshot() == history().0.snapshot()
  expect change_for(pages, 4, "News")
    == Change { number: 6, owner: 4, slug: "news-3", in_place_of: "news" }
}

test "a list with nothing new changes nothing, even if it has gaps" {
  var pages = site_at(4)
  pages.catch_up(picked([2, 4]).first_items(each(0..=2)))
  expect pages.revision == 4 and pages.snapshot() == site_at(4).snapshot()
}

test "a gap refuses the list, naming the first missing number" {
  var pages = new_site()
  expect_list_refused(edit pages, picked([1, 2, 4, 5]), 3, :missing)
  expect_list_refused(edit pages, picked([3, 5]), 1, :missing)
  far = Change { number: Int.max_value(), owner: 4, slug: "weather" }
  expect_list_refused(edit pages, picked([1]) + [far], 2, :missing)
  expect pages.revision == 0 and pages.resolve("news") is none
}

test "two different changes with one number refuse the list, even if it has been passed" {
  var pages = site_at(each(0, 5))
  second = picked([2])[0]
  other = each(
    Change { ..second, owner: 4 },
    Change { ..second, slug: "sport" },
    Change { ..second, in_place_of: none },
  )

  expect_list_refused(edit pages, picked([1, 2, 3]) + [other], 2, :conflicting)
}

test "an old change is passed over only if its slug is its owner's already" {
  var pages = site_at(2)
  number = each(Int.min_value(), 0, 2)
  (owner, slug) = each((2, "news"), (2, "sport"), (2, "Up"))
  expect_list_refused(edit pages, picked([3]) + [Change { number, owner, slug }], number, :parted)
  pages.catch_up(picked([3]) + [Change { number, owner: 1, slug: "news" }])
  expect pages.snapshot() == site_at(3).snapshot()
}

test "a change can't take a slug that an earlier one in its list issues" {
  var pages = site_at(1)
  theft = Change { number: 4, owner: 3, slug: "sport" }
  expect_list_refused(edit pages, picked([2, 3]) + [theft], 4, :someone_elses)
  expect pages.revision == 1 and pages.slug_of(2) is none
  expect pages.assign(5, "News") == "news-2"
}

test "a change is checked against the stems of the earlier ones in its list" {
  var pages = site_at(each(0, 1, 2))
  (slug, stem, fault) = each(
    ("news-3", "news", Fault.bad_slug(:repeated_stem)),
    ("sport-2", "sport", Fault.bad_slug(:repeated_stem)),
    ("news-2-2", "news-2", Fault.bad_slug(:repeated_stem)),
    ("sport", "news", Fault.other_stem),
  )

  change = Change { number: 4, owner: 2, slug, in_place_of: stem }
  expect_list_refused(edit pages, picked([1, 2, 3]) + [change], 4, fault)
}

test "an owner can return to a numbered slug after it has been issued that slug's stem" {
  first = Change { number: 1, owner: 1, slug: "news-2-2", in_place_of: "news-2" }
  second = Change { number: 2, owner: 1, slug: "news-2", in_place_of: "news" }
  var pages = new_site()
  if each(false, true) { pages.apply(first) }
  pages.catch_up([first, second, Change { ..first, number: 3 }])
  expect pages.slug_of(1) == "news-2-2"
}

test "changes replay under any rules that allow their slugs" {
  (_, changes) = history()
  var strict = Registry<Int>.new(Rules.new(20, reserved: ["admin", "sport"]))
  expect_list_refused(edit strict, changes, 3, :bad_slug(:reserved))

  var short = Registry<Int>.new(Rules.new(6))
  expect_list_refused(edit short, changes, 4, :bad_slug(:too_long))

  var lax = Registry<Int>.new(Rules.new(each(7, 20, 60)))
  lax.catch_up(changes)
  expect lax.propose(3, "Admin") == Proposal { slug: "admin-2", change: none }
}

test "of several faults, a conflict comes first, then a parting, and then the lowest number" {
  var pages = site_at(2)
  stray = Change { number: 0, owner: 4, slug: "news" }
  strays = [1, 2, 3, 5].map(number => Change { ..stray, number })
  expect_list_refused(edit pages, strays + picked([3, 5]), 3, :conflicting)
  expect_list_refused(edit pages, strays, 1, :parted)
  expect_list_refused(edit pages, strays[2..], 3, :someone_elses)
  expect_list_refused(edit pages, strays[3..], 3, :missing)
}
