import bytes
import json
import slugs { Change, Proposal, Registry, Rules }

fn new_site() -> Registry<Int> { Registry<Int>.new(Rules.new(20, reserved: ["admin"])) }

test "a proposal holds its slug for nobody" {
  pages = new_site()
  for owner in [1, 2] {
    expect pages.propose(owner, "Café Hours")
      == Proposal { slug: "cafe-hours", change: Change { number: 1, owner, slug: "cafe-hours" } }
  }

  expect pages.revision == 0 and pages.resolve("cafe-hours") is none
}

test "a proposal is refused as a request would be" {
  var pages = Registry<Int>.new(Rules.new(2))
  _ = pages.assign(1, "A")
  expect pages.propose(2, "!!!") fails :empty_title
  expect pages.propose(2, "Straße") fails :no_transliteration('ß')
  expect pages.propose(2, "A") fails :no_free_slug
}

test "a return to an earlier slug is a change, and keeping the current one isn't" {
  var pages = new_site()
  _ = pages.assign(1, "Admin")
  title = each("Admin", "Admin 2")
  expect pages.propose(1, title) == Proposal { slug: "admin-2", change: none }
  _ = pages.assign(1, "Sport")
  expect pages.propose(1, title).change
    == Change { number: 3, owner: 1, slug: "admin-2", in_place_of: "admin" }
}

test "a change can be saved as JSON or as bytes" {
  (title, saved) = each(
    ("News", `{"number":1,"owner":7,"slug":"news"}`),
    ("Admin", `{"number":1,"owner":7,"slug":"admin-2","in_place_of":"admin"}`),
  )

  change = new_site().propose(7, title).change else panic("the owner is new")
  expect json.encode(change) == saved
  expect json.decode<Change<Int>>(saved) == change
  expect bytes.try_decode<Change<Int>>(bytes.encode(change)) == change
}
