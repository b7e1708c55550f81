test "a title becomes a slug that leads to its owner" {
  var pages = Registry<Int>.new(Rules.new(60))
  expect pages.assign(1, "Café Opening Hours") == "cafe-opening-hours"
  expect pages.slug_of(1) == "cafe-opening-hours" and pages.slug_of(2) is none
  expect pages.resolve("cafe-opening-hours")
    == Target { owner: 1, current: "cafe-opening-hours", is_redirect: false }
  expect pages.resolve(each("", "cafe", "Cafe-Opening-Hours")) is none
}

test "every old slug redirects straight to the current one" {
  var channels = Registry<Text>.new(Rules.new(60))
  for title in ["One", "Two", "Three"] { _ = channels.assign("c7", title) }
  expect channels.resolve(each("one", "two"))
    == Target { owner: "c7", current: "three", is_redirect: true }
}

test "an owner that returns to a title gets its slug back" {
  var pages = Registry<Int>.new(Rules.new(60))
  for title in ["One", "Two", "One"] { _ = pages.assign(1, title) }
  expect pages.resolve("one") == Target { owner: 1, current: "one", is_redirect: false }
  expect pages.resolve("two") == Target { owner: 1, current: "one", is_redirect: true }
}

test "a refused title changes nothing" {
  var pages = Registry<Int>.new(Rules.new(2, reserved: ["me"]))
  _ = pages.assign(1, "A")
  _ = pages.assign(2, "B")
  before = copy pages
  owner = each(2, 3)
  expect pages.assign(owner, "?!") fails :empty_title
  expect pages.assign(owner, "Straße") fails :no_transliteration('ß')
  expect pages.assign(owner, "A") fails :no_free_slug
  expect pages.assign(owner, "Menu") fails :no_free_slug
  expect pages.issued == before.issued and pages.current == before.current
  expect pages.revision == before.revision
}

test "the revision goes up whenever an owner's current slug is set or changed" {
  var pages = Registry<Int>.new(Rules.new(60))
  expect pages.revision == 0
  requests = [(1, "One", 1), (1, "ONE!", 1), (2, "One", 2), (1, "Two", 3), (1, "One", 4)]
  for (owner, title, revision) in requests {
    _ = pages.assign(owner, title)
    expect pages.revision == revision
  }

  expect Registry<Int>.restore(pages.rules, pages.snapshot()).revision == 0
}

test "a slug that's taken, a redirect or reserved gets the lowest free number" {
  var pages = Registry<Int>.new(Rules.new(60, reserved: ["admin", "news-3"]))
  expect pages.assign(1, "News") == "news"
  expect pages.assign(1, "Admin") == "admin-2"
  expect pages.assign(2, "News") == "news-2"
  expect pages.assign(3, "News 4") == "news-4"
  expect pages.assign(4, "NEWS!") == "news-5"
  expect pages.assign(5, "News 2") == "news-2-2"
}

test "styled letters spell a reserved word as plain ones do" {
  var pages = Registry<Int>.new(Rules.new(60, reserved: ["admin"]))
  expect pages.assign(1, "Ⓐdmin") == "admin-2"
}

test "the stem is shortened as the number grows, until nothing of it would be left" {
  var pages = Registry<Int>.new(Rules.new(4))
  slugs = List.filled_by(99, owner => pages.assign(owner, "News"))
  expect [slugs[0], slugs[1], slugs[8], slugs[9], slugs[98]]
    == ["news", "ne-2", "ne-9", "n-10", "n-99"]
  expect pages.assign(99, "News") fails :no_free_slug
  expect pages.assign(50, "News") == "n-51"
}

test "an owner that returns to a title gets its numbered slug back" {
  var pages = Registry<Int>.new(Rules.new(60))
  _ = pages.assign(1, "News")
  expect pages.assign(2, "News") == "news-2"
  _ = pages.assign(2, "Weather")
  expect pages.assign(3, "News") == "news-3"
  expect pages.assign(2, each("News", "news?", "News 2")) == "news-2"
}

test "renaming between old titles leaves nothing behind but the revision" {
  var pages = Registry<Int>.new(Rules.new(60, reserved: ["admin"]))
  for title in ["Admin", "News"] { _ = pages.assign(1, title) }
  before = copy pages
  for title in ["Admin", "News", "Admin", "News"] {
    change = pages.propose(1, title).change else panic("the title differs")
    if each(false, true) { pages.apply(change) } else { pages.catch_up([change]) }
  }

  expect pages.issued == before.issued and pages.current == before.current
  expect pages.numbered == before.numbered and pages.revision == 6
}

test "an edit beyond the length limit keeps the slug" {
  var pages = Registry<Int>.new(Rules.new(7))
  _ = pages.assign(1, "Opening Hours")
  expect pages.assign(2, "Opening Night") == "openi-2"
  expect pages.assign(2, "Opening Day") == "openi-2"
}

// Trying each number in turn would take 300 million lookups.
test "many owners with one title, or with titles that are cut alike, are numbered quickly" {
  var pages = Registry<Int>.new(Rules.new(9))
  for owner in 0..50_000 {
    _ = pages.assign(owner, "Post {(owner / 2).to_radix(36, 4)}")
  }

  // Of the 25,000 that need a number, 160 get one digit, after post-00 to post-0j.
  expect pages.slug_of(49_999) == "pos-{9 + 25_000 - 160}"
}

test "the limit can be a single character, or as large as an Int" {
  var tiny = Registry<Int>.new(Rules.new(1)), roomy = Registry<Int>.new(Rules.new(Int.max_value()))
  expect tiny.assign(1, "A b") == "a"
  expect tiny.assign(2, "A") fails :no_free_slug
  expect roomy.assign(1, "A b") == "a-b"
  expect roomy.assign(2, "A b") == "a-b-2"
}
