test "a title becomes a slug that leads to its owner" {
  var pages = Registry<Int>.new(Rules.new(60))
  expect pages.assign(1, "Café Opening Hours") == "cafe-opening-hours"
  expect pages.slug_of(1) == "cafe-opening-hours" and pages.slug_of(2) is none
  expect pages.resolve("cafe-opening-hours")
    == Target { owner: 1, current: "cafe-opening-hours", is_redirect: false }
  expect pages.resolve(each("", "cafe", "Cafe-Opening-Hours")) is none
}

test "every old slug redirects straight to the current one" {
  var channels = Registry<Text>.new(Rules.new(60))
  for title in ["One", "Two", "Three"] { _ = channels.assign("c7", title) }
  expect channels.resolve(each("one", "two"))
    == Target { owner: "c7", current: "three", is_redirect: true }
}

test "an owner that returns to a title gets its slug back" {
  var pages = Registry<Int>.new(Rules.new(60))
  for title in ["One", "Two", "One"] { _ = pages.assign(1, title) }
  expect pages.resolve("one") == Target { owner: 1, current: "one", is_redirect: false }
  expect pages.resolve("two") == Target { owner: 1, current: "one", is_redirect: true }
}

test "a refused title changes nothing" {
  var pages = Registry<Int>.new(Rules.new(2, reserved: ["me"]))
  _ = pages.assign(1, "A")
  _ = pages.assign(2, "B")
  before = copy pages
  owner = each(2, 3)
  expect pages.assign(owner, "?!") fails :empty_title
  expect pages.assign(owner, "Straße") fails :no_transliteration('ß')
  expect pages.assign(owner, "A") fails :no_free_slug
  expect pages.assign(owner, "Menu") fails :no_free_slug
  expect pages.issued == before.issued and pages.current == before.current
}
