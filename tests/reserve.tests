import slugs { AlreadyIssued, Change, ChangeError, Registry, Rules, Unknown }
import ./helpers { change_for, new_site, site_rules }

test "a title with a reserved stem gets the lowest free number" {
  var pages = new_site()
  pages.reserve("shop")
  expect pages.revision == 0
  expect pages.assign(1, "Shop") == "shop-2"
  expect pages.assign(2, "Shop") == "shop-3"
  expect pages.assign(3, "Shop Guide") == "shop-guide"
  expect pages.resolve("shop") is none
}

test "a word is reserved as a title that says it would be spelled" {
  var pages = new_site()
  pages.reserve("Über Uns")
  expect pages.assign(1, "über uns") == "ueber-uns-2"
  expect pages.assign(2, "Uber uns") == "uber-uns"
  expect pages.assign(3, "Admin") == "admin-2"
}

test "numbering passes over a reserved word" {
  var pages = new_site()
  expect pages.assign(1, "News") == "news"
  expect pages.assign(2, "News") == "news-2"
  pages.reserve("news-3")
  expect pages.revision == 2
  expect pages.assign(3, "News") == "news-4"
}

test "a change is refused if its slug has been reserved since it was proposed" {
  var pages = new_site()
  change = change_for(pages, 1, "Jobs")
  expect change == Change { number: 1, owner: 1, slug: "jobs" }
  pages.reserve("JOBS")
  expect pages.apply(change) fails ChangeError { number: 1, fault: :bad_slug(:reserved) }
  expect pages.catch_up([change]) fails ChangeError { number: 1, fault: :bad_slug(:reserved) }
  expect pages.revision == 0
  expect change_for(pages, 1, "Jobs")
    == Change { number: 1, owner: 1, slug: "jobs-2", in_place_of: "jobs" }
}

test "a word that's already reserved, or can't be a slug, is harmless to reserve" {
  var pages = new_site()
  for word in ["ADMIN", "東京", "!!!", "Frequently Asked Questions", ""] { pages.reserve(word) }
  expect pages.assign(1, "Admin") == "admin-2"
  expect pages.assign(2, "Frequently Asked Questions") == "frequently-asked-que"

  // They still are once those titles have slugs.
  for word in ["Admin", "Frequently Asked Questions"] { pages.reserve(word) }
  expect pages.assign(1, "Admin") == "admin-2"
}

test "a reserved word is in the rules, and not in a checkpoint" {
  var pages = new_site()
  pages.reserve("shop")
  expect pages.checkpoint() == new_site().checkpoint()
  for at, title in ["Shop", "Shop", "Shop Guide"] { _ = pages.assign(at + 1, title) }

  var same = Registry<Int>.restore_checkpoint(pages.rules, pages.checkpoint())
  expect same.revision == 3
  expect same.assign(4, "Shop") == "shop-4"

  var forgetful = Registry<Int>.restore_checkpoint(site_rules(), pages.checkpoint())
  expect forgetful.assign(4, "Shop") == "shop"
}

test "a word isn't reserved in another registry that started with the same rules" {
  rules = site_rules()
  var first = Registry<Int>.new(rules), second = Registry<Int>.new(rules)
  first.reserve("shop")
  expect first.rules.is_reserved("shop") and not rules.is_reserved("shop")
  expect second.assign(1, "Shop") == "shop"
}

test "a word that's someone's slug can't be reserved, even if that's a redirect or numbered" {
  var pages = new_site([(1, "Shop"), (2, "Shop"), (1, "Über uns")])
  before = pages.checkpoint()
  (word, issued) = each(("SHOP", "shop"), ("Shop 2", "shop-2"), ("Über Uns!", "ueber-uns"))
  expect pages.reserve(word) fails AlreadyIssued { slug } and slug == issued
  expect not pages.rules.is_reserved(word) and not pages.rules.is_reserved(issued)
  expect Registry<Int>.restore_checkpoint(pages.rules, pages.checkpoint()).checkpoint() == before
}

test "if one of a word's spellings has been issued, the other stays free" {
  var pages = Registry<Int>.new(Rules.new(20, transliterations: [("w", "v"), ("ш", "w")]))
  (title, issued, other) = each(("www", "vvv", "www"), ("шшш", "www", "vvv"))
  expect pages.assign(1, title) == issued
  expect pages.reserve("WWW") fails AlreadyIssued { slug } and slug == issued
  expect not pages.rules.is_reserved(other)
}

test "reserving the last number that fits leaves none" {
  var pages = Registry<Int>.new(Rules.new(3))
  for owner in 1..=8 { _ = pages.assign(owner, "A") }
  pages.reserve("a-9")
  expect pages.assign(9, "A") fails :no_free_slug
}

test "a refusal to reserve a word names the slug" {
  expect "{AlreadyIssued { slug: "shop" }}" == "the slug \"shop\" has already been issued"
}

// The table below respells some of these, and drops or can't spell others.
table Piece | text: Str {
  w         | "w"
  upper_w   | "W"
  sha       | "ш"
  umlaut    | "Ü"
  dropped   | "x"
  unknown   | "東"
  space     | " "
  two       | "-2"
  three     | "-3"
}

test "reserving words is the same as listing them" (
  pieces: [(Piece, Piece?); 4],
  is_skipping: Bool,
) {
  words = pieces.map(((first, second)) => "{first.text}{second?.text else ""}")
  entries: List<(Str, Str)> = [("w", "v"), ("ш", "w"), ("ü", "ue"), ("x", ""), ("2", "3")]
  unknown: Unknown = if is_skipping { :skip } else { :refuse }
  var listed = Registry<Int>.new(Rules.new(4, words.map(word => word[..]), entries, unknown))
  var running = Registry<Int>.new(Rules.new(4, [words[0]], entries, unknown))
  for word in words[1..] { running.reserve(word) }

  titles = words + ["ш", "шш", "v", "ue"]
  for owner, title in titles + titles + titles {
    expect (running.assign(owner, title) catch e { "{e}" })
      == (listed.assign(owner, title) catch e { "{e}" })
  }
}
