// Compares the registry with a slow, plain model, which calls none of the package's code.
import slugs { Registry, Rules }

type Owner = Int where 0 <= it <= 3
type Limit = Int where 1 <= it <= 9

// These collide with each other once they're cut or numbered.
table Title | text: Str {
  a         | "A"
  a_2       | "a 2"
  a_02      | "a 02"
  a_3       | "a-3"
  a_10      | "A 10"
  a_11      | "A 11"
  ab_cd     | "Ab, cd"
  ab_cd_ef  | "ab cd ef"
  ab_cd_eg  | "ab cd eg"
  ab_2      | "ab 2"
  new       | "New"
  nothing   | "?"
}

const reserved: List<Str> = ["new", "a-4", "ab-9", "a-12"]

// A crowd is a dozen new owners with one title, which takes the numbers to two digits.
type Step = assign(Owner, Title) | crowd(Title) | restart

data Grant { owner: Int, stem: Text, slug: Text }

// The model is a log of every request that was granted.
type Model { limit: Int, log: List<Grant> = [] }

fn cut(text: Str, size: Int) -> Text { text.first_bytes(size).trim_suffix("-") }

fn Model.owner_of(self, slug: Str) -> Int? { @log.first_where(grant => grant.slug == slug)?.owner }

fn Model.choose(self, owner: Int, stem: Str) -> Text? {
  if stem.is_empty() { return none }
  for grant in @log {
    if grant.owner == owner and (grant.stem == stem or grant.slug == stem) { return grant.slug }
  }

  var slug: Text = stem, number = 1
  while reserved.has(slug) or @owner_of(slug) is not none {
    number += 1
    room = @limit - "-{number}".size
    if room < 1 { return none }
    slug = "{cut(stem, room)}-{number}"
  }

  slug
}

fn assign_in_both(edit registry: Registry<Int>, edit model: Model, owner: Int, title: Str) {
  words = title.lower_ascii().replace(",", "").replace("?", "").replace(" ", "-")
  stem = cut(words, model.limit)
  if model.choose(owner, stem) is some(slug) {
    expect registry.assign(owner, title) == slug
    model.log.push(Grant { owner, stem, slug })
  } else if stem.is_empty() {
    expect registry.assign(owner, title) fails :empty_title
  } else {
    expect registry.assign(owner, title) fails :no_free_slug
  }
}

fn expect_same_targets(registry: Registry<Int>, model: Model) {
  for grant in model.log {
    latest = model.log.last_where(each => each.owner == grant.owner) else panic("it has a grant")
    expect registry.resolve(grant.slug) is some(target)
      and target.owner == grant.owner
      and target.current == latest.slug
      and target.is_redirect == (grant.slug != latest.slug)
  }
}

test "the registry agrees with a log of its grants" (limit: Limit, steps: [Step; 12]) {
  var registry = Registry<Int>.new(Rules.new(limit, reserved)), model = Model { limit }
  for at, step in steps {
    match step {
      :assign(owner, title) => assign_in_both(edit registry, edit model, owner, title.text)
      :crowd(title) => for member in 0..12 {
        assign_in_both(edit registry, edit model, 100 * (at + 1) + member, title.text)
      }
      :restart => registry = Registry<Int>.restore(registry.rules, registry.snapshot())
    }

    expect_same_targets(registry, model)
  }
}
