// Compares the registry with a slow, plain model, which calls none of the package's code.
import slugs {
  AlreadyIssued, Change, ChangeError, Checkpoint, Defect, Registry, RestoreError, Rules,
}

type Owner = Int where 0 <= it <= 3
type Limit = Int where 1 <= it <= 9

// These collide with each other once they're spelled, cut or numbered.
table Title | text: Str {
  a         | "A"
  a_2       | "a 2"
  a_02      | "a 02"
  a_3       | "a-3"
  a_10      | "A 10"
  a_11      | "A 11"
  ab_cd     | "Ab, cd"
  ab_cd_ef  | "ab cd ef"
  ab_cd_eg  | "ab cd eg"
  ab_2      | "ab 2"
  new       | "New"
  nothing   | "?"
  ae        | "æ"
  ae_cd     | "æ cd"
}

// The words that may be reserved: stems, numbered slugs, and some that are both.
table Word | text: Str {
  new      | "new"
  a        | "a"
  ab_cd    | "ab-cd"
  a_2      | "a-2"
  a_3      | "a-3"
  a_4      | "a-4"
  ab_9     | "ab-9"
  a_10     | "a-10"
  a_12     | "a-12"
}

// What the table says about æ.
table Entry | replacement: Str? {
  missing   | none
  a         | "a"
  ab        | "ab"
  dropped   | ""
}

data Settings { limit: Limit, reserved: List<Word>, entry: Entry }

// Each of these restores the registry, under rules that differ in one way or not at all.
type Adjustment =
  | reserve(Word)
  | release(Word)
  | release_all
  | limit(Limit)
  | entry(Entry)
  | nothing

// A crowd is a dozen new owners with one title, which takes the numbers to two digits.
type Step = assign(Owner, Title) | crowd(Title) | reserve_now(Word) | restart(Adjustment, Bool)

data Grant { owner: Int, stem: Text, slug: Text }

// The model is a log of every request that was granted.
type Model { settings: Settings, log: List<Grant> = [], revision: Int = 0 }

// A second registry, which gets the same requests as proposals, and restarts from what it saved.
type Site { registry: Registry<Int>, checkpoint: Checkpoint<Int>, saved: List<Change<Int>> }

fn Site.new(rules: Rules) -> Site {
  registry = Registry<Int>.new(rules)
  Site { registry, checkpoint: registry.checkpoint(), saved: [] }
}

fn Site.publish(edit self, owner: Int, title: Str) -> Text {
  proposal = @registry.propose(owner, title)
  if proposal.change is some(change) {
    @saved.push(change)
    @registry.apply(change)
  }

  proposal.slug
}

fn Site.restart(edit self, rules: Rules, is_reversed: Bool) {
  var rebuilt = Registry<Int>.restore_checkpoint(rules, @checkpoint)
  rebuilt.catch_up(if is_reversed { @saved.reversed() } else { copy @saved })
  expect rebuilt.checkpoint() == @registry.checkpoint()
  @registry = rebuilt
  if is_reversed { @checkpoint = @registry.checkpoint() }
}

fn Settings.rules(self) -> Rules {
  reserved = @reserved.map(word => word.text)
  replacement = @entry.replacement else return Rules.new(@limit, reserved)
  Rules.new(@limit, reserved, [("æ", replacement)])
}

fn Settings.after(self, adjustment: Adjustment) -> Settings {
  match adjustment {
    :reserve(word) => Settings { ..self, reserved: @reserved + [word] }
    :release(word) => Settings { ..self, reserved: @reserved.filter(other => other != word) }
    :release_all => Settings { ..self, reserved: [] }
    :limit(limit) => Settings { ..self, limit }
    :entry(entry) => Settings { ..self, entry }
    :nothing => self
  }
}

fn Settings.is_reserved(self, slug: Str) -> Bool { @reserved.any(word => word.text == slug) }

fn Settings.stem(self, title: Str) -> Text {
  spelled = title.lower_ascii().replace("æ", @entry.replacement else "")
  cut(spelled.replace(",", "").replace("?", "").trim().replace(" ", "-"), @limit)
}

fn cut(text: Str, size: Int) -> Text { text.first_bytes(size).trim_suffix("-") }

fn Model.owner_of(self, slug: Str) -> Int? { @log.first_where(grant => grant.slug == slug)?.owner }

fn Model.slug_of(self, owner: Int) -> Text? { @log.last_where(grant => grant.owner == owner)?.slug }

fn Model.choose(self, owner: Int, stem: Str) -> Text? {
  if stem.is_empty() { return none }
  for grant in @log {
    if grant.owner == owner and (grant.stem == stem or grant.slug == stem) { return grant.slug }
  }

  var slug: Text = stem, number = 1
  while @settings.is_reserved(slug) or @owner_of(slug) is not none {
    number += 1
    room = @settings.limit - "-{number}".size
    if room < 1 { return none }
    slug = "{cut(stem, room)}-{number}"
  }

  slug
}

fn assign_in_all(
  edit registry: Registry<Int>,
  edit site: Site,
  edit model: Model,
  owner: Int,
  title: Str,
) {
  stem = model.settings.stem(title)
  if title.contains("æ") and model.settings.entry is :missing {
    expect registry.assign(owner, title) fails :no_transliteration('æ')
    expect site.publish(owner, title) fails :no_transliteration('æ')
  } else if model.choose(owner, stem) is some(slug) {
    expect registry.assign(owner, title) == slug
    expect site.publish(owner, title) == slug
    if model.slug_of(owner) != slug { model.revision += 1 }
    model.log.push(Grant { owner, stem, slug })
  } else if stem.is_empty() {
    expect registry.assign(owner, title) fails :empty_title
    expect site.publish(owner, title) fails :empty_title
  } else {
    expect registry.assign(owner, title) fails :no_free_slug
    expect site.publish(owner, title) fails :no_free_slug
  }
}

fn reserve_in_all(edit registry: Registry<Int>, edit site: Site, edit model: Model, word: Word) {
  as_title = word.text.upper_ascii().replace("-", " ")
  if model.owner_of(word.text) is none {
    registry.reserve(word.text)
    site.registry.reserve(as_title)
    model.settings.reserved.push(word)
  } else {
    expect registry.reserve(word.text) fails AlreadyIssued { slug } and slug == word.text
    expect site.registry.reserve(as_title) fails AlreadyIssued { slug } and slug == word.text
  }
}

// If the new rules are refused, the old ones stay.
fn restart_all(
  edit registry: Registry<Int>,
  edit site: Site,
  edit model: Model,
  adjustment: Adjustment,
  is_reversed: Bool,
) {
  next = model.settings.after(adjustment)
  rows = if is_reversed { registry.snapshot().reversed() } else { registry.snapshot() }
  registry = Registry<Int>.restore(next.rules(), rows) catch RestoreError(e) {
    expect_forbidden(e.slug, e.defect, model, next)
    return expect_no_restart(edit site, model, next)
  }

  expect model.log.all(grant => grant.slug.size <= next.limit and not next.is_reserved(grant.slug))
  site.restart(next.rules(), is_reversed)
  model.settings = next
}

fn expect_forbidden(slug: Str, defect: Defect, model: Model, next: Settings) {
  expect model.owner_of(slug) is not none
  expect (defect is :too_long and slug.size > next.limit)
    or (defect is :reserved and next.is_reserved(slug))
}

fn expect_no_restart(edit site: Site, model: Model, next: Settings) {
  site.restart(next.rules(), false) catch e {
    match e {
      RestoreError(row) => expect_forbidden(row.slug, row.defect, model, next)
      ChangeError { number, fault: :bad_slug(defect) } =>
        expect_forbidden(site.saved[number - 1].slug, defect, model, next)
      else => fail e
    }

    return
  }

  panic("the site restarted under rules that forbid one of its slugs")
}

fn expect_same_targets(registry: Registry<Int>, model: Model) {
  for grant in model.log {
    latest = model.log.last_where(each => each.owner == grant.owner) else panic("it has a grant")
    expect registry.resolve(grant.slug) is some(target)
      and target.owner == grant.owner
      and target.current == latest.slug
      and target.is_redirect == (grant.slug != latest.slug)
  }
}

fn expect_agreement(settings: Settings, steps: [Step]) {
  var registry = Registry<Int>.new(settings.rules()), model = Model { settings }
  var site = Site.new(settings.rules())
  for at, step in steps {
    match step {
      :assign(owner, title) =>
        assign_in_all(edit registry, edit site, edit model, owner, title.text)
      :crowd(title) => for member in 0..12 {
        assign_in_all(edit registry, edit site, edit model, 100 * (at + 1) + member, title.text)
      }
      :reserve_now(word) => reserve_in_all(edit registry, edit site, edit model, word)
      :restart(adjustment, is_reversed) =>
        restart_all(edit registry, edit site, edit model, adjustment, is_reversed)
    }

    expect_same_targets(registry, model)
    expect_same_targets(site.registry, model)
    expect site.registry.revision == model.revision and site.saved.size == model.revision
  }

  // A random step seldom returns to a title, so at the end every owner returns to each of its own.
  for grant in model.log {
    if model.settings.stem(grant.stem) == grant.stem {
      expect registry.assign(grant.owner, grant.stem) == grant.slug
      expect site.publish(grant.owner, grant.stem) == grant.slug
    }
  }
}

test "the registry agrees with a log of its grants" (limit: Limit, steps: [Step; 16]) {
  reserved: List<Word> = [:new, :a_4, :ab_9, :a_12]
  expect_agreement(Settings { limit, reserved, entry: :missing }, steps)
}

test "the registry agrees with the log whatever rules it starts with" (
  settings: Settings,
  steps: [Step; 16],
) {
  expect_agreement(settings, steps)
}

test "the registry agrees with the log in every short history with one change of reserved words" {
  titles = [Title.a, :a_2, :a_3]
  settings = Settings { limit: each(3, 9), reserved: [each(Word.a, Word.a_2)], entry: :missing }
  adjustment = each(Adjustment.release_all, Adjustment.reserve(:a_3))
  for first in titles {
    for second in titles {
      for third in titles {
        for owners in 0..4 {
          expect_agreement(settings, [
            :assign(0, first),
            :assign(owners % 2, second),
            :restart(adjustment, false),
            :assign(owners / 2, third),
            :restart(:nothing, true),
          ])
        }
      }
    }
  }
}

test "the registry agrees with the log when words are reserved among numbers that are taken" {
  settings = Settings { limit: each(4, 9), reserved: [:a_4], entry: :missing }
  expect_agreement(settings, [
    :assign(0, each(Title.a_3, Title.a_11)),
    :reserve_now(each(Word.all)),
    :assign(1, :a),
    :reserve_now(each(Word.all)),
    :crowd(:a),
    :restart(:nothing, true),
    :assign(2, :a),
  ])
}
