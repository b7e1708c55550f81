// Laws about several calls. This file is only here for its proofs, and users can't import it.
import ./slugs { Change, Refusal, Registry, Rules, Unknown }

pub data Request { owner: Int, title: Text }

// ## Issuing slugs

// A slug can be put in an address as it is, and can't be read there as anything but one name. This
// doesn't use `Rules.allows`, so it would catch a slip in that.
pub proof fn slug_is_safe(registry: Registry<Int>, slug: Text) {
  require registry.resolve(slug) is not none

  claim 1 <= slug.size <= registry.rules.max_length
  claim not registry.rules.is_reserved(slug)
  claim slug.percent_encode() == slug
  claim not slug.has('.') and not slug.has('/') and slug[0] != '-'
}

// The shape that README.md promises. `is_well_formed` is both the code's test and the other claims'
// term for it, so this says it again without that.
pub proof fn slug_has_its_shape(registry: Registry<Int>, slug: Text) {
  require registry.resolve(slug) is not none

  claim every at, byte in slug.bytes {
    byte is 'a'..='z' | '0'..='9'
      or (byte == '-' and 0 < at < slug.size - 1 and slug[at - 1] != '-')
  }
}

// Whatever is asked for later, a slug leads to its first owner and to that owner's current slug.
pub fn resolve_later(edit registry: Registry<Int>, slug: Text, requests: [Request]) {
  claim if (old registry).resolve(slug) is some(before) {
    registry.resolve(slug) is some(after)
      and after.owner == before.owner
      and registry.slug_of(before.owner) == after.current
      and registry.resolve(after.current)?.is_redirect == false
  }

  for request in requests {
    _ = registry.assign(request.owner, request.title) catch _ { continue }
  }
}

// Whatever is asked for in between, an owner that returns to a title gets the same slug.
pub fn return_to_title(edit registry: Registry<Int>, first: Request, between: [Request]) -> Bool {
  claim result

  slug = registry.assign(first.owner, first.title) catch _ { return true }
  for request in between {
    // No request makes the registry forget which slug the first title had.
    invariant registry.earlier_slug(first.owner, registry.rules.stem(first.title)) == slug

    _ = registry.assign(request.owner, request.title) catch _ { continue }
  }

  again = registry.assign(first.owner, first.title) catch _ { return false }
  again == slug
}

// ## Snapshots and new rules

// A snapshot can always be restored under its own rules. Every slug then leads where it did, and
// every owner has the same slugs to return to.
pub fn round_trip(registry: Registry<Int>) -> Registry<Int> {
  claim succeeds
  claim if succeeds {
    every slug: Text { result.resolve(slug) == registry.resolve(slug) }
  }

  claim if succeeds { result.has_same_slugs_to_return_to(registry) }

  change_rules(registry, registry.rules)
}

// A restored registry answers a request as the original does, with the same slug or refusal.
pub fn answer_after_restore(edit registry: Registry<Int>, request: Request) -> Bool {
  claim succeeds and result

  var restored = round_trip(registry)
  answer(edit restored, request) == answer(edit registry, request)
}

// New rules are accepted exactly when they allow every issued slug. Every slug then leads where it
// did, and every owner has the same slugs to return to.
pub fn change_rules(registry: Registry<Int>, rules: Rules) -> Registry<Int> {
  claim succeeds == every slug: Text { registry.owner_of(slug) is none or rules.allows(slug) }
  claim if succeeds { identical(result.rules, rules) }
  claim if succeeds {
    every slug: Text { result.resolve(slug) == registry.resolve(slug) }
  }

  claim if succeeds { result.has_same_slugs_to_return_to(registry) }

  rows = registry.snapshot()
  restored = Registry<Int>.restore(rules, rows)
  proof slugs.same_rows_same_answers(registry, restored, rows)
  restored
}

pub type Event = request(Request) | new_rules(Rules)

// However often the rules change in between, an owner that returns to a title gets the same slug,
// if the last rules give that title the same stem.
pub fn return_under_new_rules(
  edit registry: Registry<Int>,
  first: Request,
  between: [Event],
) -> Bool {
  claim result

  stem = registry.rules.stem(first.title) catch _ { return true }
  slug = registry.assign(first.owner, first.title) catch _ { return true }
  for event in between {
    invariant registry.earlier_slug(first.owner, stem) == slug

    match event {
      :request(request) => _ = answer(edit registry, request)
      :new_rules(rules) => registry = change_rules(registry, rules) catch _ { continue }
    }
  }

  new_stem = registry.rules.stem(first.title) catch _ { return true }
  new_stem != stem or answer(edit registry, first) == :granted(slug)
}

// A change of reserved words alone gives every title the same stem, so the law above applies.
pub fn stem_with_other_reserved_words(
  limit: slugs.MaxLength,
  table: [(Str, Str)],
  unknown: Unknown,
  reserved: ([Str], [Str]),
  title: Str,
) -> Bool {
  claim result

  before = Rules.new(limit, reserved.0, table, unknown) catch _ { return true }
  after = Rules.new(limit, reserved.1, table, unknown) catch _ { return false }
  stem = before.stem(title) catch _ { return true }
  stem == (after.stem(title) catch _ { return false })
}

// ## Registries that match

// Registries that match, with equivalent rules, resolve every slug alike.
pub proof fn resolve_alike(a: Registry<Int>, b: Registry<Int>, slug: Text) {
  require a.matches_with_equivalent_rules(b)

  claim a.resolve(slug) == b.resolve(slug)
}

// They answer a request alike, and then still match, so this goes for any run of requests. If their
// rules were identical, they still are.
pub fn answer_alike(edit a: Registry<Int>, edit b: Registry<Int>, request: Request) -> Bool {
  proved require a.matches_with_equivalent_rules(b)

  claim result and a.matches_with_equivalent_rules(b)
  claim if (old a).matches_with_identical_rules(old b) { a.matches_with_identical_rules(b) }

  proof slugs.same_slugs_to_return_to(a, b)
  answer(edit a, request) == answer(edit b, request)
}

// They accept the same changes, and the same lists of them.
pub proof fn accept_alike(a: Registry<Int>, b: Registry<Int>, changes: [Change<Int>]) {
  require a.matches_with_equivalent_rules(b)

  claim every change in changes { a.admits(change) == b.admits(change) }
  claim a.accepts(changes) == b.accepts(changes)

  slugs.same_slugs_to_return_to(a, b)
}

// ## Changes and checkpoints

// Proposing gives a request's slug or refusal, and applying its change then leaves the very same
// registry as the request would have.
pub fn propose_and_apply(edit registry: Registry<Int>, request: Request) -> ProofOnly<Bool> {
  claim succeeds and result

  var assigned = copy registry
  expected = answer(edit assigned, request)
  proposal = registry.propose(request.owner, request.title) catch e {
    return proof_only(expected == :refused(e) and identical(registry, assigned))
  }

  if proposal.change is some(change) { registry.apply(change) }
  proof_only(expected == :granted(proposal.slug) and identical(registry, assigned))
}

// A new registry that receives a site's changes, in any order and with any copies, matches that
// site, with identical rules.
pub fn rebuild_from_nothing(
  rules: Rules,
  requests: [Request],
  received: [Change<Int>],
) -> ProofOnly<Bool> {
  claim succeeds and result

  var site = Registry<Int>.new(rules)
  rebuild(edit site, Registry<Int>.new(rules), [], requests, received)
}

// So does one that's restored from any checkpoint, even if it also receives changes from before it.
pub fn rebuild_from_checkpoint(
  edit site: Registry<Int>,
  before: [Request],
  since: [Request],
  received: [Change<Int>],
) -> ProofOnly<Bool> {
  claim succeeds and result

  older = publish_all(edit site, before)
  checkpoint = site.checkpoint()
  replica = Registry<Int>.restore_checkpoint(site.rules, checkpoint)
  proof slugs.same_rows_same_answers(replica, site, checkpoint.rows)
  rebuild(edit site, replica, older, since, received)
}

// A checkpoint is refused if any one of its rows is taken out.
pub fn lose_row(registry: Registry<Int>, rules: Rules, at: Size) -> Bool {
  claim result

  var checkpoint = registry.checkpoint()
  if at >= checkpoint.rows.size { return true }
  _ = checkpoint.rows.remove(at)
  _ = Registry<Int>.restore_checkpoint(rules, checkpoint) catch _ { return true }
  false
}

// ## Reserving a word

// Reserving the last of some words is the same as restoring a checkpoint under rules that list them
// all, and is refused just when that is. The earlier words may have been reserved in either way.
pub fn reserve_as_if_listed(
  edit registry: Registry<Int>,
  table: [(Str, Str)],
  unknown: Unknown,
  words: [Str],
) -> ProofOnly<Bool> {
  claim result

  limit = registry.rules.max_length
  word = words.last() else return proof_only(true)
  shorter = Rules.new(limit, words[..words.size - 1], table, unknown) catch _ {
    return proof_only(true)
  }

  longer = Rules.new(limit, words, table, unknown) catch _ { return proof_only(false) }
  spec has_other_rules = not registry.rules.is_equivalent_to(shorter)
  checkpoint = registry.checkpoint()
  is_accepted = try_reserve(edit registry, word)
  listed = Registry<Int>.restore_checkpoint(longer, checkpoint) catch _ {
    return proof_only(has_other_rules or not is_accepted)
  }

  proof slugs.same_rows_same_answers(registry, listed, checkpoint.rows)
  proof_only(has_other_rules or (is_accepted and registry.matches_with_equivalent_rules(listed)))
}

// Whatever word is given, no address breaks, no title is respelled, and the site can start again.
pub fn reserve_any_word(edit registry: Registry<Int>, word: Str, title: Str) {
  claim succeeds
  claim every slug: Text { registry.resolve(slug) == (old registry).resolve(slug) }
  claim if (old registry).rules.stem(title) returns stem { registry.rules.stem(title) == stem }

  _ = try_reserve(edit registry, word)
  _ = Registry<Int>.restore_checkpoint(registry.rules, registry.checkpoint())
}

// Once a word is accepted, no request puts anything at its address.
pub fn stay_reserved(edit registry: Registry<Int>, word: Str, requests: [Request]) {
  claim if succeeds { registry.resolve(word.lower_ascii()) is none }

  registry.reserve(word)
  for request in requests { _ = answer(edit registry, request) }
}

// ## Other types of owner

pub data Page { site: Text, id: Int }

// Generic code is proved for the types that the package gives it, so these add a text, a record and
// a tuple to Int.
pub fn with_text_owner(rules: Rules, owner: Text, title: Str) -> Bool {
  claim if succeeds { result }

  is_found_after_restore(rules, owner, title)
    and is_found_after_change(rules, owner, title)
    and is_found_after_reserving(rules, owner, title)
}

pub fn with_record_owner(rules: Rules, owner: Page, title: Str) -> Bool {
  claim if succeeds { result }

  is_found_after_restore(rules, owner, title)
    and is_found_after_change(rules, owner, title)
    and is_found_after_reserving(rules, owner, title)
}

pub fn with_tuple_owner(rules: Rules, owner: (Text, Int), title: Str) -> Bool {
  claim if succeeds { result }

  is_found_after_restore(rules, owner, title)
    and is_found_after_change(rules, owner, title)
    and is_found_after_reserving(rules, owner, title)
}

// ## Helpers

type Answer = granted(Text) | refused(Refusal)

fn answer(edit registry: Registry<Int>, request: Request) -> Answer {
  :granted(registry.assign(request.owner, request.title) catch e { return :refused(e) })
}

// Has a site publish more requests, and a replica catch up on what it received. Returns whether
// they then match, or true if what was received lacks one of the new changes or has a stray one.
fn rebuild(
  edit site: Registry<Int>,
  take replica: Registry<Int>,
  older: [Change<Int>],
  requests: [Request],
  received: [Change<Int>],
) -> ProofOnly<Bool> {
  proved require replica.matches_with_identical_rules(site) and site.has_applied(older)

  claim succeeds and result

  saved = publish_all(edit site, requests)
  has_all = saved.all(change => received.has(change))
  has_no_others = received.all(change => saved.has(change) or older.has(change))
  if not (has_all and has_no_others) { return proof_only(true) }

  proof slugs.log_replays(old site, site, replica, older, saved, received)
  replica.catch_up(received)
  proof slugs.replays_agree(old replica, replica, site, received)
  proof_only(replica.matches_with_identical_rules(site))
}

// Proposes and applies each request, and returns the changes.
fn publish_all(edit site: Registry<Int>, requests: [Request]) -> List<Change<Int>> {
  claim succeeds and site.is_reached_by(result, old site)

  var saved = List<Change<Int>>()
  for request in requests {
    // What's been saved is always enough to rebuild the site.
    invariant site.is_reached_by(saved, old site)

    proposal = site.propose(request.owner, request.title) catch _ { continue }
    change = proposal.change else continue
    spec before = site
    spec shorter = saved
    site.apply(change)
    saved.push(change)
    proof slugs.log_grows(old site, before, site, shorter, saved, change)
  }

  saved
}

fn try_reserve(edit registry: Registry<Int>, word: Str) -> Bool {
  registry.reserve(word) catch _ { return false }
  true
}

fn is_found_after_restore<Owner: Key + Copy + Owned>(
  rules: Rules,
  owner: Owner,
  title: Str,
) -> Bool {
  var registry = Registry<Owner>.new(rules)
  slug = registry.assign(owner, title)
  Registry<Owner>.restore(rules, registry.snapshot()).resolve(slug)?.owner == owner
}

fn is_found_after_change<Owner: Key + Copy + Owned>(
  rules: Rules,
  owner: Owner,
  title: Str,
) -> Bool {
  claim if succeeds { result }

  var site = Registry<Owner>.new(rules)
  var replica = Registry<Owner>.restore_checkpoint(rules, site.checkpoint())
  change = site.propose(owner, title).change else return false
  site.apply(change)
  replica.catch_up([change])
  site.owner_of(change.slug) == owner and replica.owner_of(change.slug) == owner
}

fn is_found_after_reserving<Owner: Key + Copy + Owned>(
  rules: Rules,
  owner: Owner,
  title: Str,
) -> Bool {
  claim if succeeds { result }

  var registry = Registry<Owner>.new(rules)
  slug = registry.assign(owner, title)
  registry.reserve(title) catch _ {}
  registry.owner_of(slug) == owner
}
