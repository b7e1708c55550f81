// Splits a request in two, so that its change can be saved before the registry moves on.
part of slugs

// Makes a slug its owner's current one, and issues it if it's new. `number` is the revision that
// this leads to, and `in_place_of` is as in the slug's Row. It can be written as JSON or bytes if
// Owner can.
pub data Change<Owner: Key + Copy + Owned> {
  number: Int,
  owner: Owner,
  slug: Text,
  in_place_of: Text? = none,
}

pub Change<Owner: Json> is Json
pub Change<Owner: Bytes<For>> is Bytes

// There's no change if the slug is already the owner's current one.
pub data Proposal<Owner: Key + Copy + Owned> { slug: Text, change: Change<Owner>? }

// Returns what `assign` would do now, without doing it. The slug isn't held for the owner.
pub fn Registry.propose(self, owner: Owner, title: Str) -> Proposal<Owner> fails Refusal {
  claim terminates
  claim if succeeds { (result.change is none) == (@slug_of(owner) == result.slug) }

  // A proposed change can always be applied.
  claim if succeeds and result.change is some(change) {
    change.owner == owner
      and change.slug == result.slug
      and change.number == @revision + 1
      and @admits(change)
  }

  stem = @rules.stem(title)
  if @earlier_slug(owner, stem) is some(slug) {
    if @current[owner] == slug { return Proposal { slug, change: none } }

    // The title may spell out a numbered slug, so this isn't always the title's own stem.
    return @proposal(owner, slug, @issued[slug].in_place_of)
  }

  slug = @free_slug(stem)
  in_place_of: Text? = if slug == stem { none } else { stem }
  @proposal(owner, slug, in_place_of)
}

// Does what the request behind a change would have done, if the change is the next one.
pub fn Registry.apply(edit self, change: Change<Owner>) fails ChangeError {
  claim if change.number != old @revision + 1 {
    fails ChangeError { fault: :not_next(expected), .. } and expected == old @revision + 1
  } else {
    succeeds == (old self).admits(change)
  }

  claim if succeeds { @is_one_change_after(old self, change) } else { identical(self, old self) }

  number = change.number
  expected = @next_revision()
  if number != expected { fail ChangeError { number, fault: :not_next(expected) } }

  // This change comes alone, so no earlier ones are waiting to be applied.
  if @fault_of(change, Pending {}) is some(fault) { fail ChangeError { number, fault } }
  @commit(change)
}

fn Registry.proposal(
  self,
  owner: Owner,
  take slug: Text,
  take in_place_of: Text?,
) -> Proposal<Owner> {
  Proposal { slug, change: Change { number: @next_revision(), owner, slug, in_place_of } }
}

// Every request and change edits the registry through here.
fn Registry.commit(edit self, change: Change<Owner>) {
  proved require change.number == @revision + 1 and @admits(change)

  claim @is_one_change_after(old self, change)
  claim @keeps_earlier_slugs(old self)

  Change { number, owner, slug, in_place_of } = change
  @revision = number
  @current[owner] = slug
  if @issued.has(slug) { return }

  @issued[slug] = Grant { owner, in_place_of }
  if in_place_of is some(stem) { @numbered[(owner, stem)] = slug }
  @numbering.record(slug, other => is_free(other, @rules, @issued))
}

// Whether the rules allow a change's slug, and it's either its owner's already, for the same stem,
// or is nobody's and fits a stem that its owner has no slug for.
internal spec fn Registry.admits(self, change: Change<Owner>) -> Bool {
  @rules.allows(change.slug) and fits_its_stem(change) and match @issued.get(change.slug) {
    some(grant) => is_for(grant, change)
    none => @earlier_slug(change.owner, change.in_place_of else change.slug) is none
  }
}

spec fn fits_its_stem<Owner: Key + Copy + Owned>(change: Change<Owner>) -> Bool {
  if change.in_place_of is some(stem) { stands_for(change.slug, stem) } else { true }
}

spec fn is_for<Owner: Key + Copy + Owned>(grant: Grant<Owner>?, change: Change<Owner>) -> Bool {
  grant is some(held) and held.owner == change.owner and held.in_place_of == change.in_place_of
}

// Whether the change's slug is now issued and current, and nothing else differs from before.
internal spec fn Registry.is_one_change_after(
  self,
  before: Registry<Owner>,
  change: Change<Owner>,
) -> Bool {
  identical(@rules, before.rules)
    and @revision == change.number
    and is_for(@issued.get(change.slug), change)
    and @slug_of(change.owner) == change.slug
    and (every slug: Text {
      slug == change.slug or @issued.get(slug) == before.issued.get(slug)
    })
    and every owner: Owner {
      owner == change.owner or @slug_of(owner) == before.slug_of(owner)
    }
}
