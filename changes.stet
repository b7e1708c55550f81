// Splits a request in two, so that its change can be saved before the registry moves on.
part of slugs

// Makes a slug its owner's current one, and issues it if it's new. `number` is the revision that
// this leads to, and `in_place_of` is as in the slug's Row. It can be written as JSON or bytes if
// Owner can.
pub data Change<Owner: Key + Copy + Owned> {
  number: Int,
  owner: Owner,
  slug: Text,
  in_place_of: Text? = none,
}

pub Change<Owner: Json> is Json
pub Change<Owner: Bytes<For>> is Bytes

// There's no change if the slug is already the owner's current one.
pub data Proposal<Owner: Key + Copy + Owned> { slug: Text, change: Change<Owner>? }

// Returns what `assign` would do now, without doing it. The slug isn't held for the owner.
pub fn Registry.propose(self, owner: Owner, title: Str) -> Proposal<Owner> fails Refusal {
  stem = @rules.stem(title)
  if @earlier_slug(owner, stem) is some(slug) {
    if @current[owner] == slug { return Proposal { slug, change: none } }

    // The title may spell out a numbered slug, so this isn't always the title's own stem.
    return @proposal(owner, slug, @issued[slug].in_place_of)
  }

  slug = @free_slug(stem)
  in_place_of: Text? = if slug == stem { none } else { stem }
  @proposal(owner, slug, in_place_of)
}

fn Registry.proposal(
  self,
  owner: Owner,
  take slug: Text,
  take in_place_of: Text?,
) -> Proposal<Owner> {
  Proposal { slug, change: Change { number: @next_revision(), owner, slug, in_place_of } }
}

// Every edit of a registry goes through here.
fn Registry.commit(edit self, change: Change<Owner>) {
  Change { number, owner, slug, in_place_of } = change
  @revision = number
  @current[owner] = slug
  if @issued.has(slug) { return }

  @issued[slug] = Grant { owner, in_place_of }
  if in_place_of is some(stem) { @numbered[(owner, stem)] = slug }
  @numbering.record(slug, other => is_free(other, @rules, @issued))
}
