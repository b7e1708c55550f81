// Splits a request in two, so that its change can be saved before the registry moves on.
part of slugs

// Makes a slug its owner's current one, and issues it if it's new. `number` is the revision that
// this leads to, and `in_place_of` is as in the slug's Row. It can be written as JSON or bytes if
// Owner can.
pub data Change<Owner: Key + Copy + Owned> {
  number: Int,
  owner: Owner,
  slug: Text,
  in_place_of: Text? = none,
}

pub Change<Owner: Json> is Json
pub Change<Owner: Bytes<For>> is Bytes

// There's no change if the slug is already the owner's current one.
pub data Proposal<Owner: Key + Copy + Owned> { slug: Text, change: Change<Owner>? }

// Why a change, or a list of them, was refused.
pub type Fault =
  | not_next(expected: Int)
  // The list has a later change, and not this one.
  | missing
  // The list has two different changes with this number.
  | conflicting
  // Its number has been passed, and its slug doesn't belong to its owner here.
  | parted
  | someone_elses
  // Its owner has the slug already, with a different `in_place_of`.
  | other_stem
  // A restore would refuse the slug's row.
  | bad_slug(Defect)

// The number of the change that was refused, and why.
pub data ChangeError { number: Int, fault: Fault }

pub ChangeError is Shown {
  fn text(self) -> Text {
    reason: Text = match @fault {
      :not_next(expected) => "isn't the next one, which is {expected}"
      :missing => "is missing"
      :conflicting => "differs from another with the same number"
      :parted => "is from a history that has parted from this one"
      :someone_elses => "has a slug that is someone else's"
      :other_stem => "has a slug that its owner was given for another stem"
      :bad_slug(defect) => "has a slug that {defect.message}"
    }

    "change {@number} {reason}"
  }
}

// Returns what `assign` would do now, without doing it. The slug isn't held for the owner.
pub fn Registry.propose(self, owner: Owner, title: Str) -> Proposal<Owner> fails Refusal {
  stem = @rules.stem(title)
  if @earlier_slug(owner, stem) is some(slug) {
    if @current[owner] == slug { return Proposal { slug, change: none } }

    // The title may spell out a numbered slug, so this isn't always the title's own stem.
    return @proposal(owner, slug, @issued[slug].in_place_of)
  }

  slug = @free_slug(stem)
  in_place_of: Text? = if slug == stem { none } else { stem }
  @proposal(owner, slug, in_place_of)
}

// Does what the request behind a change would have done, if the change is the next one.
pub fn Registry.apply(edit self, change: Change<Owner>) fails ChangeError {
  number = change.number
  expected = @next_revision()
  if number != expected { fail ChangeError { number, fault: :not_next(expected) } }
  if @fault_of(change, Pending {}) is some(fault) { fail ChangeError { number, fault } }
  @commit(change)
}

fn Registry.proposal(
  self,
  owner: Owner,
  take slug: Text,
  take in_place_of: Text?,
) -> Proposal<Owner> {
  Proposal { slug, change: Change { number: @next_revision(), owner, slug, in_place_of } }
}

// Returns what's wrong with a change, apart from its number, if it comes after the pending ones.
fn Registry.fault_of(self, change: Change<Owner>, pending: Pending<Owner>) -> Fault? {
  Change { owner, slug, in_place_of, .. } = change
  if defect_of(slug, @rules) is some(defect) { return :bad_slug(defect) }
  if (@issued.get(slug) else pending.issued.get(slug)) is some(grant) {
    if grant.owner != owner { return :someone_elses }
    return if grant.in_place_of != in_place_of { :other_stem } else { none }
  }

  if in_place_of is some(stem) and not can_stand_for(slug, stem) { return :bad_slug(:wrong_stem) }

  // A request would have got the earlier slug back, and the owner's next one still has to.
  stem = in_place_of else slug
  is_repeated = @earlier_slug(owner, stem) is not none or pending.stems.has((owner, stem))
  if is_repeated { :bad_slug(:repeated_stem) } else { none }
}

// Every edit of a registry goes through here.
fn Registry.commit(edit self, change: Change<Owner>) {
  Change { number, owner, slug, in_place_of } = change
  @revision = number
  @current[owner] = slug
  if @issued.has(slug) { return }

  @issued[slug] = Grant { owner, in_place_of }
  if in_place_of is some(stem) { @numbered[(owner, stem)] = slug }
  @numbering.record(slug, other => is_free(other, @rules, @issued))
}
