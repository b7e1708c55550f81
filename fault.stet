// Checks a change before it's applied, whether it comes alone or in a list.
part of slugs

// Why a change, or a list of them, was refused.
pub type Fault =
  | not_next(expected: Int)
  // The list has a later change, and not this one.
  | missing
  // The list has two different changes with this number.
  | conflicting
  // Its number has been passed, and its slug doesn't belong to its owner here.
  | parted
  | someone_elses
  // Its owner has the slug already, with a different `in_place_of`.
  | other_stem
  // A restore would refuse the slug's row.
  | bad_slug(Defect)

// The number of the change that was refused, and why.
pub data ChangeError { number: Int, fault: Fault }

pub ChangeError is Shown {
  fn text(self) -> Text {
    reason: Text = match @fault {
      :not_next(expected) => "isn't the next one, which is {expected}"
      :missing => "is missing"
      :conflicting => "differs from another with the same number"
      :parted => "is from a history that has parted from this one"
      :someone_elses => "has a slug that is someone else's"
      :other_stem => "has a slug that its owner was given for another stem"
      :bad_slug(defect) => "has a slug that {defect.message}"
    }

    "change {@number} {reason}"
  }
}

// What the earlier changes in a list would add to the registry. With this, the whole list is
// checked before any of it is applied, and the registry is never copied.
data Pending<Owner: Key + Copy + Owned> {
  issued: Map<Text, Grant<Owner>> = Map(),
  // The stems for which `earlier_slug` would find a slug.
  stems: Set<(Owner, Text)> = Set(),
}

fn Pending.add(edit self, change: Change<Owner>) {
  Change { owner, slug, in_place_of, .. } = change
  @issued[slug] = Grant { owner, in_place_of }
  @stems.add((owner, slug))
  if in_place_of is some(stem) { @stems.add((owner, stem)) }
}

// Returns what's wrong with a change, apart from its number, if it comes after the pending ones.
fn Registry.fault_of(self, change: Change<Owner>, pending: Pending<Owner>) -> Fault? {
  Change { owner, slug, in_place_of, .. } = change
  if defect_of(slug, @rules) is some(defect) { return :bad_slug(defect) }
  if (@issued.get(slug) else pending.issued.get(slug)) is some(grant) {
    if grant.owner != owner { return :someone_elses }
    return if grant.in_place_of != in_place_of { :other_stem } else { none }
  }

  if in_place_of is some(stem) and not can_stand_for(slug, stem) { return :bad_slug(:wrong_stem) }

  // A request would have got the earlier slug back, and the owner's next one still has to.
  stem = in_place_of else slug
  is_repeated = @earlier_slug(owner, stem) is not none or pending.stems.has((owner, stem))
  if is_repeated { :bad_slug(:repeated_stem) } else { none }
}
