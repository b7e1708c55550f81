// Applies a list of changes, all or none.
part of slugs

// What the earlier changes in a list would add to the registry. With this, the whole list is
// checked before any of it is applied, and the registry is never copied.
data Pending<Owner: Key + Copy + Owned> {
  issued: Map<Text, Grant<Owner>> = Map(),
  // The stems for which `earlier_slug` would find a slug.
  stems: Set<(Owner, Text)> = Set(),
}

fn Pending.add(edit self, change: Change<Owner>) {
  Change { owner, slug, in_place_of, .. } = change
  @issued[slug] = Grant { owner, in_place_of }
  @stems.add((owner, slug))
  if in_place_of is some(stem) { @stems.add((owner, stem)) }
}

// Applies the changes that come after the revision, or refuses the whole list. It may be in any
// order, and may have copies, and changes that were applied before.
pub fn Registry.catch_up(edit self, changes: [Change<Owner>]) fails ChangeError {
  by_number = Map.of(changes, change => (change.number, change))
  if lowest_number(changes, change => by_number[change.number] != change) is some(number) {
    fail ChangeError { number, fault: :conflicting }
  }

  if lowest_number(changes, change => @has_parted_from(change)) is some(number) {
    fail ChangeError { number, fault: :parted }
  }

  last = changes.max_by(change => change.number)?.number else return
  var pending = Pending<Owner> {}
  for previous in @revision..last {
    number = previous + 1
    change = by_number.get(number) else fail ChangeError { number, fault: :missing }
    if @fault_of(change, pending) is some(fault) { fail ChangeError { number, fault } }
    pending.add(change)
  }

  while @revision < last { @commit(by_number[@revision + 1]) }
}

// Whether a change is from before now, and yet can't be one that this registry has applied.
fn Registry.has_parted_from(self, change: Change<Owner>) -> Bool {
  change.number <= @revision and @owner_of(change.slug) != change.owner
}

// Going by number and not by position gives a list the same refusal in any order.
fn lowest_number<Owner: Key + Copy + Owned>(
  changes: [Change<Owner>],
  is_at_fault: pure fn(Change<Owner>) -> Bool,
) -> Int? {
  changes.filter(is_at_fault).min_by(change => change.number)?.number
}
