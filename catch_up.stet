// Applies a list of changes, all or none.
part of slugs

// Applies the changes that come after the revision, or refuses the whole list. It may be in any
// order, and may have copies, and changes that were applied before.
pub fn Registry.catch_up(edit self, changes: [Change<Owner>]) fails ChangeError {
  claim terminates
  claim succeeds == (old self).accepts(changes)
  claim if fails { identical(self, old self) }
  claim if succeeds {
    @follows(old self, changes) and every change in changes { change.number <= @revision }
  }

  by_number = index_by_number(changes)
  last = changes.max_by(change => change.number)?.number else return
  @check_up_to(last, changes, by_number)
  while @revision < last {
    // The list's changes up to the revision have been applied, and no others.
    invariant @follows(old self, changes) and @keeps_earlier_slugs(old self)
    decreases last - @revision

    change = by_number[@revision + 1]
    spec before = self
    proof admits_in_turn(old self, self, change, changes)
    @commit(change)
    proof follows_in_turn(old self, before, self, change, changes)
  }
}

fn index_by_number<Owner: Key + Copy + Owned>(changes: [Change<Owner>]) -> Map<Int, Change<Owner>>
    fails ChangeError {
  claim succeeds == has_no_conflict(changes)
  claim if succeeds { is_index_of(result, changes) }

  by_number = Map.of(changes, change => (change.number, change))
  if lowest_number(changes, change => by_number.get(change.number) != change) is some(number) {
    fail ChangeError { number, fault: :conflicting }
  }

  by_number
}

// Fails unless the old changes can be passed over, and the new ones applied in turn.
fn Registry.check_up_to(
  self,
  last: Int,
  changes: [Change<Owner>],
  by_number: Map<Int, Change<Owner>>,
) fails ChangeError {
  proved require is_index_of(by_number, changes)
  proved require by_number.has(last) and every change in changes { change.number <= last }

  claim succeeds == @accepts(changes)
  claim if succeeds {
    every number: Int {
      if @revision < number <= last { by_number.has(number) }
    }
  }

  if lowest_number(changes, change => @has_parted_from(change)) is some(number) {
    fail ChangeError { number, fault: :parted }
  }

  var pending = Pending<Owner> {}
  for previous in @revision..last {
    invariant pending.holds(changes, @revision, previous)
    invariant every number: Int {
      if @revision < number <= previous { by_number.has(number) }
    }

    invariant every change in changes {
      if @revision < change.number <= previous { @admits_among(change, changes) }
    }

    number = previous + 1
    change = by_number.get(number) else fail ChangeError { number, fault: :missing }
    proof checks_in_turn(self, pending, change, changes)
    if @fault_of(change, pending) is some(fault) { fail ChangeError { number, fault } }
    pending.add(change)
  }
}

// Whether a change is from before now, and yet can't be one that this registry has applied.
fn Registry.has_parted_from(self, change: Change<Owner>) -> Bool {
  change.number <= @revision and @owner_of(change.slug) != change.owner
}

// Going by number and not by position gives a list the same refusal in any order.
fn lowest_number<Owner: Key + Copy + Owned>(
  changes: [Change<Owner>],
  is_at_fault: pure fn(Change<Owner>) -> Bool,
) -> Int? {
  changes.filter(is_at_fault).min_by(change => change.number)?.number
}

// Whether a list has no conflict, parting or gap, and each new change is admitted in its turn.
internal spec fn Registry.accepts(self, changes: [Change<Owner>]) -> Bool {
  has_no_conflict(changes) and every change in changes {
    if change.number <= @revision {
      @owner_of(change.slug) == change.owner
    } else {
      @admits_among(change, changes) and every number: Int {
        if @revision < number < change.number {
          any other in changes { other.number == number }
        }
      }
    }
  }
}

spec fn has_no_conflict<Owner: Key + Copy + Owned>(changes: [Change<Owner>]) -> Bool {
  every a in changes {
    every b in changes { a.number != b.number or a == b }
  }
}

// What `admits` will say of a change, once those with lower numbers have been applied.
spec fn Registry.admits_among(self, change: Change<Owner>, changes: [Change<Owner>]) -> Bool {
  Change { number, owner, slug, in_place_of } = change
  stem = in_place_of else slug
  is_issued = @issued.has(slug)
    or any other in changes { @revision < other.number < number and other.slug == slug }
  @rules.allows(slug)
    and fits_its_stem(change)
    and (not @issued.has(slug) or is_for(@issued.get(slug), change))
    and (is_issued or @earlier_slug(owner, stem) is none)
    and every other in changes {
      if @revision < other.number < number {
        if other.slug == slug {
          other.owner == owner and other.in_place_of == in_place_of
        } else {
          is_issued or not gives_slug_for(other, owner, stem)
        }
      }
    }
}

spec fn gives_slug_for<Owner: Key + Copy + Owned>(
  change: Change<Owner>,
  owner: Owner,
  stem: Text,
) -> Bool {
  change.owner == owner and (change.slug == stem or change.in_place_of == stem)
}

// Whether this is `start` with a list's changes applied, up to this revision. It has their slugs
// and no others that are new, and an owner's current slug is the one in its latest change.
internal spec fn Registry.follows(self, start: Registry<Owner>, changes: [Change<Owner>]) -> Bool {
  identical(@rules, start.rules)
    and (@revision == start.revision
      or (start.revision < @revision and any change in changes { change.number == @revision }))
    and (every slug, grant in start.issued { @issued.get(slug) == grant })
    and (every change in changes {
      if start.revision < change.number <= @revision { is_for(@issued.get(change.slug), change) }
    })
    and (every slug, _ in @issued {
      start.issued.has(slug) or any change in changes {
        start.revision < change.number <= @revision and change.slug == slug
      }
    })
    and every owner: Owner {
      (@slug_of(owner) == start.slug_of(owner)
          and has_none_for(owner, changes, start.revision, @revision))
        or any change in changes {
          start.revision < change.number <= @revision
            and change.owner == owner
            and @slug_of(owner) == change.slug
            and has_none_for(owner, changes, change.number, @revision)
        }
    }
}

spec fn has_none_for<Owner: Key + Copy + Owned>(
  owner: Owner,
  changes: [Change<Owner>],
  after: Int,
  last: Int,
) -> Bool {
  every change in changes {
    if after < change.number <= last { change.owner != owner }
  }
}
