// The steps that show what catching up does.
part of slugs

spec fn is_index_of<Owner: Key + Copy + Owned>(
  by_number: Map<Int, Change<Owner>>,
  changes: [Change<Owner>],
) -> Bool {
  (every change in changes { by_number.get(change.number) == change })
    and every number, change in by_number { change.number == number and changes.has(change) }
}

// Whether it has just what the changes in a range of numbers would add.
spec fn Pending.holds(self, changes: [Change<Owner>], after: Int, last: Int) -> Bool {
  (every change in changes {
    if after < change.number <= last {
      is_for(@issued.get(change.slug), change)
        and @stems.has((change.owner, change.slug))
        and @stems.has((change.owner, change.in_place_of else change.slug))
    }
  })
    and (every slug, _ in @issued {
      any change in changes { after < change.number <= last and change.slug == slug }
    })
    and every key in @stems {
      any change in changes {
        after < change.number <= last and gives_slug_for(change, key.0, key.1)
      }
    }
}

// Checking a change beside the pending ones is the same as checking it against the list.
proof fn checks_in_turn<Owner: Key + Copy + Owned>(
  registry: Registry<Owner>,
  pending: Pending<Owner>,
  change: Change<Owner>,
  changes: [Change<Owner>],
) {
  require pending.holds(changes, registry.revision, change.number - 1)
  require every other in changes {
    if registry.revision < other.number < change.number { registry.admits_among(other, changes) }
  }

  claim if registry.fault_of(change, pending) returns fault {
    (fault is none) == registry.admits_among(change, changes)
  }
}

// And that's the same as checking it once the earlier ones have been applied.
proof fn admits_in_turn<Owner: Key + Copy + Owned>(
  start: Registry<Owner>,
  now: Registry<Owner>,
  change: Change<Owner>,
  changes: [Change<Owner>],
) {
  require now.follows(start, changes), change.number == now.revision + 1

  claim now.admits(change) == start.admits_among(change, changes)
}

proof fn follows_in_turn<Owner: Key + Copy + Owned>(
  start: Registry<Owner>,
  now: Registry<Owner>,
  next: Registry<Owner>,
  change: Change<Owner>,
  changes: [Change<Owner>],
) {
  require now.follows(start, changes), has_no_conflict(changes), changes.has(change)
  require change.number == now.revision + 1,
    now.admits(change),
    next.is_one_change_after(now, change)

  claim next.follows(start, changes)
}
