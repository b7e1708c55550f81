// The steps that show what catching up does.
part of slugs

spec fn is_index_of<Owner: Key + Copy + Owned>(
  by_number: Map<Int, Change<Owner>>,
  changes: [Change<Owner>],
) -> Bool {
  (every change in changes { by_number.get(change.number) == change })
    and every number, change in by_number { change.number == number and changes.has(change) }
}

// Whether it has just what the changes in a range of numbers would add.
spec fn Pending.holds(self, changes: [Change<Owner>], after: Int, last: Int) -> Bool {
  (every change in changes {
    if after < change.number <= last {
      is_for(@issued.get(change.slug), change)
        and @stems.has((change.owner, change.slug))
        and @stems.has((change.owner, change.in_place_of else change.slug))
    }
  })
    and (every slug, _ in @issued {
      any change in changes { after < change.number <= last and change.slug == slug }
    })
    and every key in @stems {
      any change in changes {
        after < change.number <= last and gives_slug_for(change, key.0, key.1)
      }
    }
}

// Checking a change beside the pending ones is the same as checking it against the list.
proof fn checks_in_turn<Owner: Key + Copy + Owned>(
  registry: Registry<Owner>,
  pending: Pending<Owner>,
  change: Change<Owner>,
  changes: [Change<Owner>],
) {
  require pending.holds(changes, registry.revision, change.number - 1)
  require every other in changes {
    if registry.revision < other.number < change.number { registry.admits_among(other, changes) }
  }

  claim if registry.fault_of(change, pending) returns fault {
    (fault is none) == registry.admits_among(change, changes)
  }
}

// And that's the same as checking it once the earlier ones have been applied.
proof fn admits_in_turn<Owner: Key + Copy + Owned>(
  start: Registry<Owner>,
  now: Registry<Owner>,
  change: Change<Owner>,
  changes: [Change<Owner>],
) {
  require now.follows(start, changes), change.number == now.revision + 1

  claim now.admits(change) == start.admits_among(change, changes)
}

// Applying a list's next change takes a registry one step further along it.
proof fn follows_in_turn<Owner: Key + Copy + Owned>(
  start: Registry<Owner>,
  now: Registry<Owner>,
  next: Registry<Owner>,
  change: Change<Owner>,
  changes: [Change<Owner>],
) {
  require now.follows(start, changes), has_no_conflict(changes), changes.has(change)
  require change.number == now.revision + 1,
    now.admits(change),
    next.is_one_change_after(now, change)

  claim next.follows(start, changes)
}

// Whether a log has just the changes that led from `start` to this registry.
internal spec fn Registry.is_reached_by(
  self,
  log: [Change<Owner>],
  start: Registry<Owner>,
) -> Bool {
  start.accepts(log)
    and @follows(start, log)
    and every change in log { start.revision < change.number <= @revision }
}

// That still holds when the next change is applied and added to the log.
internal proof fn log_grows<Owner: Key + Copy + Owned>(
  start: Registry<Owner>,
  now: Registry<Owner>,
  next: Registry<Owner>,
  log: [Change<Owner>],
  longer: [Change<Owner>],
  change: Change<Owner>,
) {
  require now.is_reached_by(log, start), longer == log + [change]
  require change.number == now.revision + 1, now.admits(change)
  require next.is_one_change_after(now, change)

  claim next.is_reached_by(longer, start)

  admits_in_turn(start, now, change, longer)
  follows_in_turn(start, now, next, change, longer)
  prove every other in log { start.admits_among(other, longer) }
  prove start.accepts(longer)
}

// A registry passes over the changes that led to it.
internal spec fn Registry.has_applied(self, older: [Change<Owner>]) -> Bool {
  has_no_conflict(older) and every change in older {
    change.number <= @revision and @owner_of(change.slug) == change.owner
  }
}

// A log can be replayed on a copy of its start, in any order and among older changes.
internal proof fn log_replays<Owner: Key + Copy + Owned>(
  start: Registry<Owner>,
  end: Registry<Owner>,
  replica: Registry<Owner>,
  older: [Change<Owner>],
  log: [Change<Owner>],
  received: [Change<Owner>],
) {
  require end.is_reached_by(log, start),
    start.has_applied(older),
    replica.matches_with_identical_rules(start)
  require every change in log { received.has(change) }
  require every change in received { log.has(change) or older.has(change) }

  claim replica.accepts(received) and end.follows(replica, received)
  claim every change in received { change.number <= end.revision }

  same_slugs_to_return_to(replica, start)
  prove every change in received {
    if change.number > start.revision { log.has(change) }
  }

  prove has_no_conflict(received)
  prove every change in log { start.admits_among(change, received) }
  prove every change in log { replica.admits_among(change, received) }
  prove end.follows(start, received)
}

// A list leads to only one registry.
internal proof fn replays_agree<Owner: Key + Copy + Owned>(
  start: Registry<Owner>,
  a: Registry<Owner>,
  b: Registry<Owner>,
  changes: [Change<Owner>],
) {
  require has_no_conflict(changes), a.follows(start, changes), b.follows(start, changes)
  require every change in changes { change.number <= a.revision and change.number <= b.revision }

  claim a.matches_with_identical_rules(b)

  prove a.revision == b.revision
  prove every slug, grant in a.issued { b.issued.get(slug) == grant }
  prove every slug, grant in b.issued { a.issued.get(slug) == grant }
}
