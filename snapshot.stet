// Exports a registry as plain rows, and restores it from them.
part of slugs

// One issued slug. `in_place_of` is the stem that a numbered slug stands in for, which is how its
// owner gets it back. It can be written as JSON or bytes if Owner can.
pub data Row<Owner: Key + Copy + Owned> {
  slug: Text,
  owner: Owner,
  is_current: Bool,
  in_place_of: Text? = none,
}

pub Row<Owner: Json> is Json
pub Row<Owner: Bytes<For>> is Bytes

// The row that stopped a restore, and what's wrong with it.
pub data RestoreError { slug: Text, defect: Defect }

pub RestoreError is Shown {
  fn text(self) -> Text { "the slug \"{@slug}\" {@defect.message}" }
}

// Returns a row for every slug, in the order they were issued. The rules aren't included.
pub fn Registry.snapshot(self) -> List<Row<Owner>> {
  claim @is_described_by(result)
  claim are_consistent(result, @rules)

  @issued.map((slug, grant) => Row {
    slug,
    owner: grant.owner,
    is_current: @current[grant.owner] == slug,
    in_place_of: grant.in_place_of,
  })
}

// Rebuilds a registry from a snapshot's rows, in any order. The rules may differ from those that
// issued the slugs, as long as they allow every one. A bad row is never skipped, since its slug
// could then pass to someone else. Rows don't record a revision, so it starts again at 0.
pub fn Registry.restore(take rules: Rules, rows: [Row<Owner>]) -> Registry<Owner>
    fails RestoreError {
  claim if are_consistent(rows, old rules) { succeeds }
  claim if succeeds { are_consistent(rows, old rules) }
  claim if succeeds {
    result.is_described_by(rows) and identical(result.rules, old rules) and result.revision == 0
  }

  var issued = Map<Text, Grant<Owner>>(), current = Map<Owner, Text>()
  var numbered = Map<(Owner, Text), Text>(), numbering = Numbering.new()
  for at, row in rows {
    invariant every slug, grant in issued {
      any done in rows[..at] {
        done.slug == slug and done.owner == grant.owner and done.in_place_of == grant.in_place_of
      }
    }

    invariant every owner, slug in current {
      any done in rows[..at] {
        done.slug == slug and done.owner == owner and done.is_current
      }
    }

    invariant every done in rows[..at] { agrees_with(done, issued, current) }
    invariant every i in 0..at {
      every j in 0..i { rows[i].slug != rows[j].slug }
    }

    invariant every slug, grant in issued {
      if grant.in_place_of is some(stem) {
        stands_for(slug, stem) and numbered.get((grant.owner, stem)) == slug
      }
    }

    invariant every slug: Text {
      if numbering.skips(slug) { not is_free(slug, rules, issued) }
    }

    Row { slug, owner, is_current, in_place_of } = row
    if defect_of(slug, rules) is some(defect) { fail RestoreError { slug, defect } }
    if issued.has(slug) { fail RestoreError { slug, defect: :repeated } }
    issued[slug] = Grant { owner, in_place_of }
    numbering.record(slug, other => is_free(other, rules, issued))

    if is_current {
      if current.has(owner) { fail RestoreError { slug, defect: :second_current } }
      current[owner] = slug
    }

    if in_place_of is some(stem) {
      if not can_stand_for(slug, stem) { fail RestoreError { slug, defect: :wrong_stem } }
      if numbered.has((owner, stem)) { fail RestoreError { slug, defect: :repeated_stem } }
      numbered[(owner, stem)] = slug
    }
  }

  if rows.first_where(row => not current.has(row.owner)) is some(row) {
    fail RestoreError { slug: row.slug, defect: :no_current }
  }

  // Otherwise the stem's title would lead to the numbered slug, and not to the one that it was
  // given.
  for (owner, stem), slug in numbered {
    if has_as_stem(owner, stem, issued) { fail RestoreError { slug, defect: :repeated_stem } }
  }

  prove every row in rows {
    if row.in_place_of is some(stem) {
      stands_for(row.slug, stem)
        and numbered.get((row.owner, stem)) == row.slug
        and not has_as_stem(row.owner, stem, issued)
    }
  }

  prove every i, a in rows {
    every j in 0..i { not clash(a, rows[j]) }
  }

  Registry { rules, issued, current, numbered, numbering }
}

// Whether the rows say exactly what the registry holds.
internal spec fn Registry.is_described_by(self, rows: [Row<Owner>]) -> Bool {
  (every row in rows { agrees_with(row, @issued, @current) }) and every slug, _ in @issued {
    any row in rows { row.slug == slug }
  }
}

spec fn agrees_with<Owner: Key + Copy + Owned>(
  row: Row<Owner>,
  issued: Map<Text, Grant<Owner>>,
  current: Map<Owner, Text>,
) -> Bool {
  issued.get(row.slug) is some(grant)
    and grant.owner == row.owner
    and grant.in_place_of == row.in_place_of
    and row.is_current == (current.get(row.owner) == row.slug)
}

// Whether the rules allow every row, each numbered slug fits its stem, each owner has a current
// slug, and no two rows clash.
spec fn are_consistent<Owner: Key + Copy + Owned>(rows: [Row<Owner>], rules: Rules) -> Bool {
  (every row in rows { rules.allows(row.slug) })
    and (every row in rows {
      if row.in_place_of is some(stem) { stands_for(row.slug, stem) }
    })
    and (every row in rows {
      any other in rows { other.owner == row.owner and other.is_current }
    })
    and every i, a in rows {
      every j in 0..i { not clash(a, rows[j]) }
    }
}

spec fn clash<Owner: Key + Copy + Owned>(a: Row<Owner>, b: Row<Owner>) -> Bool {
  is_same_stem = (a.in_place_of else a.slug) == (b.in_place_of else b.slug)
  a.slug == b.slug or (a.owner == b.owner and (is_same_stem or (a.is_current and b.is_current)))
}
