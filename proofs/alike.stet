// The steps that show when two registries give the same answers.
part of slugs

// Two registries that hold the same rows give the same answers, whatever their rules.
internal proof fn same_rows_same_answers<Owner: Key + Copy + Owned>(
  a: Registry<Owner>,
  b: Registry<Owner>,
  rows: [Row<Owner>],
) {
  require a.is_described_by(rows), b.is_described_by(rows)

  claim every slug: Text { a.owner_of(slug) == b.owner_of(slug) }
  claim every owner: Owner { a.slug_of(owner) == b.slug_of(owner) }
  claim a.has_same_slugs_to_return_to(b)
  claim if identical(a.rules, b.rules) and a.revision == b.revision {
    a.matches_with_identical_rules(b)
  }

  claim if a.rules.is_equivalent_to(b.rules) and a.revision == b.revision {
    a.matches_with_equivalent_rules(b)
  }

  prove every slug, grant in a.issued { b.issued.get(slug) == grant }
  prove every slug, grant in b.issued { a.issued.get(slug) == grant }
  prove every key, slug in a.numbered { b.numbered.get(key) == slug }
  prove every key, slug in b.numbered { a.numbered.get(key) == slug }
}

// The slugs that owners return to follow from the issued ones.
internal proof fn same_slugs_to_return_to<Owner: Key + Copy + Owned>(
  a: Registry<Owner>,
  b: Registry<Owner>,
) {
  require a.matches_with_equivalent_rules(b)

  claim a.has_same_slugs_to_return_to(b)

  prove every key, slug in a.numbered { b.numbered.get(key) == slug }
  prove every key, slug in b.numbered { a.numbered.get(key) == slug }
}
