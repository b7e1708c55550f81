// What can be wrong with a slug that comes from saved data, whether in a row or in a change.
part of slugs

pub table Defect | message: Str {
  malformed      | "isn't lower-case letters and digits joined by single hyphens"
  too_long       | "is longer than max_length"
  reserved       | "is reserved"
  repeated       | "is listed twice"
  repeated_stem  | "is for the same stem as another of its owner's slugs"
  second_current | "is its owner's second current slug"
  no_current     | "has an owner with no current slug"
  wrong_stem     | "isn't a numbered form of the stem that it's in place of"
}

// Returns why the rules forbid a slug, if they do.
fn defect_of(slug: Str, rules: Rules) -> Defect? {
  claim (result is none) == rules.allows(slug)

  if not is_well_formed(slug) { return :malformed }
  if slug.size > rules.max_length { return :too_long }
  if rules.is_reserved(slug) { :reserved } else { none }
}
