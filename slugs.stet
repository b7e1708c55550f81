// Turns titles into short, readable, unique slugs, and remembers them through renames, so that
// every slug ever issued still leads straight to its original owner.

pub module

must only panic explicitly

part catch_up, changes, checkpoint, defect, fault, reserve, snapshot, proofs/alike, proofs/replay

import bytes { Bytes }
import json { Json }
import ./numbering { Numbering, can_stand_for, stands_for }
import ./rules
import ./shape { is_numbered_from, is_well_formed, number_in }
import ./spelling

pub type Rules = rules.Rules
pub type MaxLength = rules.MaxLength
pub type Unknown = spelling.Unknown
pub type TableError = spelling.TableError
pub type Refusal = rules.Refusal

// How many times an owner's current slug has been set or changed.
pub type Revision = Int where it >= 0

// Where a slug leads. `is_redirect` says that the slug isn't the owner's current one.
pub data Target<Owner: Key + Copy + Owned> { owner: Owner, current: Text, is_redirect: Bool }

// `in_place_of` is the stem that was taken or reserved, if the slug had to be numbered.
data Grant<Owner: Key + Copy + Owned> { owner: Owner, in_place_of: Text? }

// An old slug points at its owner and not at a newer slug, so redirects never form a chain.
pub type Registry<Owner: Key + Copy + Owned> {
  pub readonly rules: Rules,
  pub readonly revision: Revision = 0,
  issued: Map<Text, Grant<Owner>>,
  current: Map<Owner, Text>,
  // Finds a numbered slug by its owner and the stem that it's in place of.
  numbered: Map<(Owner, Text), Text>,
  numbering: Numbering,
}
  claim every slug, grant in @issued { @rules.allows(slug) and @current.has(grant.owner) }
  claim every owner, slug in @current { @issued.get(slug)?.owner == owner }
  claim every key, slug in @numbered {
    @issued.get(slug) is some(grant) and grant.owner == key.0 and grant.in_place_of == key.1
  }
  claim every slug, grant in @issued {
    if grant.in_place_of is some(stem) { @numbered.get((grant.owner, stem)) == slug }
  }
  // A numbered slug fits its stem, and is its owner's only slug for that stem.
  claim every slug, grant in @issued {
    if grant.in_place_of is some(stem) {
      stands_for(slug, stem) and not has_as_stem(grant.owner, stem, @issued)
    }
  }
  // The search for a number never skips one that's free.
  claim every slug: Text {
    if @numbering.skips(slug) { not is_free(slug, @rules, @issued) }
  }
  // No slug passes to someone else, even by a method that's added later.
  claim every pub method {
    every slug: Text {
      if (old self).owner_of(slug) is some(first) { @owner_of(slug) == first }
    }
  }
  // Nor does an owner lose the slug that it would return to.
  claim every pub method { @keeps_earlier_slugs(old self) }

pub fn Registry.new(take rules: Rules) -> Registry<Owner> {
  claim identical(result.rules, old rules) and result.revision == 0
  claim every slug: Text { result.owner_of(slug) is none }

  Registry { rules, issued: Map(), current: Map(), numbered: Map(), numbering: Numbering.new() }
}

// Gives an owner the slug for a title, and returns it. If the owner already has a slug, this is a
// rename, and the old one becomes a redirect.
pub fn Registry.assign(edit self, owner: Owner, title: Str) -> Text fails Refusal {
  claim terminates

  // A title that can be spelled gets the owner's earlier slug, or else its stem if that's free, or
  // else the lowest number that is. It's refused only if no number that fits is free. Any other
  // title is refused, and not for lack of a number.
  claim if @rules.stem(title) returns stem {
    if (old self).earlier_slug(owner, stem) is some(earlier) {
      succeeds and result == earlier
    } else if (old self).is_available(stem) {
      succeeds and result == stem
    } else if succeeds {
      (old self).is_lowest_available(result, stem)
    } else {
      fails :no_free_slug and (old self).has_no_number_for(stem)
    }
  } else {
    fails :empty_title | :no_transliteration(_)
  }

  // No title gets a slug that's unrelated to it, whatever rows the registry was restored from.
  claim if succeeds {
    result == @rules.stem(title) or stands_for(result, @rules.stem(title))
  }

  // The slug is recorded, and nothing else changes.
  claim if succeeds { @has_assigned(old self, owner, @rules.stem(title), result) }
  claim if succeeds {
    @differs_only_for(old self, owner, result)
  } else {
    identical(self, old self)
  }

  Proposal { slug, change } = @propose(owner, title)
  if change is some(needed) { @commit(needed) }
  slug
}

// Returns where a slug leads, or none if it was never issued. The slug has to match exactly.
pub fn Registry.resolve(self, slug: Str) -> Target<Owner>? {
  claim never panics
  claim result?.owner == @owner_of(slug)
  claim if result is some(target) {
    @slug_of(target.owner) == target.current
      and @owner_of(target.current) == target.owner
      and target.is_redirect == (slug != target.current)
  }

  owner = try @owner_of(slug)
  current = @current[owner]
  Target { owner, current, is_redirect: slug != current }
}

// Returns the owner of a slug, current or old, or none if it was never issued.
pub fn Registry.owner_of(self, slug: Str) -> Owner? { @issued.get(slug)?.owner }

// Returns an owner's current slug, or none if it has never had one.
pub fn Registry.slug_of(self, owner: Owner) -> Text? { @current.get(owner) }

// ## Helpers

fn Registry.next_revision(self) -> Revision {
  @revision.checked_add(1) else panic("more changes have been made than a revision can count")
}

// Returns the slug that an owner already has for a stem.
internal fn Registry.earlier_slug(self, owner: Owner, stem: Text) -> Text? {
  if @numbered.get((owner, stem)) is some(slug) { return slug }
  if @owner_of(stem) == owner { stem } else { none }
}

// Returns the stem if it's free, and otherwise gives it the lowest number that is, from 2 up.
fn Registry.free_slug(self, stem: Str) -> Text fails Refusal {
  proved require is_well_formed(stem) and stem.size <= @rules.max_length

  claim if succeeds { @rules.allows(result) and not @issued.has(result) }
  claim if succeeds { result == stem or stands_for(result, stem) }
  claim if @is_available(stem) {
    succeeds and result == stem
  } else if succeeds {
    @is_lowest_available(result, stem)
  } else {
    fails :no_free_slug and @has_no_number_for(stem)
  }

  if is_free(stem, @rules, @issued) { return stem }
  @numbering.lowest_free(stem, @rules.max_length, slug => is_free(slug, @rules, @issued))
    else fail :no_free_slug
}

fn is_free<Owner: Key + Copy + Owned>(
  slug: Str,
  rules: Rules,
  issued: Map<Text, Grant<Owner>>,
) -> Bool {
  not issued.has(slug) and not rules.is_reserved(slug)
}

// Whether an owner was granted a stem as it is, and not as a numbered slug for some other stem.
fn has_as_stem<Owner: Key + Copy + Owned>(
  owner: Owner,
  stem: Str,
  issued: Map<Text, Grant<Owner>>,
) -> Bool {
  issued.get(stem) is some(grant) and grant.owner == owner and grant.in_place_of is none
}

// ## The terms that claims use

// This is `is_free` as a user would see it. They're kept apart so that one checks the other.
internal spec fn Registry.is_available(self, slug: Str) -> Bool {
  @owner_of(slug) is none and not @rules.is_reserved(slug)
}

// Whether a slug has the lowest number of those that are available to a stem.
internal spec fn Registry.is_lowest_available(self, slug: Str, stem: Str) -> Bool {
  is_numbered_from(slug, stem, @rules.max_length) and @is_available(slug) and every other: Text {
    if is_numbered_from(other, stem, @rules.max_length) and @is_available(other) {
      number_in(slug) <= number_in(other)
    }
  }
}

internal spec fn Registry.has_no_number_for(self, stem: Str) -> Bool {
  every slug: Text {
    if is_numbered_from(slug, stem, @rules.max_length) { not @is_available(slug) }
  }
}

// Whether a slug is allowed, is its owner's current one, and is what the owner gets back for a
// stem. If it's new, it's in place of that stem, unless it is that stem.
spec fn Registry.has_assigned(
  self,
  before: Registry<Owner>,
  owner: Owner,
  stem: Text,
  slug: Text,
) -> Bool {
  @rules.allows(slug)
    and @owner_of(slug) == owner
    and @slug_of(owner) == slug
    and @earlier_slug(owner, stem) == slug
    and (before.owner_of(slug) is not none
      or (@issued.get(slug) is some(grant) and match grant.in_place_of {
        some(replaced) => replaced == stem and stem != slug
        none => slug == stem
      }))
}

// Whether the rules, the old grants and every other slug and owner are as they were before. The
// revision has gone up by one if this owner's current slug has changed.
spec fn Registry.differs_only_for(self, before: Registry<Owner>, owner: Owner, slug: Text) -> Bool {
  identical(@rules, before.rules)
    and @revision
      == before.revision + (if @slug_of(owner) == before.slug_of(owner) { 0 } else { 1 })
    and (every issued, grant in before.issued { @issued.get(issued) == grant })
    and (every other: Text { other == slug or @owner_of(other) == before.owner_of(other) })
    and every other: Owner { other == owner or @slug_of(other) == before.slug_of(other) }
}

spec fn Registry.keeps_earlier_slugs(self, before: Registry<Owner>) -> Bool {
  every owner: Owner {
    every stem: Text {
      if before.earlier_slug(owner, stem) is some(slug) { @earlier_slug(owner, stem) == slug }
    }
  }
}

// Whether each owner would get the same slug back from both registries, for every stem.
internal spec fn Registry.has_same_slugs_to_return_to(self, other: Registry<Owner>) -> Bool {
  every owner: Owner {
    every stem: Text {
      @earlier_slug(owner, stem) == other.earlier_slug(owner, stem)
    }
  }
}

// Two registries match if they have the same revision, issued slugs and current slugs. Here their
// rules are also the very same value.
internal spec fn Registry.matches_with_identical_rules(self, other: Registry<Owner>) -> Bool {
  identical(@rules, other.rules) and @matches_with_equivalent_rules(other)
}

// Here their rules need only be equivalent, so their words may have been reserved in other ways.
internal spec fn Registry.matches_with_equivalent_rules(self, other: Registry<Owner>) -> Bool {
  @rules.is_equivalent_to(other.rules)
    and @revision == other.revision
    and (every slug: Text { @issued.get(slug) == other.issued.get(slug) })
    and every owner: Owner { @slug_of(owner) == other.slug_of(owner) }
}
