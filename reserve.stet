// Reserves one more word in a registry that's in use.
part of slugs

// The slug that stopped a word from being reserved. It may be current, or a redirect.
pub data AlreadyIssued { slug: Text }

pub AlreadyIssued is Shown {
  fn text(self) -> Text { "the slug \"{@slug}\" has already been issued" }
}

// Adds a word to the rules, as if it had been in their list from the start. A word that's someone's
// slug is refused, since that has to go on leading to its owner, and a restore would refuse it.
pub fn Registry.reserve(edit self, word: Str) fails AlreadyIssued {
  claim terminates
  claim succeeds == every slug: Text {
    if (old @rules).is_spelling_of(slug, word) { (old self).owner_of(slug) is none }
  }

  claim if fails { identical(self, old self) }
  claim if succeeds {
    every slug: Text {
      @rules.is_reserved(slug)
        == ((old @rules).is_reserved(slug) or (old @rules).is_spelling_of(slug, word))
    }
  }

  claim @rules.makes_stems_as(old @rules)
  claim @revision == old @revision
    and identical(@issued, old @issued)
    and identical(@current, old @current)
    and identical(@numbered, old @numbered)

  spellings = @rules.spellings_of(word)
  if spellings.first_where(slug => @issued.has(slug)) is some(slug) { fail AlreadyIssued { slug } }

  for at, slug in spellings {
    invariant @rules.makes_stems_as(old @rules)
    invariant every other: Text {
      @rules.is_reserved(other) == ((old @rules).is_reserved(other) or spellings[..at].has(other))
    }

    // It may be in the middle of a run by now, where recording it again would be slow.
    if @rules.is_reserved(slug) { continue }
    @rules.reserve_slug(slug)
    @numbering.record(slug, other => is_free(other, @rules, @issued))
  }
}
