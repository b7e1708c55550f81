// Reserves one more word in a registry that's in use.
part of slugs

// The slug that stopped a word from being reserved. It may be current, or a redirect.
pub data AlreadyIssued { slug: Text }

pub AlreadyIssued is Shown {
  fn text(self) -> Text { "the slug \"{@slug}\" has already been issued" }
}

// Adds a word to the rules, as if it had been in their list from the start. A word that's someone's
// slug is refused, since that has to go on leading to its owner, and a restore would refuse it.
pub fn Registry.reserve(edit self, word: Str) fails AlreadyIssued {
  spellings = @rules.spellings_of(word)
  if spellings.first_where(slug => @issued.has(slug)) is some(slug) { fail AlreadyIssued { slug } }

  for slug in spellings {
    // It may be in the middle of a run by now, where recording it again would be slow.
    if @rules.is_reserved(slug) { continue }
    @rules.reserve_slug(slug)
    @numbering.record(slug, other => is_free(other, @rules, @issued))
  }
}
