// Laws about several calls. This file is only here for its proofs, and users can't import it.
import ./slugs { Registry }

pub data Request { owner: Int, title: Text }

// Whatever is asked for later, a slug leads to its first owner and to that owner's current slug.
pub fn resolve_later(edit registry: Registry<Int>, slug: Text, requests: [Request]) {
  claim if (old registry).resolve(slug) is some(before) {
    registry.resolve(slug) is some(after)
      and after.owner == before.owner
      and registry.slug_of(before.owner) == after.current
      and registry.resolve(after.current)?.is_redirect == false
  }

  for request in requests {
    _ = registry.assign(request.owner, request.title) catch _ { continue }
  }
}

// Whatever is asked for in between, an owner that returns to a title gets the same slug.
pub fn return_to_title(edit registry: Registry<Int>, first: Request, between: [Request]) -> Bool {
  claim result

  slug = registry.assign(first.owner, first.title) catch _ { return true }
  for request in between {
    invariant registry.earlier_slug(first.owner, registry.rules.stem(first.title)) == slug

    _ = registry.assign(request.owner, request.title) catch _ { continue }
  }

  again = registry.assign(first.owner, first.title) catch _ { return false }
  again == slug
}

// A snapshot can always be restored under its own rules. Every slug then leads where it did, and
// every owner has the same slugs to return to.
pub fn round_trip(registry: Registry<Int>) -> Registry<Int> {
  claim succeeds
  claim if succeeds {
    every slug: Text { result.resolve(slug) == registry.resolve(slug) }
  }

  claim if succeeds {
    every owner: Int {
      every stem: Text {
        result.earlier_slug(owner, stem) == registry.earlier_slug(owner, stem)
      }
    }
  }

  rows = registry.snapshot()
  restored = Registry<Int>.restore(registry.rules, rows)
  proof slugs.same_rows_same_answers(registry, restored, rows)
  restored
}

// Generic code is proved for the types that the package gives it, so this adds Text to Int.
pub fn with_text_owner(rules: slugs.Rules, owner: Text, title: Str) -> Bool {
  claim if succeeds { result }

  var registry = Registry<Text>.new(rules)
  slug = registry.assign(owner, title)
  Registry<Text>.restore(rules, registry.snapshot()).resolve(slug)?.owner == owner
}
