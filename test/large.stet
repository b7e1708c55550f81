// Runs the histories that would make a simpler registry slow, at full size, and prints their times.
import json
import slugs { AlreadyIssued, Change, ChangeError, Checkpoint, Registry, Row, Rules }

const count = 1_000_000

data WrongAnswer { job: Text }

fn timed<E>(job: Str, is_right: fn() -> Bool fails E) {
  start = Clock.monotonic()
  if not is_right() { fail WrongAnswer { job } }
  Console.print("{job}: {(Clock.monotonic() - start).ms()} ms")
}

fn change_for(pages: Registry<Int>, owner: Int, title: Str) -> Change<Int> {
  pages.propose(owner, title).change else panic("the slug is already current")
}

// If a call copied or searched the registry, these would take hours.
fn time_changes(rules: Rules) {
  var pages = Registry<Int>.new(rules), saved = List<Change<Int>>()
  timed("propose and apply a million changes", () => {
    for owner in 1..=count {
      saved.push(change_for(pages, owner, "Untitled"))
      pages.apply(saved[owner - 1])
    }

    pages.revision == count
  })

  var replica = Registry<Int>.new(rules)
  saved.reverse()
  timed("catch up on them, newest first", () => {
    replica.catch_up(saved)
    replica.slug_of(count) == "untitled-{count}"
  })

  timed("take a checkpoint as JSON, and restore it", () => {
    checkpoint = json.decode<Checkpoint<Int>>(json.encode(pages.checkpoint()))
    replica = Registry<Int>.restore_checkpoint(rules, checkpoint)
    replica.revision == count
  })

  timed("100,000 more, each after a refused change and a refused list", () => {
    var refusals = 0
    for owner in count + 1..=count + 100_000 {
      change = change_for(replica, owner, "Untitled")
      replica.apply(Change { ..change, slug: "untitled" }) catch ChangeError(_) { refusals += 1 }
      theft = Change { ..change, number: change.number + 1, owner: 0 }
      replica.catch_up([change, theft]) catch ChangeError(_) { refusals += 1 }
      replica.catch_up([change, saved[0]])
    }

    refusals == 200_000 and replica.revision == count + 100_000
  })

  timed("a million renames between two titles", () => {
    for turn in 0..count {
      pages.apply(change_for(pages, 2, if turn % 2 == 0 { "Named" } else { "Untitled" }))
    }

    pages.revision == 2 * count and pages.checkpoint().row_count == count + 1
  })
}

fn time_reserving(rules: Rules) {
  var pages = Registry<Int>.new(rules)
  _ = pages.assign(1, "Untitled")
  for number in 2..=count {
    if number != 100_000 { _ = pages.assign(number, "Untitled {number}") }
  }

  timed("reserve the last free number below 900,000 taken ones", () => {
    pages.reserve("untitled-100000")
    pages.propose(0, "Untitled").slug == "untitled-{count + 1}"
  })

  // If a call went through those numbers, or copied the slugs or the words, these would take hours.
  timed("reserve it again and propose, 100,000 times", () => {
    for _ in 0..100_000 {
      pages.reserve("Untitled 100000")
      if pages.propose(0, "Untitled").slug != "untitled-{count + 1}" { return false }
    }

    true
  })

  timed("reserve 100,000 more, each after a refused one", () => {
    var refusals = 0
    for number in count + 1..=count + 100_000 {
      pages.reserve("Untitled") catch AlreadyIssued(_) { refusals += 1 }
      pages.reserve("Untitled {number}")
    }

    refusals == 100_000 and pages.assign(0, "Untitled") == "untitled-{count + 100_001}"
  })
}

fn main() {
  rules = Rules.new(60, transliterations: [("ß", "ss")])
  var pages = Registry<Int>.new(rules)
  timed("a million owners with one title", () => {
    for owner in 1..=count { _ = pages.assign(owner, "Untitled") }
    pages.slug_of(count) == "untitled-{count}"
  })

  timed("export them as JSON, restore them and add one", () => {
    rows = json.decode<List<Row<Int>>>(json.encode(pages.snapshot()))
    pages = Registry<Int>.restore(rules, rows)
    pages.assign(0, "Untitled") == "untitled-{count + 1}"
  })

  pages = Registry<Int>.new(rules)
  timed("a million renames of one owner", () => {
    for draft in 1..=count { _ = pages.assign(1, "Café Straße, draft {draft}") }
    pages.slug_of(1) == "cafe-strasse-draft-{count}"
  })

  timed("resolve each of its slugs", () => {
    current = "cafe-strasse-draft-{count}"
    every draft in 1..=count {
      pages.resolve("cafe-strasse-draft-{draft}")?.current == current
    }
  })

  pages = Registry<Int>.new(Rules.new(7))
  timed("fill every number that fits, and refuse the rest of a million", () => {
    var granted = 0
    for owner in 1..=count {
      _ = pages.assign(owner, "Untitled") catch :no_free_slug { continue }
      granted += 1
    }

    granted == 99_999
  })

  time_changes(rules)
  time_reserving(rules)
  timed("a title of 10 MB", () => rules.stem("Éß ".repeat(2_000_000)) == "ess-".repeat(14) + "ess")
  timed("a million flags in a row, and a million half-width voiced letters", () => {
    listing = Rules.new(8, transliterations: [("🇺🇸", "usa"), ("ｶ", "ka"), ("ガ", "ga")])
    listing.stem("🇸🇺".repeat(count) + "🇺🇸 " + "ｶﾞ".repeat(count)) == "usa-gaga"
  })

  timed("a million accents on one letter", () => {
    rules.stem("e" + "\u{301}\u{323}".repeat(count / 2)) == "e"
  })
}
