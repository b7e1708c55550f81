// Runs the histories that would make a simpler registry slow, at full size, and prints their times.
import json
import slugs { Registry, Row, Rules }

const count = 1_000_000

data WrongAnswer { job: Text }

fn timed<E>(job: Str, is_right: fn() -> Bool fails E) {
  start = Clock.monotonic()
  if not is_right() { fail WrongAnswer { job } }
  Console.print("{job}: {(Clock.monotonic() - start).ms()} ms")
}

fn main() {
  rules = Rules.new(60, transliterations: [("ß", "ss")])
  var pages = Registry<Int>.new(rules)
  timed("a million owners with one title", () => {
    for owner in 1..=count { _ = pages.assign(owner, "Untitled") }
    pages.slug_of(count) == "untitled-{count}"
  })

  timed("export them as JSON, restore them and add one", () => {
    rows = json.decode<List<Row<Int>>>(json.encode(pages.snapshot()))
    pages = Registry<Int>.restore(rules, rows)
    pages.assign(0, "Untitled") == "untitled-{count + 1}"
  })

  pages = Registry<Int>.new(rules)
  timed("a million renames of one owner", () => {
    for draft in 1..=count { _ = pages.assign(1, "Café Straße, draft {draft}") }
    pages.slug_of(1) == "cafe-strasse-draft-{count}"
  })

  timed("resolve each of its slugs", () => {
    current = "cafe-strasse-draft-{count}"
    every draft in 1..=count {
      pages.resolve("cafe-strasse-draft-{draft}")?.current == current
    }
  })

  pages = Registry<Int>.new(Rules.new(7))
  timed("fill every number that fits, and refuse the rest of a million", () => {
    var granted = 0
    for owner in 1..=count {
      _ = pages.assign(owner, "Untitled") catch :no_free_slug { continue }
      granted += 1
    }

    granted == 99_999
  })

  timed("a title of 10 MB", () => rules.stem("Éß ".repeat(2_000_000)) == "ess-".repeat(14) + "ess")
  timed("a million accents on one letter", () => {
    rules.stem("e" + "\u{301}\u{323}".repeat(count / 2)) == "e"
  })
}
