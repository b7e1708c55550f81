# slugs
Turns titles into short, readable, unique slugs, and remembers them through renames, so that every slug ever issued still leads straight to its original owner. Use it for a site's article addresses or a chat server's channel names.

Add it to a program with `stet add PATH_TO_THIS_FOLDER local/slugs`.

```stet
import json
import local/slugs { Registry, Row, Rules }

fn main() {
  rules = Rules.new(max_length: 60, reserved: ["admin"], transliterations: [("ß", "ss")])
  var pages = Registry<Int>.new(rules)  // The owner can be any type that can be a Map's key.

  Console.print(pages.assign(1, "Café Opening Hours"))  // cafe-opening-hours
  Console.print(pages.assign(1, "Große Pause"))  // grosse-pause
  Console.print(pages.assign(2, "Cafe opening hours"))  // cafe-opening-hours-2

  saved = json.encode(pages.snapshot())
  restored = Registry<Int>.restore(rules, json.decode<List<Row<Int>>>(saved))
  if restored.resolve("cafe-opening-hours") is some(target) and target.is_redirect {
    Console.print("page {target.owner} is now at {target.current}")  // page 1 is now at grosse-pause
  }
}
```
demo/main.stet is a longer example, which handles refusals.

| Call | What it does |
|-|-|
| `Rules.new(max_length, reserved, transliterations, unknown)` | Only the limit is required, and it has to be at least 1. Fails with a `TableError` if the table contradicts itself, or has an entry that's empty or doesn't give ASCII. |
| `rules.stem(title)` | Spells a title and cuts it to the limit, without asking whether it's free. |
| `assign(owner, title)` | Registers or renames an owner, and returns its slug. Fails with a `Refusal`: `:empty_title`, `:no_transliteration(char)` or `:no_free_slug`. |
| `resolve(slug)` | Returns the slug's `owner`, that owner's `current` slug and `is_redirect`, or none. |
| `owner_of(slug)`, `slug_of(owner)` | Return just the owner, or just the current slug, or none. |
| `snapshot()` | Returns a plain `Row` for each slug, to save as JSON, as bytes or in a table. |
| `Registry<Owner>.restore(rules, rows)` | Rebuilds a registry, or fails with a `RestoreError` that names the slug at fault. |

A registry is a value in memory, and saving it is up to you. Save a new slug before you publish it, and keep every row, with its `in_place_of`. `restore` can't tell that a redirect's row has been lost, and that slug could then go to someone else.

## How a title is spelled
A slug is words of `a` to `z` and `0` to `9`, joined by single hyphens.
- Your table comes first, and its longest match wins. An entry may have several characters, as `("c++", "cpp")` does, and case doesn't matter. An entry for `ü` also covers it with more accents, as in `ǜ`.
- Accents, apostrophes and invisible characters are dropped, and styled letters such as ﬁ, 𝐁 and Ｗ become plain ones. So do the alphabets in circles, boxes and brackets, such as Ⓐ and 🅰.
- Spaces, punctuation and symbols, emoji among them, separate words. That includes signs such as ™, ℃ and ㋐.
- Any other character, such as ß, ø or 東, needs an entry. Without one the title is refused, unless you pass `unknown: :skip` to leave such characters out.
- Numbers are kept apart where their style changes or a character is left out, so "10⁶" gives `10-6`, "1½" gives `1-1-2`, and "1月15日" gives `1-15` with `:skip`.

The words are cut at the limit, which gives the *stem*. If that's reserved or someone else's, it gets the lowest free number from 2 up, and is shortened to make room. With a limit of 4, "News" gives `news`, `ne-2` and so on to `n-99`, and is then refused.

## What's proved
These hold for any run of requests. They're checked for owners that are Ints. What one call does is also checked for a Text, a record and a tuple.
- Every issued slug resolves to its original owner and that owner's current slug, which is never itself a redirect. No slug passes to someone else.
- An issued slug has the shape above, so it's never empty and needs no escaping in an address. It's within the limit, and isn't reserved.
- A reserved word is reserved as you wrote it, with A to Z in lower case, and as a title that says it would be spelled. Nothing else is reserved.
- An owner that returns to an earlier title gets the same slug back. Otherwise, a stem that's free is granted as it is.
- A stem that's taken or reserved gets the lowest number from 2 up that makes it free, after as much of the stem as fits. It's refused only when no number that fits is free.
- A title's slug is always its stem or a numbered form of it, whatever rows the registry was restored from.
- A title that can't be spelled, or has no words, is refused, and never with `:no_free_slug`.
- A refused request changes nothing, and no request changes another owner's slug.
- A snapshot can always be restored under the same rules. Every slug then leads where it did, and the next request gets the same slug or refusal as it would have.
- A snapshot can be restored under other rules exactly when they allow every slug in it. Every slug then leads where it did. An owner still gets its slug back for a title whose stem is the same, and a change of reserved words changes no stem.
- `restore` accepts rows exactly when the rules allow each slug, each numbered slug fits the stem that it's in place of, each owner has one current slug, no slug is listed twice, and no owner has two for one stem. The registry then holds exactly those rows and keeps the rules above.
- `assign` always ends, and no index or sum in the package goes out of range.

The proofs start from a title's words, and end at the rows. They say that the stem is those words cut at the limit, but not which words they are. Nor do they say that accepted rows are the ones that you saved: a row that's lost, or changed to another that could be true, isn't noticed.

Two things are checked at run time. Passing a limit below 1 panics, so test one that comes from a setting. `assign` panics if a stem's number would reach 10^18.

## What's only tested
- Which words a title is spelled as, which titles can't be spelled, and which tables are refused. tests/spelling_model.tests compares spelling with a plain model, and spelling.tests tries Unicode's letters, accents and numerals.
- That a whole run of requests gets the right answers across restores, while the reserved words, the limit and the table change. tests/model.tests compares this with a plain model.
- Owners that are variants, lists or optionals.
- Writing rows as JSON or bytes, the order of a snapshot's rows, and which defect a bad row is refused for.
- Speed. In test/large.stet, a million owners with the same title take about a second, and so do a million renames of one owner.
