# slugs
This package turns a title such as "Café Opening Hours" into a short, readable, unique *slug* such as `cafe-opening-hours`, and records who owns it. It remembers slugs through renames, so every slug ever issued still leads straight to its original owner. Use it for a site's article addresses or a chat server's channel names.

## Giving titles their slugs
Add the package to your program with `stet add PATH_TO_THIS_FOLDER local/slugs`. Then make a registry, call `assign` whenever an owner gets a title, and call `resolve` to see where a slug leads.

```stet
import local/slugs { Registry, Rules }

fn main() {
  rules = Rules.new(max_length: 60, reserved: ["admin"], transliterations: [("ß", "ss")])
  var pages = Registry<Int>.new(rules)  // The owner can be any type that can be a Map's key.

  Console.print(pages.assign(1, "Café Opening Hours"))  // cafe-opening-hours
  Console.print(pages.assign(1, "Große Pause"))  // grosse-pause
  Console.print(pages.assign(2, "Cafe opening hours"))  // cafe-opening-hours-2
  Console.print(pages.assign(3, "Admin"))  // admin-2

  if pages.resolve("cafe-opening-hours") is some(target) and target.is_redirect {
    Console.print("page {target.owner} is now at {target.current}")  // page 1 is now at grosse-pause
  }
}
```
Page 1 was renamed, so its first slug became a redirect, and page 2 got a number. If page 1 returns to its first title, it gets that slug back, and the redirect reverses. So **don't let browsers keep a redirect for good.**

`assign` refuses a title that has no words, has a character that can't be spelled, or has no free slug. A refusal changes nothing.

### How a title is spelled
A slug is made of words of `a` to `z` and `0` to `9`, joined by single hyphens. Each part of a title is spelled in the first of these ways that fits it:
1. Your *table* of transliterations comes first, and its longest match wins.
2. Accents, apostrophes and invisible characters are dropped, and styled letters such as ﬁ, 𝐁 and Ｗ become plain ones. So do the alphabets in circles, boxes and brackets, such as Ⓐ and 🅰.
3. Spaces, punctuation and symbols separate words. That includes emoji, and signs such as ™, ℃ and ㋐.
4. Any other character, such as ß, ø or 東, needs an entry in the table. Without one the title is refused, unless you pass `unknown: :skip` to `Rules.new` to leave such characters out.

Numbers are kept apart where their style changes or a character is left out, so "10⁶" gives `10-6`, "1½" gives `1-1-2`, and "1月15日" gives `1-15` with `:skip`. That doesn't cover Roman numerals, or digits within an entry of several characters.

The words are cut at the limit, which gives the *stem*. If that's reserved or someone else's, it gets the lowest free number from 2 up, and is shortened to make room. With a limit of 4, "News" gives `news`, `ne-2` and so on to `n-99`, and is then refused.

### Writing a table
- An entry may have several characters, as `("c++", "cpp")` does, and case doesn't matter.
- An entry for `ü` also covers it with more accents, as in `ǜ`. One for a rare letter also covers the letter that it folds to, so an entry for the kelvin sign respells every k.
- An entry for punctuation covers only that form of it. One for `'` misses `’`, and one for `&` misses `＆`.
- An empty entry joins numbers, where a space keeps them apart. "1月15" gives `115` with `("月", "")`, and `1-15` with `("月", " ")`.
- An entry for a katakana covers its half-width form, unless that has its own. One for a letter such as ガ or パ covers the letter and its mark, each in either width, as in "ｶﾞ".
- Flag letters pair off from the left, so an entry for 🇺🇸 doesn't match the middle of 🇦🇺🇸🇬. An entry for a single flag letter matches it in either half of a flag. An entry for the plain 🏳 or 🏴 also matches the start of a flag that's built on it, such as the rainbow or Scotland's, unless that has its own.

## Saving and sharing a registry
A registry is a value in memory, and saving it is up to you. **Store a new slug safely before you publish it.**

A small program can save everything at once. `pages.snapshot()` returns a plain `Row` for each slug, to save as JSON, as bytes or in a database, and `Registry<Int>.restore(rules, rows)` rebuilds the registry. Keep every row: `restore` can't tell that a redirect's row has been lost, and that slug could then go to someone else. Keep each row's `in_place_of` too. That's the stem that a numbered slug stands for, and without it the owner gets a new number on returning to that title.

### Saving one change at a time
A site should save one change at a time, which also lets several servers share a database. A registry's *revision* counts its changes. A `Change` has a `number`, which is the revision that it leads to, an `owner`, a `slug` and an optional `in_place_of`, and you have to save all four. A *checkpoint* is a snapshot with its revision.

**Copy [demo/server.stet](demo/server.stet),** which has each server's steps. A server starts from the latest checkpoint, if there is one, and catches up on the changes since. To publish a title, it catches up, proposes a change, saves it, applies it, and only then publishes. If another server has taken the change's number, it catches up and proposes again.

- Don't call `assign` on such a site, since that uses up a number without giving you its change.
- You can preview an address with `propose`, but that holds the slug for nobody.
- If a save fails, don't apply the change, and don't publish. There's nothing to undo, and if it was saved after all, the next catch-up brings it in.
- Catch up before every visit, since another server may have published or renamed the article.
- A server that can't catch up serves the slugs that it knows without redirecting, since owners never change and redirects do. Any other slug is "unavailable", and not "not found". If its rules forbid a saved slug, it stays that way until it starts again under rules that allow it.
- Once a checkpoint has been kept, the changes before its revision can go. Keep the newest, which shows how far the history goes. A server that's too far behind then finds a gap, and loads the checkpoint.
- Losing the newest changes can't be noticed. What's left is a whole history, only shorter, so their slugs could go to someone else.

### What the database has to refuse
[demo/storage.stet](demo/storage.stet) says what a server needs of your database, and [demo/database.stet](demo/database.stet) has the checks below. The database's revision is its newest change's number, or else its checkpoint's revision, or else 0. It has to check and write in one transaction. A refused save changes nothing, and its caller is told why.

| The demo's error | What's refused | What would go wrong |
|-|-|-|
| `:number_taken` | A change whose number isn't above the database's revision | A slow server could reuse a number, even one that was thrown away. |
| `:ahead` | A change beyond the next number, or a checkpoint above the database's revision | After a backup is put back, the history would have a gap, and no server could start. |
| `:not_newer` | A checkpoint whose revision isn't above the stored one's | A slow server could replace the only record of a slug. |
| `:parted` | A checkpoint whose slugs and owners aren't those saved up to its revision, unless the database is empty | So could a server that has a different history. |

### Backups, and moving over from a snapshot
**Stop every server before you move over from a snapshot, or put a backup back.** There are two limits to what a running server can notice:
- It doesn't notice a first checkpoint. To move over from a snapshot, `restore` it and save its checkpoint, at revision 0, which an empty database accepts. A server that started before then is at revision 0 too, and sees nothing to catch up on.
- It may not notice that others have reused its numbers. After a backup is put back, it's refused as `:ahead` only until the database reaches its revision again.

Either way, it can give wrong answers, and can save a change that clashes with the saved ones, such as for a slug that's someone else's. No server can start after that.

### Reserving a word while the site runs
`reserve(word)` adds a word to a registry's rules, as if it had been in their list from the start. One that's already reserved, or could never be a slug, is harmless. There's no call to release a word.

1. **Pause publishing until every server has the word, and it's in the site's list.**
2. Have each server catch up and reserve the word, as `Server.reserve` does. The word isn't saved in changes, checkpoints or snapshots, and the revision doesn't move.
3. Once every server has accepted the word, add it to the list that they start with.

Without the pause, a server that doesn't have the word yet, or restarts without it, can still issue it. The others then refuse that change, as `:bad_slug(:reserved)`, and can't catch up or publish until they start again without the word. A change with that slug is refused even if it was proposed earlier, so don't reserve between saving a change and applying it.

A word that's already a slug can't be reserved, even if it's only a redirect, since that slug has to go on leading to its owner.

### Changing the other rules
Restore a checkpoint under the new rules, since a snapshot would start the numbers again. They have to allow every slug that has been issued. A server that only rebuilds its registry as it runs should pass that registry's `rules`, which have the words that were reserved since it started.

**If you raise the limit, pause publishing until every server has it.** A server with the old limit refuses a longer slug, and then can't catch up or publish.

A new table or a new version of the package respells reserved words too, and saved data is refused, as `:reserved`, if a word's new spelling has been issued. Take that word off the list, or list its old spelling instead.

## What's proved
These hold whatever a registry has been given before, even stale or damaged changes. A *request* is a call of `assign`. They're proved for owners that are Ints, and what one call does is also proved for a Text, a record and a tuple.

**Issuing slugs**
- Every issued slug resolves to its original owner and that owner's current slug, which is never itself a redirect. No slug passes to someone else, and no request changes another owner's slug.
- An issued slug has the shape above, so it's never empty and needs no escaping in an address. It's within the limit, and isn't reserved.
- An owner that returns to an earlier title gets the same slug back, and no change alters which slug that is. Otherwise it gets the stem, if that's free, or else the lowest free number, after as much of the stem as fits. Either way, a title's slug is its stem or a numbered form of it.
- A title is refused exactly when it can't be spelled, has no words, or needs a number and none that fits is free. Only the last gives `:no_free_slug`.
- A refused request, change, list of changes or word changes nothing.

**Snapshots and checkpoints**
- A snapshot can be restored exactly when the rules allow every slug in it, as its own always do. Every slug then leads where it did, and an owner gets its slug back for a title whose stem is the same. A change of reserved words changes no stem. Under the same rules, the next request gets the answer that it would have.
- `restore` accepts rows exactly when the rules allow each slug, each numbered slug fits its `in_place_of`, each owner has one current slug, no slug is listed twice, and no owner has two for one stem. The registry then holds exactly those rows.
- `restore_checkpoint` also needs the rows to match their count, so a checkpoint that has lost a row is refused.

**Changes**
- A request raises the revision by one exactly when it sets or changes its owner's current slug.
- A proposal gives the answer that a request would, with a change unless the slug is already current. Applying that change leaves the very same registry as the request would have.
- `apply` accepts a change exactly when its number is next, the rules allow its slug, the slug fits its `in_place_of`, and either the owner already has that slug with that `in_place_of`, or nobody has it and the owner has no slug for its stem. A wrong number is refused with the one expected.
- `catch_up` accepts a list exactly when no two changes with one number differ, each old change's slug is its owner's, the new ones have no gap, and `apply` would accept each in its turn. It then adds just their slugs, and each owner's latest is current.
- Under the same rules, a registry that's rebuilt from nothing or from any checkpoint, plus the changes since, resolves every slug and answers every later request as the original does. The changes may be in any order, with copies and older ones. This is proved if they come in one list, and the original has reserved no word since it was new or took that checkpoint.

**Reserved words**
- A word is reserved in three forms: as you wrote it, with A to Z in lower case, and spelled as a title is, but not cut at the limit. Nothing else is reserved.
- `reserve` accepts a word exactly when none of those forms has been issued. It only adds them to the reserved words, and a checkpoint can still be restored under the registry's rules.
- Reserving a word has the same effect as restoring the registry's checkpoint with that word in the list. The two registries reserve and resolve every slug alike, accept the same changes and lists, and answer every later request alike.

**Hangs and panics**
- `assign`, `propose`, `catch_up` and `reserve` always end, and no index or sum in the package goes out of range.

### Where the proofs stop
The proofs start from a title's words, and end at the rows and changes. They say that the stem is those words cut at the limit, but not which words they are. Nor do they say that accepted rows and changes are the ones that you saved. One that's altered to another that could be true isn't noticed, and nor is a checkpoint's altered revision, or a row that's lost from a snapshot.

They don't cover your database, or the steps above by which servers share it. A registry never gives away a slug that it knows of, but it can give away one that was lost or never reached it.

Four things are checked at run time. Passing a limit below 1 panics, and so does building a `Checkpoint` with a negative revision, so test one that comes from a setting or a table. `assign` and `propose` panic if a stem's number would reach 10^18. They and `apply` panic if the revision would pass the largest Int.

## What's only tested
- Which words a title is spelled as, which titles can't be spelled, and which tables are refused. tests/spelling_model.tests compares spelling with a plain model, and spelling.tests tries Unicode's letters, accents, voiced kana and numerals. tests/flags.tests generates runs of flags.
- That a whole run of requests gets the right answers across restores, checkpoints, replays and calls of `reserve`, while the reserved words, the limit and the table change. tests/model.tests compares this with a plain model.
- The steps by which servers share a database. demo/server.tests runs three servers through generated steps, and checks their answers to visits. It also checks that no save loses a slug or leaves a gap, even after a backup is put back.
- Owners that are variants, lists or optionals.
- Writing rows, changes and checkpoints as JSON or bytes, the order of a snapshot's rows, and which defect a bad row is refused for.
- Which fault a bad change or list is refused for, and which number it names. tests/catch_up_model.tests compares these with a plain model.
- Which slug an `AlreadyIssued` names.
- That renaming between old titles doesn't make the registry grow.
- Speed. In test/large.stet, a million owners with the same title take a second or two, and so do a million renames of one owner, a million proposed and applied changes, and catching up on those. With a million slugs, a proposal, a change, a short list or a word to reserve takes a few microseconds, even if it's refused, or fills the last gap below a long run of numbers. That's an average: now and then a call pays for earlier ones, when a table grows.

## Reference
| Call | What it does |
|-|-|
| `Rules.new(max_length, reserved, transliterations, unknown)` | Only the limit is required, and it has to be at least 1. Fails with a `TableError` if the table contradicts itself, or has an entry that's empty or doesn't give ASCII. |
| `rules.stem(title)` | Spells a title and cuts it to the limit, without asking whether it's free. |
| `assign(owner, title)` | Registers or renames an owner, and returns its slug. Fails with a `Refusal`: `:empty_title`, `:no_transliteration(char)` or `:no_free_slug`. |
| `resolve(slug)` | Returns the slug's `owner`, that owner's `current` slug and `is_redirect`, or none. |
| `owner_of(slug)`, `slug_of(owner)` | Return just the owner, or just the current slug, or none. |
| `revision` | Starts at 0, and goes up by one whenever an owner's current slug is set or changed, by `assign` too. |
| `propose(owner, title)` | Returns the `slug` that `assign` would, or fails as it would, and changes nothing. With it comes a `change`, to save as JSON, as bytes or in a database, unless the slug is already the owner's current one. |
| `apply(change)` | Does what the change's request would have done, or fails with a `ChangeError`. |
| `catch_up(changes)` | Applies a list in any order, all or none, or fails with a `ChangeError`. Copies count once, and changes that were applied before are passed over. |
| `reserve(word)` | Adds a word to the registry's rules, as if it had been in their list from the start. If it's someone's slug, fails with `AlreadyIssued`, which names the `slug`. |
| `rules` | The registry's rules, with the words that it has reserved. |
| `checkpoint()` | Returns a `Checkpoint`, which has the `revision`, the `rows` and their `row_count`, to save as JSON or bytes. |
| `Registry<Owner>.restore_checkpoint(rules, checkpoint)` | Rebuilds a registry at that revision. Fails as `restore` does, or with `WrongRowCount` if a row has gone missing. |
| `snapshot()` | Returns a plain `Row` for each slug. |
| `Registry<Owner>.restore(rules, rows)` | Rebuilds a registry at revision 0, or fails with a `RestoreError` that names the slug at fault. |

### Why a change is refused
A `ChangeError` has a `number` and a `fault`. Titles aren't spelled again, so changes replay under any rules that allow their slugs.

| Fault | The change with that number |
|-|-|
| `:not_next(expected)` | was given to `apply`, and isn't the next one. |
| `:missing` | is the first that a list leaves out after the revision. |
| `:conflicting` | is in a list twice, with differences. |
| `:parted` | is at or below the revision, but its slug doesn't belong to its owner here. The histories have parted. |
| `:someone_elses` | has a slug that belongs to another owner. |
| `:other_stem` | has a slug that its owner already has, with a different `in_place_of`. |
| `:bad_slug(defect)` | has a slug that's `:malformed`, `:too_long` or `:reserved`, that doesn't fit its `in_place_of` (`:wrong_stem`), or that's for a stem which its owner already has a slug for (`:repeated_stem`). |
