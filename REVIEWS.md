# Reviews
## 2027-01-06, at 144b6d1
Tried through a caller that added the package as README.md says, and through the demo's functions.
- 900,000 random requests, words to reserve, lookups, checkpoints and replays, with limits from 1 to 20 and many ties. Every answer matched a separately written model.
- A million owners with one title, or with stems that shorten alike, half a million reserved gaps, huge owners, numbers and limits, and titles of 600,000 marks. Each took seconds at most.
- About 90 odd titles in many scripts, with and without tables, and the gaps that README.md and NOTES.md name.

The registry itself gave no wrong answer. The bugs are in the demo's saving and in spelling.

### Bugs
1. **The demo loses published slugs when a server that's behind saves a checkpoint.** README.md tells sites to save as the demo does, and doesn't warn of this.
   - Input: start `slow` and `busy` on one empty `Database`. By `save_title`, `slow` publishes "One" for article 1, and then `busy` publishes "Two" for 2 and "Three" for 3. Call `db.save_checkpoint(busy.checkpoint())`, and then `db.save_checkpoint(slow.checkpoint())`.
   - Right answer: a restart finds all three, since each was saved before it was published (rule 1).
   - What it did: the database is left with the checkpoint at revision 1 and change 3, and has no trace of `two`. `start_up` fails with "change 2 is missing", and so does `slow`'s `refresh`.
2. **Half-width katakana with a voicing mark miss their entries.**
   - Input: the table `カ` ka, `ガ` ga, `イ` i, `ト` to and `ド` do, and the title "ｶﾞｲﾄﾞ".
   - Right answer: `gaido`, as "ガイド" gives, whether or not its marks are typed separately. README.md says that styled letters become plain ones, and "ｶｲﾄ" does give `kaito`. Each entry is one character, so NOTES.md's exception for longer ones doesn't apply.
   - What it did: it refused the title, saying that "ﾞ" has no transliteration. With `unknown: :skip` it silently gave `kaito`, a different word. Likewise "ﾊﾟﾝ" gave `han` where "パン" gave `pan`.
3. **A Roman numeral that the table spells runs into the number before it.** This is minor.
   - Input: the entry `("Ⅱ", "2")`, and the title "Report 2024Ⅱ".
   - Right answer: `report-2024-2`, as with entries for ② and ². NOTES.md says that "numerals of different styles are kept apart even if the table spells them".
   - What it did: it gave `report-20242`.

### For the owner to decide
Each of these was seen. They're documented or could be wanted, but could hurt a user.
- **Reserving a word can stop a server from publishing anything.** If another server issues `shop` first, every catch-up fails until a restart without the word. README.md's advice to pause publishing isn't enough without the catch-up in its example: one server does this to itself if a save that seemed to fail went through, and it then reserves the word.
- **A word that was ever a slug can never be reserved.** One article that was briefly called "Shop" rules out a /shop section for good.
- **Losing the newest change can split the servers without any error.** With change 2 (`two`, owner 1) lost, a restarted server gave `two` to owner 2. Both servers went on to revision 3, each with its own owner for `two`.
- **A row that's lost from a snapshot, or altered in a checkpoint, frees its slug.** Both restored, and the next owner to ask got the old redirect.
- **Moving over from a snapshot is only safe if no server starts before the first checkpoint is saved.** That checkpoint is at revision 0, so an empty server sees no gap. One gave out `news`, which the snapshot had issued, and `start_up` then failed with "change 1 has a slug that is someone else's".
- **An empty entry joins numbers, though `:skip` doesn't.** With 年, 月 and 日 spelled as nothing, "2024年1月15日" and "2024年11月5日" both give `2024115`.
- **An entry for punctuation covers only that form of it.** With `("'", "-")`, "l'été" gives `l-ete` and "l’été" gives `lete`. With `("&", " and ")`, "R＆D" gives `r-d`.
- **A long run of numbers in the starting list slows every request for that stem.** With `page` and `page-1` to `page-99999` listed, 2,000 requests for "Page" took 19.5 s, against 0.1 s with the same words given to `reserve`. Up to `page-999`, they took 0.16 s. Rule 14 has no exception for this, but such a list seems unlikely.

## 2027-01-06, at 1e323d9
A second look, where the review above didn't go. The code is unchanged since then, so its bugs still stand. Tried through callers of the package and the demo's functions.
- Three servers on one `Database`, in 600,000 random publishes, restarts, late saves and checkpoints, leaving out the stale checkpoint of bug 1 above. They always matched one registry that was given the same requests. Also servers that only read, servers with different rules, and a database that's put back from a backup.
- 17 owner types, from `Int??` to `i128` and `Moment`, through changes, JSON and bytes. A checkpoint was cut at every byte, and had every byte altered to every value. No cut one was read, and nothing panicked.
- An entry for each of tens of thousands of characters, in each case and normal form, and entries of several characters beside numbers, accents and emoji.
- Times with 20,000 entries, a 1,000-byte entry and a million reserved words, and three million slugs restored and replayed in a random order. Each took ten seconds at most.

Again the registry itself gave no wrong answer. The bugs are in the demo's lookups and in spelling.

### Bugs
1. **A server doesn't find what another has published, until it publishes or reserves something itself, or restarts.** README.md's steps never say to catch up for a lookup, and the demo's `visit` doesn't.
   - Input: start `a` and `b` on one empty `Database`. By `save_title`, `a` publishes "One" for article 1. Call `visit(b, "one")`. Then `b` renames the article to "Two", and `a` renames it back to "One". Call `visit(b, "one")` and `visit(a, "two")`.
   - Right answer: `one` leads to article 1 both times, since it's saved, published and current (rule 1).
   - What it did: the first visit gave "not found". After the renames, `b` redirected `/one` to `/two` while `a` redirected `/two` to `/one`. In the demo's own `main`, `visit(first, "news-2")` gives "not found" just after that address is published.
2. **Two flags side by side can be spelled as a third country's.**
   - Input: the entry `("🇺🇸", "usa")`, and the title "Final 🇦🇺🇸🇬", with the flags of Australia and Singapore.
   - Right answer: `final`, as with a space between the flags, or with no table. The title has no US flag, and NOTES.md says that flags separate words.
   - What it did: it silently gave `final-usa`. So did "Final 🇷🇺🇸🇪", with Russia and Sweden.
3. **A longer entry that ends in a raised or lowered digit joins two numbers, or splits one.** This is minor. Unlike bug 3 above, these digits are right when they have entries of their own.
   - Input: the entry `("CO₂", "co2")` with the title "CO₂2030", and the entry `("x²", "x2")` with "x²³".
   - Right answer: `co2-2030` and `x23`, as with no table, or with entries for just ₂ and ². NOTES.md says that "numerals of different styles are kept apart even if the table spells them".
   - What it did: it gave `co22030` and `x2-3`.

### For the owner to decide
Each of these was seen. They're documented or could be wanted, but could hurt a user.
- **After a database is put back from a backup, one more title can stop every server from starting.** A running server had applied change 2, which the backup lacked. It then saved change 3, since README.md only has the database refuse a number that isn't above the newest. `start_up` then failed with "change 2 is missing". One stray call of `assign` does the same.
- **Raising the limit one server at a time stops the others from publishing.** With the limit raised from 24 to 60 on one server, it issued `frequently-asked-questions`. The other's next title failed with "change 2 has a slug that is longer than max_length", and so did starting with the old limit. README.md warns of this only for reserved words.
- **A restart can undo a reserved word that every server has accepted.** README.md says to add the word to the site's list after that. A server that restarted in between issued `shop`. The other could then publish nothing, and starting with the new list failed.
- **Redirects reverse when an owner returns to a title.** `one` led to `two`, and later `two` led to `one`. README.md doesn't warn that a site shouldn't let browsers keep its redirects for good.
- **An entry for a rare character can respell common ones.** With `("ᾳ", "a")` added to a Greek table, "και" gives `ka` and not `kai`. An entry for the ångström sign respells every å, and one for the kelvin sign every k. A table with both `("µ", "u")` for micro and `("μ", "m")` for Greek is refused as a conflict.
- **A radical that looks just like a listed character is dropped without a refusal.** With entries for 日 and 本, "日本" gives `nihon`, but "⽇本", which starts with U+2F47, gives `hon`.
- **With `:skip`, reserving a word that can only partly be spelled reserves the rest of it.** After reserving "東京 News", "News" got `news-2`. The ticket calls a word that can't be spelled harmless.
- **Each registry holds its own copy of the table.** A thousand empty registries, such as one for each chat server, took 1.9 GB with one table of 20,000 entries.
