# Reviews
## 2027-01-06, at 144b6d1
Tried through a caller that added the package as README.md says, and through the demo's functions.
- 900,000 random requests, words to reserve, lookups, checkpoints and replays, with limits from 1 to 20 and many ties. Every answer matched a separately written model.
- A million owners with one title, or with stems that shorten alike, half a million reserved gaps, huge owners, numbers and limits, and titles of 600,000 marks. Each took seconds at most.
- About 90 odd titles in many scripts, with and without tables, and the gaps that README.md and NOTES.md name.

The registry itself gave no wrong answer. The bugs are in the demo's saving and in spelling.

### Bugs
1. **The demo loses published slugs when a server that's behind saves a checkpoint.** README.md tells sites to save as the demo does, and doesn't warn of this.
   - Input: start `slow` and `busy` on one empty `Database`. By `save_title`, `slow` publishes "One" for article 1, and then `busy` publishes "Two" for 2 and "Three" for 3. Call `db.save_checkpoint(busy.checkpoint())`, and then `db.save_checkpoint(slow.checkpoint())`.
   - Right answer: a restart finds all three, since each was saved before it was published (rule 1).
   - What it did: the database is left with the checkpoint at revision 1 and change 3, and has no trace of `two`. `start_up` fails with "change 2 is missing", and so does `slow`'s `refresh`.
2. **Half-width katakana with a voicing mark miss their entries.**
   - Input: the table `カ` ka, `ガ` ga, `イ` i, `ト` to and `ド` do, and the title "ｶﾞｲﾄﾞ".
   - Right answer: `gaido`, as "ガイド" gives, whether or not its marks are typed separately. README.md says that styled letters become plain ones, and "ｶｲﾄ" does give `kaito`. Each entry is one character, so NOTES.md's exception for longer ones doesn't apply.
   - What it did: it refused the title, saying that "ﾞ" has no transliteration. With `unknown: :skip` it silently gave `kaito`, a different word. Likewise "ﾊﾟﾝ" gave `han` where "パン" gave `pan`.
3. **A Roman numeral that the table spells runs into the number before it.** This is minor.
   - Input: the entry `("Ⅱ", "2")`, and the title "Report 2024Ⅱ".
   - Right answer: `report-2024-2`, as with entries for ② and ². NOTES.md says that "numerals of different styles are kept apart even if the table spells them".
   - What it did: it gave `report-20242`.

### For the owner to decide
Each of these was seen. They're documented or could be wanted, but could hurt a user.
- **Reserving a word can stop a server from publishing anything.** If another server issues `shop` first, every catch-up fails until a restart without the word. README.md's advice to pause publishing isn't enough without the catch-up in its example: one server does this to itself if a save that seemed to fail went through, and it then reserves the word.
- **A word that was ever a slug can never be reserved.** One article that was briefly called "Shop" rules out a /shop section for good.
- **Losing the newest change can split the servers without any error.** With change 2 (`two`, owner 1) lost, a restarted server gave `two` to owner 2. Both servers went on to revision 3, each with its own owner for `two`.
- **A row that's lost from a snapshot, or altered in a checkpoint, frees its slug.** Both restored, and the next owner to ask got the old redirect.
- **Moving over from a snapshot is only safe if no server starts before the first checkpoint is saved.** That checkpoint is at revision 0, so an empty server sees no gap. One gave out `news`, which the snapshot had issued, and `start_up` then failed with "change 1 has a slug that is someone else's".
- **An empty entry joins numbers, though `:skip` doesn't.** With 年, 月 and 日 spelled as nothing, "2024年1月15日" and "2024年11月5日" both give `2024115`.
- **An entry for punctuation covers only that form of it.** With `("'", "-")`, "l'été" gives `l-ete` and "l’été" gives `lete`. With `("&", " and ")`, "R＆D" gives `r-d`.
- **A long run of numbers in the starting list slows every request for that stem.** With `page` and `page-1` to `page-99999` listed, 2,000 requests for "Page" took 19.5 s, against 0.1 s with the same words given to `reserve`. Up to `page-999`, they took 0.16 s. Rule 14 has no exception for this, but such a list seems unlikely.
