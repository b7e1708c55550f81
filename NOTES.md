# Notes
## What must always hold
1. Every slug ever issued leads, in one step, to its original owner and that owner's current slug. It never passes to someone else.
2. An issued slug is never empty, reserved or too long, and is safe to put in an address.
3. An owner who returns to an earlier title gets its earlier slug back, even if the reserved words have changed.
4. A title's slug is its stem or a numbered form of it, whatever rows were restored or changes applied. A stem that's taken or reserved gets the lowest free number, and is refused only when none fits.
5. A proposal changes nothing, and neither does a refused request, change, list of changes or word. A word that has ever been issued is refused, naming the slug. Reserving any other only adds that word, which then counts exactly as one that was in the list from the start.
6. The revision starts at 0, and goes up by one whenever an owner's current slug is set or changed.
7. A proposal gives the slug or refusal that a request would get, and applying its change does exactly what the request would have done.
8. Under the same rules, a rebuilt registry answers exactly as the original does, down to the next free number and the slugs that owners return to. It may be rebuilt from nothing or from any checkpoint, plus the changes since, or from a snapshot, though its revision is then 0.
9. No change, however stale or damaged, breaks these rules or leaves rows that a restore refuses. A checkpoint that has lost a row is refused.
10. Proposing, applying, catching up and reserving take time in proportion to what they're given, and not to the registry, even when refused. Renaming between old titles doesn't make the registry grow.
11. No save, of a change or a checkpoint, loses a saved slug or leaves a gap in the saved history, however far behind or ahead its server is.
12. Unless it ran on through a move from a snapshot or a return to a backup, no server answers "not found" for an address that the database holds, or redirects to one that isn't current.
13. An entry for a pair of flag letters matches only that flag, and one for a full-width katakana also covers its half-width form, unless that has its own.

## Other rules
### Titles and owners
- An owner can't be deleted. The application knows which of its owners are gone.
- Titles with the same stem count as the same title, so a change of case or punctuation, or one beyond the length limit, keeps the slug.
- A title counts as a new one if a new table, limit or version of the package spells it differently. So an owner that got `106` for "10⁶" from an earlier version keeps that slug, but asking for the title again gives it the stem `10-6`.
- A title that spells out one of its owner's slugs, as "News 2" does `news-2`, gets that slug, unless the owner already has a numbered one for that title.
- Reserved words are whole slugs. Reserving `admin` leaves `admin-2` and `admin-guide` free.
- `resolve` matches exactly, so `News` doesn't find `news`.

### Spelling
- The cut at the limit may fall inside a word, but never leaves a hyphen at the end.
- A character with no transliteration refuses the title even if it lies beyond the limit. The refusal names it in lower case.
- ´ and a backtick aren't apostrophes, and an apostrophe doesn't part two numbers. "Don´t" gives `don-t`, and "5'11" gives `511`, as "1'000" gives `1000`.
- A fraction starts a word, and letters after it join that word, so "1½oz" gives `1-1-2oz`.
- An entry for a single numeral, such as ② or ², doesn't join it to a number of another style.
- An entry of several characters matches only as written, apart from case, so `("c++", "cpp")` misses "Ｃ＋＋" and `("ου", "ou")` misses "ού". The same goes for the few letters that Unicode keeps as two characters, such as İ in lower case, and for an entry whose letter has two accents.
- If a letter has two accents, and each has an entry with that letter, the one that Unicode puts first wins: `ạ` before `â`, for "ậ".
- The marks of particular scripts, such as Hebrew and Arabic vowels, aren't accents, and need entries. The Greek iota under a letter, as in ᾳ, counts as ι.
- If a voiced letter such as ガ is listed, no entry ends between that letter and its mark, so those for ｶ and "ｲｶ" don't match in "ｲｶﾞ". An entry for a hiragana such as が covers the half-width mark too. The free-standing ゛ and ゜ (U+309B and U+309C) are symbols, and separate words.
- Of the styled letters that Unicode counts as symbols, only whole alphabets of A to Z are spelled, even where one is also an emoji, as 🅰 is. The emoji ℹ is a letter to Unicode, and is spelled `i`. Flags separate words. Look-alikes that Unicode doesn't tie to a plain letter, such as the small capital ᴀ, need an entry.
- ASCII's control characters separate words. Other control characters that aren't spaces, and characters for private use, have no transliteration.

### Rows and changes
- Rows can be restored in any order. One bad row refuses them all.
- A row with an `in_place_of` is refused as `:wrong_stem` unless its slug is that stem with a number from 2 up, shortened as some limit would shorten it. The stem may be longer than today's limit.
- A row's stem is its `in_place_of`, or else its slug. An owner's second row for a stem is refused as `:repeated_stem`.
- Neither a row nor a change is asked why its slug was numbered, or why lower numbers were passed over, since those may have been reserved at the time.
- A checkpoint's count is checked before its rows are.
- A change that names its owner's current slug is applied, and only raises the revision.
- A change that issues a slug in place of one that its owner already has, such as `news-2-2` for the owner of `news-2`, is refused as `:repeated_stem`.
- A change's number is checked before its slug, so a stale change is refused as stale even if its slug has since been reserved. A number of 0 or below counts as one at or below the revision.
- A list of changes with several faults gets the same refusal in any order. Two changes with one number come first, then histories that have parted, and then a gap or a bad change. Of each kind, the lowest number is named.
- In the demo, a server that's ahead of the database is refused every title, even one that needs no change. It still answers visits from what it knows.
