# Notes
## What must always hold
1. Every slug ever issued leads, in one step, to its original owner and that owner's current slug.
2. No slug ever passes to someone else.
3. An issued slug is never empty, reserved or too long, and is safe to put in an address.
4. An owner who returns to an earlier title gets its earlier slug back.
5. A proposal changes nothing, and neither does a refused request, change, list of changes or word to reserve.
6. A registry that's exported and restored under the same rules answers as it did before, though its revision is 0.
7. A stem that's taken or reserved gets the lowest free number, and is refused only when none fits.
8. A title's slug is its stem or a numbered form of it, whatever rows were restored or changes applied.
9. The revision starts at 0, and goes up by one whenever an owner's current slug is set or changed.
10. A proposal gives the slug or refusal that a request would get, and applying its change does exactly what the request would have done.
11. Under the same rules, a registry rebuilt from nothing or from any checkpoint, plus the changes since, answers exactly as the one that made them, down to the next free number and the slugs that owners return to.
12. No change, however stale or damaged, takes a slug from its owner, adds one that the rules forbid, or leaves rows that a restore refuses.
13. A checkpoint that has lost a row is refused.
14. Proposing, applying and catching up take time in proportion to the changes, even when refused. Renaming between old titles doesn't make the registry grow.
15. A word that's reserved in a running registry counts exactly as one that was in the list from the start.
16. Reserving a word leaves the limit, the spelling of titles, the other reserved words, the slugs and the revision as they were.
17. Reserving is as quick with a million slugs as with ten.
18. Reserving a word that has ever been issued is refused, naming the slug, and nothing changes.
19. No save, of a change or a checkpoint, loses a saved slug or leaves a gap in the saved history, however far behind or ahead its server is.
20. Unless it ran on through a move from a snapshot or a return to a backup, no server answers "not found" for an address that the database holds, or redirects to one that isn't current.
21. An entry for a pair of flag letters matches only that flag, and one for a full-width katakana also covers its half-width form, unless that has its own.

## Other rules
- An owner can't be deleted. The application knows which of its owners are gone.
- The rules may change when a registry is restored, unless an issued slug would then be reserved or too long. Rule 4 holds across a change of reserved words, but a title that a new table or limit spells differently counts as a new title.
- A new version of the package may spell a title differently, to mend a mistake, and that counts as a new table. So an owner that got `106` for "10⁶" from an earlier version keeps that slug, but asking for the title again gives it the stem `10-6`. Reserved words are respelled too, and a restore is refused if one's new spelling has been issued.
- ´ and a backtick aren't apostrophes, and an apostrophe doesn't part two numbers. "Don´t" gives `don-t`, and "5'11" gives `511`, as "1'000" gives `1000`.
- An entry of several characters matches only as written, apart from case, so `("c++", "cpp")` misses "Ｃ＋＋" and `("ου", "ou")` misses "ού". The same goes for the few letters that Unicode keeps as two characters, such as İ in lower case, and for an entry whose letter has two accents. Each form needs its own entry.
- If a voiced letter such as ガ is listed, no entry ends between that letter and its mark, so those for ｶ and "ｲｶ" don't match in "ｲｶﾞ". An entry for a hiragana such as が covers the half-width mark too. The free-standing ゛ and ゜ (U+309B and U+309C) are symbols, and separate words.
- Titles with the same stem count as the same title, so a change of case or punctuation, or one beyond the length limit, keeps the slug.
- A title that spells out one of its owner's slugs, as "News 2" does `news-2`, gets that slug, unless the owner already has a numbered one for that title.
- Reserved words are whole slugs. Reserving `admin` leaves `admin-2` and `admin-guide` free.
- A word can't be reserved if any of its forms has been issued: as written, in lower case, or as a title would be spelled. Its other forms then stay free. The word isn't cut at the limit, so a slug that's only its beginning doesn't count.
- `resolve` matches exactly, so `News` doesn't find `news`.
- The cut at the limit may fall inside a word, but never leaves a hyphen at the end.
- Of the styled letters that Unicode counts as symbols, only whole alphabets of A to Z are spelled, even where one is also an emoji, as 🅰 is. The emoji ℹ is a letter to Unicode, and is spelled `i`. Flags separate words. Look-alikes that Unicode doesn't tie to a plain letter, such as the small capital ᴀ, need an entry.
- The marks of particular scripts, such as Hebrew and Arabic vowels, aren't accents, and need entries. The Greek iota under a letter, as in ᾳ, counts as ι.
- If a letter has two accents, and each has an entry with that letter, the one that Unicode puts first wins: `ạ` before `â`, for "ậ".
- A fraction starts a word, and letters after it join that word, so "1½oz" gives `1-1-2oz`. Numerals of different styles are kept apart even if the table spells them. That doesn't cover Roman numerals, or digits within an entry of several characters. So with `("Ⅱ", "2")`, "2024Ⅱ" gives `20242`, and with `("CO₂", "co2")`, "CO₂2030" gives `co22030`.
- ASCII's control characters separate words. Other control characters that aren't spaces, and characters for private use, have no transliteration.
- A character with no transliteration refuses the title even if it lies beyond the limit. The refusal names it in lower case.
- Rows can be restored in any order. One bad row refuses them all.
- A row with an `in_place_of` is refused as `:wrong_stem` unless its slug is that stem with a number from 2 up, shortened as some limit would shorten it. The stem may be longer than today's limit.
- An owner has at most one row for each stem, which is a row's `in_place_of` or else its slug. A second is refused as `:repeated_stem`.
- `restore` doesn't ask why a slug was numbered, or why lower numbers were passed over, since those may have been reserved at the time.
- `restore` only checks that rows agree with each other. If a redirect's row is lost, its slug can go to someone else. If an `in_place_of` is lost, its owner gets a new number on returning to that title.
- A checkpoint notices a lost row by counting, so it also refuses an extra one. The count is checked before the rows are. A row that's changed to another that could be true isn't noticed.
- A change isn't asked why its slug was numbered, any more than a row is. One that names its owner's current slug is applied, and only raises the revision.
- A change is refused if it would alter the slug that an owner returns to. One that gives an owner's slug a different `in_place_of` is `:other_stem`. One that issues a slug in place of one that the owner already has, such as `news-2-2` for the owner of `news-2`, is `:repeated_stem`.
- A change's number is checked before its slug, so a stale change is refused as stale even if its slug has since been reserved.
- A list of changes with several faults gets the same refusal in any order. Two changes with one number come first, then histories that have parted, and then a gap or a bad change. Of each kind, the lowest number is named.
- A change numbered 0 or below counts as one at or below the revision.
- In the demo, a server that's ahead of the database is refused every title, even one that needs no change. It still answers visits from what it knows.
