# Notes
## Open questions
- **May the rules change during a registry's life?** SPEC.md doesn't say. Here they may, when it's restored. If an issued slug would then be reserved or too long, the restore is refused, since rules 1 and 3 couldn't both hold. Rule 4 holds across a change of reserved words, but a title that a new table or limit spells differently counts as a new title.
- **Can an owner be deleted?** SPEC.md has no deletion, so there's none. The application knows which of its owners are gone.

## What must always hold
1. Every slug ever issued leads, in one step, to its original owner and that owner's current slug.
2. No slug ever passes to someone else.
3. An issued slug is never empty, reserved or too long, and is safe to put in an address.
4. An owner who returns to an earlier title gets its earlier slug back.
5. A refused request changes nothing.
6. A registry that's exported and restored under the same rules answers as it did before.
