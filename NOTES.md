# Notes

## Open questions
- **May a transaction that's older than a rule commit a row that breaks it?** SPEC.md says that no
  write may add a violation, and also that the engine waits out older transactions and counts their
  rows. Here the line is drawn at each write. One that was made before the rule was added may still
  commit, and counts as an old violation. One that's made afterward is checked, even in an older
  transaction.
- **May an old violator be made worse?** Here it may, as from one maintainer to none, since a
  violation is a rule and a row, and that pair is already there.
- **Do `Left-Pad` and `leftpad` differ only in punctuation?** Here they don't: case counts.

## Rules that must always hold
1. A rule is called valid only when every committed row satisfies it, and then it stays valid.
2. No write that's made after a rule was added adds a violation of it. An old violator can still be
   edited or deleted.
3. A rule's scan doesn't start while a transaction that's older than the rule is open.
4. Once the scan is complete, the list of violations is exactly what a fresh check finds, whatever
   is written during the scan or after it.
5. What the engine has acknowledged survives a crash: commits, rules, the scan's place and the list.
   A commit survives whole or not at all.
6. A transaction reads the table as it was when it began, with its own writes, and never overwrites
   a change that it didn't see.
