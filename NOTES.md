# Notes

## Open questions
- **May a transaction that's older than a rule commit a row that breaks it?** SPEC.md says that no
  write may add a violation, and also that the engine waits out older transactions and counts their
  rows. Here the line is drawn at each write. One that was made before the rule was added may still
  commit, and counts as an old violation. One that's made afterward is checked, even in an older
  transaction.
- **May an old violator be made worse?** Here it may, as from one maintainer to none, or by gaining
  a second value that `only` forbids, since a violation is a rule and a row, and that pair is already
  there. The alternative is to refuse an edit that takes a row further from the rule.
- **Do `Left-Pad` and `leftpad` differ only in punctuation?** Here they don't: case counts.
- **Should characters that can't be seen, or that look like punctuation, be refused or ignored?**
  Here they're like letters. So a soft hyphen, a zero-width space or a minus sign (U+2212) gets a name
  past `distinct-names`, and a lone no-break space counts as a second maintainer.
- **Should a last line with no newline be run?** Here it is. So if the writer of a pipe dies partway
  through `delete left-pad`, the package `left` may be deleted. The alternative is to refuse the line.
- **Should a log that has lost its end be refused?** Here it usually opens, without the changes that
  were lost, as after a copy that was cut short or damage to the file's whole last block. No crash
  does that. To refuse it, the engine would have to note the log's length in a second file.

## Rules that must always hold
1. A rule is called valid only when every committed row satisfies it, and then it stays valid.
2. No write that's made after a rule was added adds a violation of it. An old violator can still be
   edited or deleted.
3. A rule's scan doesn't start while a transaction that's older than the rule is open.
4. Once the scan is complete, the list of violations is exactly what a fresh check finds, whatever
   is written during the scan or after it.
5. What the engine has acknowledged survives a crash: commits, rules, the scan's place and the list.
   A commit survives whole or not at all.
6. A transaction reads the table as it was when it began, with its own writes, and never overwrites
   a change that it didn't see.

## Other rules
Transactions
- A refused `put`, `set` or `delete` aborts its transaction. The session's statements are then
  refused until it ends the transaction, and nothing is committed.
- Of two open transactions that write the same package, the first to commit wins. The other is
  refused, and nobody waits.
- A write is judged against the latest committed table and the transaction's own writes, not its
  snapshot: once when it's made, and again at the commit.
- Commands about rules take effect at once. They're never part of a transaction.
- A transaction that's open when the script ends or stops is rolled back.
- An older transaction holds up a scan even if it has written nothing. `scan` and `finish` then say
  who they're waiting for, which isn't a refusal.

Rules
- A field's values are a set, so `maintainers=ann,ann` is one maintainer.
- `only` accepts a package that doesn't have the field. `status` shows its values in order, once each.
- Punctuation is ASCII's, and Unicode's category P. Other symbols, such as emoji, tell names apart.
- Every name that has a twin is a violator, whichever came first. So an older transaction's write
  can make a violator of a package that was published after the rule.
- A new name is refused if it has a twin, even if the same transaction deletes another of its twins.
- A transaction can put back a name that it has deleted, unless that makes a new violator of the
  name or of a twin. That goes even for a twin that it wrote before the rule was added.
- During a scan, `violations` shows only the rows that the scan has passed, in order of name.

Scripts and files
- Names and values have no ASCII spaces or control characters. The name of a package or a field has
  no `=`, and a value has no comma.
- Once a record is synced, the log adds a mark after it. If a crash has left the last record without
  its mark, damage in it can't be told from a torn write, so that record alone is dropped, with a
  notice on standard error, and kept in registry.torn. Damage that has a sound record or mark after
  it keeps the folder from opening.
- Damage that runs to the log's end looks like a torn write too, however many records it covers. If
  the log was cut between two records, there's no notice.
