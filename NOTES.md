# Notes

## Open questions
None.

## Rules that must always hold
1. A rule is called valid only when every committed row satisfies it, and then it stays valid.
2. No write that's made after a rule was added adds a violation of it, even by changing what's
   covered, in any order of sessions. An old violator can still be edited or deleted.
3. A rule's scan doesn't start while a transaction that's older than the rule is open.
4. Once the scan is complete, the list of violations is exactly what a fresh check finds, whatever
   is written during the scan or after it, and however packages move in and out of scope.
5. What the engine has acknowledged survives a crash: commits, rules, the scan's place and the list.
   A commit survives whole or not at all.
6. A transaction reads the table as it was when it began, with its own writes, and never overwrites
   a change that it didn't see.
7. No write that's made after an `at-least` or `only` rule makes a package worse for it. Such a rule
   never refuses an edit that's no worse, at the write or at the commit.
8. A script that's cut at any byte runs only whole lines of the original.
9. A folder that an earlier version saved opens with the same packages, rules and lists, even if it
   holds writes that would now be refused.
10. A rule never lists a package, or refuses a write of it, if that version isn't covered and, for
    `distinct-names`, has no covered twin.
11. An accepted rename leaves the new name with just the fields that the old one had, and changes no
    other package.
12. No session sees a renamed package under both names or under neither, and no crash leaves it so.
13. A backup or restore that README.md's steps report as done holds just what the original held at
    that moment, whatever is later done to the original.
14. A folder is refused if a commit or a list in its log doesn't agree with the rows, even if the rule
    has since been dropped.

## Other rules
Transactions
- A refused `put`, `set`, `delete` or `rename` aborts its transaction. The session's statements are
  then refused until it ends the transaction, and nothing is committed.
- For conflicts and rules, a rename is a delete of the old name and then a `put` of the new one. Both
  are new writes, even if the transaction wrote the package before a rule was added.
- Of two open transactions that write the same package, the first to commit wins. The other is
  refused, and nobody waits.
- A write is judged against the latest committed table and the transaction's own writes, not its
  snapshot: once when it's made, and again at the commit.
- A write that was made before a rule was added may commit as an old violation, even if that lists
  a twin that was published after the rule. One that's made afterward is checked, even in an older
  transaction.
- Under `distinct-names`, such an older write stays old through edits, unless one brings the package
  into scope while it's in no clash.
- A write may bring a package into that rule's scope if its transaction's older writes have already
  put it in a clash, since that makes no new violator.
- Commands about rules take effect at once. They're never part of a transaction.
- A transaction that's open when the script ends or stops is rolled back.
- An older transaction holds up a scan even if it has written nothing. `scan` and `finish` then say
  who they're waiting for, which isn't a refusal.

Rules
- A field's values are a set, so `maintainers=ann,ann` is one maintainer.
- `only` accepts a package that doesn't have the field. `status` shows its values in order, once each.
- One version of a package is no worse than another for `at-least` if it has as many values in the
  field, or more, and for `only` if the other has each forbidden value that it has. A version that
  breaks the rule is always worse than one that isn't covered.
- A `put` or `set` that leaves a package breaking such a rule has to leave it no worse than the
  latest committed version, or else than the one that its transaction last wrote (a delete leaves
  none). Each rule is judged separately, from when it's added, wherever its scan is.
- Otherwise the write "would break rule RULE further", which names the first such rule in order
  of name. A conflict, or a new violation of any rule, is reported in place of that.
- Punctuation is ASCII's, and Unicode's category P. Other symbols, such as emoji, tell names apart.
- Case counts in names, so `Left-Pad` and `leftpad` aren't twins.
- Two twins clash if either is covered. Every package in a clash is a violator, covered or not,
  whichever came first.
- If a name would clash with several twins, the refusal may give any of them.
- A new name is refused if it would clash, even if the same transaction deletes another of its twins.
- A package can enter the scope of `distinct-names` unless that makes a new violator of it or of a
  twin. If another session then gives it a twin, the commit is refused, but a further edit isn't.
- A transaction can put back a name that it has deleted, unless that makes a new violator of the
  name or of a twin. That goes even for a twin that it wrote before the rule was added.
- During a scan, `violations` shows only the rows that the scan has passed, in order of name.

Scripts and files
- Names and values have no ASCII spaces or control characters. The name of a package or a field has
  no `=`, and a value has no comma.
- A character is unseen if its Unicode category is Cf, Zs, Zl or Zp. A line is bad if it has one in
  the name that `put` or `rename` publishes, in a value that `put` or `set` gives, or in that value's
  field. The message gives the first, as in `U+00AD`, unless the line is bad anyway.
- `get`, `delete`, `set` and `rename` can name a package that has unseen characters, and `FIELD=` such
  a field. A rename keeps any that are in the package's fields and values. Rules count them as
  letters. But U+2028, U+2029 and the marks that change the direction of text count as control
  characters, which no command can have.
- A clause makes its line bad if it's repeated or out of order, lacks a field or values, or has an
  empty value or an unseen character. Clauses start after the rule's own words, so `only where a=b`
  is a rule about the field `where`.
- A list of values that has a comma can't have an `=`, even if it only repeats one value. The message
  gives the line's first such value, unless the line is bad anyway, even just for lack of a newline.
- A last line with no newline is bad, unless it's blank or a comment. The message has the word
  `newline`, unless the line is bad anyway. A comment that isn't UTF-8 is bad, even if a cut made
  it so.
- A run that has saved something makes a checkpoint once old scans would cost a start about one and a
  half times what loading the packages does. To bring that on, it pads the log by up to about the
  size of the last checkpoint. If that fails, the run goes on, with a notice on standard error. An
  earlier version can't open a log that a crash or a failure has left with padding in it.
- Once a record is synced, the log adds a mark after it. If a crash has left the last record without
  its mark, damage in it can't be told from a torn write, so that record alone is dropped, with a
  notice on standard error. Its first 256 KB are kept in registry.torn. Damage that has a sound
  record or mark after it keeps the folder from opening.
- Damage that runs to the log's end looks like a torn write too, however many records it covers. If
  the log was cut between two records, there's no notice. Either way, a log that has lost its end
  usually opens, without the changes that were lost.
