# Notes

## Rules that must always hold
1. A rule is called valid only when every committed package satisfies it, and then it stays valid.
2. No write that's made after a rule was added adds a violation of it or makes one worse, even by
   changing what's covered, in any order of sessions.
3. An old violator can still be edited or deleted. `at-least` and `only` never refuse an edit that's
   no worse, at the write or at the commit.
4. A rule never lists a package, or refuses a write of it, if that version isn't covered and, for
   `distinct-names`, has no covered twin.
5. A rule's scan doesn't start while a transaction that's older than the rule is open.
6. Once the scan is complete, the list of violations is exactly what a fresh check finds, whatever
   is written during the scan or after it, and however packages move in and out of scope.
7. A transaction reads the packages as they were when it began, with its own writes, and never
   overwrites a change that it didn't see.
8. An accepted rename leaves the new name with just the fields that the old one had, and changes no
   other package. No session or crash shows it under both names or under neither.
9. What the engine has acknowledged survives a crash: commits, rules, the scan's place and the list.
   A commit survives whole or not at all.
10. A script that's cut at any byte runs only whole lines of the original.
11. A folder that an earlier version saved opens with the same packages, rules and lists, even if it
    holds writes that would now be refused.
12. A folder is refused if a commit or a list in its log doesn't agree with the packages, even if
    the rule has since been dropped.
13. A backup or restore that README.md's steps report as done holds just what the original held at
    that moment, whatever is later done to the original.

## Other rules

### Transactions

- A refused `put`, `set`, `delete` or `rename` aborts its transaction. The session's statements are
  then refused until it ends the transaction, and nothing is committed.
- Of two open transactions that write the same package, the first to commit wins. The other is
  refused, and nobody waits.
- A write is judged against the latest committed packages and the transaction's own writes, not its
  snapshot: once when it's made, and again at the commit.
- A conflict is reported first, then a new violation of any rule, and only then a worse one. If a
  write is worse for several rules, the refusal gives the first in order of name.
- Commands about rules take effect at once. They're never part of a transaction.
- A transaction that's open when a bad line or a failure stops the script is rolled back.

### Writes that are older than a rule

- A write that was made before a rule was added may commit as an old violation, even if that lists
  a twin that was published after the rule. One that's made afterward is checked, even in an older
  transaction. A rename's two writes are always new.
- Under `distinct-names`, an older write stays old through edits, unless one brings the package
  into scope while it's in no clash.
- A write may bring a package into that rule's scope if its transaction's older writes have already
  put it in a clash. It can commit even if those have since been undone.
- An older transaction holds up a scan even if it has written nothing. `scan` and `finish` then say
  who they're waiting for, which isn't a refusal.

### Values and lists of violators

- A field's values are a set, so `maintainers=ann,ann` is one maintainer. `status` shows a rule's
  values in order, once each.
- For "no worse", each rule is judged separately, from when it's added, wherever its scan is. A
  version that breaks the rule is always worse than one that isn't covered, and a transaction's
  delete leaves no version of its own to compare with.
- During a scan, `violations` shows only the packages that the scan has passed, in order of name.

### Twins

- Punctuation is ASCII's, and Unicode's category P. Case and other symbols, such as emoji, tell
  names apart, so `Left-Pad` and `leftpad` aren't twins.
- A new name is refused if it would clash, even if the same transaction deletes another of its
  twins. If it would clash with several, the refusal may give any of them.
- A package can enter the scope, and a transaction can put back a name that it has deleted, unless
  that makes a new violator of it or of a twin. That goes even for a twin that was written before
  the rule.
- If another session gives a twin to a package that has entered the scope, the commit is refused,
  but a further edit isn't.

### Lines

- Names and values have no ASCII spaces or control characters. U+2028, U+2029 and the marks that
  change the direction of text count as control characters, which no command can have. The name of a
  package or a field has no `=`, and a value has no comma.
- A clause makes its line bad if it's repeated or out of order, lacks a field or values, or has an
  empty value. Clauses start after the rule's own words, so `only where a=b` is a rule about the
  field `where`.
- A list that only repeats one value still counts as several, so it can't have an `=`.
- A comment that isn't UTF-8 is bad, even if a cut made it so.
- Of a line's mistakes, these are reported last, in this order: its first unseen character, as in
  `U+00AD`; a missing newline, with the word `newline`; and its first value that has an `=` in a
  list. But an unseen character in a `where` comes before a mistake in the `unless`'s values.

### The log

- A run that has saved something makes a checkpoint once old scans would cost a start about one and
  a half times what loading the packages does. To bring that on, it pads the log by up to about the
  size of the last checkpoint.
- Once a record is synced, the log adds a mark after it. Damage that has a sound record or mark
  after it keeps the folder from opening.
- Damage that runs to the log's end can't be told from a torn write, however many records it covers.
  Those records alone are dropped, with a notice on standard error, and their first 256 KB are kept
  in registry.torn. If the log was cut between two records, there's no notice.
