# Tightening rules on live data

A storage engine for a package registry, which takes on new rules while transactions continue. A
rule is enforced on new writes at once. The engine then waits out the older transactions, scans the
existing rows in batches that survive a restart, and keeps a list of the old violations. The rule
is valid once the scan is complete and the list is empty.

## Run it

`stet build` writes the program to tmp/main. It runs a script, from a file or from standard input,
against the registry in a folder, which it creates if need be.

    tmp/main tmp/db <<'END'
    put left-pad maintainers=ann
    eve: begin
    eve: put chalk maintainers=eve
    add-rule two at-least 2 maintainers
    eve: commit
    finish two
    violations two
    set left-pad maintainers=ann,bob
    delete chalk
    END

prints

    wrote left-pad
    eve: began
    eve: wrote chalk
    rule two: enforced, waiting for eve
    eve: committed
    rule two: scan complete, 2 violations to fix
    rule two: scan complete, 2 violations to fix
      chalk
      left-pad
    wrote left-pad
    deleted chalk
    rule two: valid

`tmp/main tmp/tour examples/tighten.txt` runs a longer story, and prints examples/tighten.out.

Each line is `[SESSION:] COMMAND`, or a comment that starts with `#`. The lines run in order, so a
script says exactly how its sessions interleave. A last line with no newline may have been cut
short, so it's bad and isn't run, unless it's blank or a comment.

| Command | What it does |
| --- | --- |
| `begin`, `commit`, `rollback` | Start or end the session's transaction. Outside one, each write commits by itself. |
| `put NAME [FIELD=VALUE,...]...` | Publishes a package, or replaces all of it. |
| `set NAME FIELD=VALUE,...` | Replaces the given fields of a package. `FIELD=` clears one. |
| `delete NAME`, `get NAME`, `list` | Delete a package, show one, or show them all. |
| `rename OLD NEW` | Gives a package a new name, with the same fields. OLD is then free. |
| `add-rule RULE at-least COUNT FIELD` | Requires that many different values in the field. |
| `add-rule RULE only FIELD VALUE,...` | Forbids any other value in the field. |
| `add-rule RULE distinct-names` | Forbids names that differ only in punctuation. |
| `add-rule ... [where FIELD=VALUE,...] [unless FIELD=VALUE,...]` | Limits any of those to some packages. |
| `drop-rule RULE` | Forgets the rule and its list. |
| `scan RULE [ROWS]` | Scans one batch, of 1000 rows unless given. |
| `finish RULE [ROWS]` | Scans batch after batch, to the end. |
| `violations RULE` | Shows the saved list. |
| `check RULE` | Checks every row afresh, without using the list. |
| `status` | Shows where each rule stands. |

An old violator of `at-least` or `only` can be edited, but not made worse. While it breaks the rule,
it can't be left with fewer values in the field, or with a new forbidden one. An edit passes if it's
no worse than the committed version, or than the one that its own transaction last wrote. Otherwise
the answer is `refused: NAME would break rule RULE further`.

A value can contain `=` only if it's alone, as in `url=https://x.org/?a=b`. A line is bad if it has
one in a list of several values, as `maintainers=ann,license=GPL` does, since that's usually a comma
typed for a space. This goes for `put`, `set`, the values of `only`, `where` and `unless`. Such lists
that are already saved stay as they are, and their packages can be edited, renamed and deleted.

A line is bad if it would store an unseen character (Unicode's categories Cf, Zs, Zl and Zp), such
as a soft hyphen or a no-break space, in a name, a field or a value. To clean up those that are
already saved, `get`, `delete` and `set` can name such a package, and `FIELD=` clears such a field.
`rename` can give it a clean name, and keeps its fields as they are, with any unseen characters.
Other look-alikes still count as letters, so they can get a name past `distinct-names`, or count as
another value. They include a minus sign (U+2212), a Cyrillic letter, and invisible characters of
other categories, such as a variation selector (U+FE0F) or a Hangul filler (U+3164).

With `--auto-scan N`, each rule that's ready scans N more rows after every command. With
`--checkpoint-bytes N`, the log grows by at least N bytes (4 MiB unless given) between checkpoints.
Scans can bring one on sooner, since a start checks each scan that's in the log again. So however
many there have been, a start takes at most about three times what it would without them. A very
large N puts those checkpoints off too.

The exit code is 0 if the script ran, and 1 if it ran but a command was refused. It's 2 for a bad
argument or line, and 3 if storage or output failed. Both of those stop the script.

The folder holds a write-ahead log, which is synced for each change, and one process may have it
open at a time. The table is held in memory: a million packages took 73 MB on disk, 3 seconds and
500 MB to open, and about 4 seconds to scan and check for two rules. A rule that's added
during a transaction costs a note of its name on each write so far, until it's dropped. Under 200,000
writes, ten rules took 265 MB with short names and 475 MB with names of 38 bytes, against 155 MB.

## Renaming a package

`rename OLD NEW` answers `renamed OLD to NEW`. It does what `delete OLD` and then a `put` of NEW with
the same fields would do in one transaction. NEW may be a respelling, as in
`rename left_pad left-pad`, and two packages can swap names by way of a third.

Both names are looked up as `get` would in that session. The first of these that applies refuses
the rename, which aborts its transaction:

| When | The answer, after `refused:` |
| --- | --- |
| OLD is missing. | `there's no package OLD` |
| NEW is taken, or is the same as OLD. | `there's already a package NEW` |
| Another session has committed a write of either name since the transaction began. | `NAME was changed after this transaction began` |
| A rule would refuse that `put` of NEW. | `NEW would break rule RULE`, ending as it would for `put` |

As with any write, the commit can still be refused for a later conflict or twin.

**A violation doesn't move to a new name.** Fix an old violator of `at-least` or `only`, or take it
out of scope, before you rename it. A package that's in a clash needs a name that won't be in one.

The line is bad unless it has exactly two names, and NEW is one that `put` could publish.

## Covering only some packages

A rule may end with `where FIELD=VALUE,...`, with `unless FIELD=VALUE,...`, or with both in that
order. A package matches a clause if its field has any of those values. It's covered if it matches
the `where`, if there is one, and doesn't match the `unless`.

    tmp/main tmp/scoped <<'END'
    put openssl maintainers=ann tier=critical
    put request maintainers=bob tier=critical
    put left-pad maintainers=cy
    add-rule two at-least 2 maintainers where tier=critical unless status=archived
    put chalk maintainers=eve
    set chalk tier=critical
    finish two
    check two
    set openssl maintainers=ann,bob
    set request status=archived
    status
    END

prints

    wrote openssl
    wrote request
    wrote left-pad
    rule two: enforced, ready to scan
    wrote chalk
    refused: chalk would break rule two
    rule two: scan complete, 2 violations to fix
    rule two: a fresh check finds 2 violations and 2 covered packages
      openssl
      request
    wrote openssl
    wrote request
    rule two: valid
    4 packages, 1 rule
    rule two (at-least 2 maintainers where tier=critical unless status=archived): valid

**A misspelled clause can cover nothing, and the rule then looks valid.** So see that `check` counts
as many covered packages as you expect.

For `at-least` and `only`, leaving the scope fixes a violation, and a package has to comply to enter
it. A transaction that takes an old violator out can only bring it back no worse than the committed
version.

For `distinct-names`, two twins (names that differ only in punctuation) clash if either is covered,
and both are then violators. So `where tier=critical` protects critical names from look-alikes.
`unless legacy=yes` lets old twins stay once all are marked, and still refuses a new, unmarked one.

Folders from before there were scopes still open. But once this version has saved any rule in a
folder, as a checkpoint does too, an earlier version can't open it.

## Copying a folder

**A copy that was cut short can open with no error, and silently lack the latest commits.** So use
these steps, which need GNU's cp, mv and sync. Wait until no run has either folder open, and start
none until you're done. The two names are on the first line, and either may be changed.

To back up `db` as `backup`:

    sh -eus db backup <<'END'
    ls "$1/registry.0" "$1/registry.1" > /dev/null
    part=$(mktemp -d "$2.part.XXXXXX")
    trap 'rm -rf "$part"' EXIT
    cp -RLp "$1/." "$part"
    diff -r "$1/." "$part" >&2
    sync -f "$part"
    mv -T "$part" "$2"
    sync -f "$2"
    END

That never replaces an earlier backup. It fails instead, so give each one a new name. It also serves
to copy a registry elsewhere.

To restore `backup` as `db`, whether or not there's a `db` already:

    sh -eus backup db <<'END'
    ls "$1/registry.0" "$1/registry.1" > /dev/null
    from=$(realpath "$1")
    to=$(realpath "$2")
    case $from/ in "$to"/*) echo "$1 is the same folder as $2, or is inside it" >&2; exit 1; esac
    part=$(mktemp -d "$to.part.XXXXXX")
    trap 'rm -rf "$part"' EXIT
    cp -RLp "$from/." "$part"
    diff -r "$from" "$part" >&2
    sync -f "$part"
    mv -Tv --backup=numbered "$part" "$to"
    sync -f "$to"
    END

The folder that it replaces is kept beside it as `db.~1~`, or with the next number, until you remove
it. If `db` is a symbolic link, the link stays, and the folder that it leads to is the one replaced.

Each either exits with 0, and has left a whole, separate copy, or says what went wrong and exits with
another code. If one is interrupted, follow it again before you run anything else, since `db` may be
missing in the middle of a restore. A leftover folder with `.part.` in its name can be removed.

## What's proved

These are proved for any table, any scopes, and any order of sessions, writes and batches. A row is
one package. For rules and conflicts, a rename counts as two writes: a delete of OLD, and then a
`put` of NEW.

The proofs have three limits:
- They say when a rule, a conflict or a rename's names make the engine refuse. It's only tested that
  each command reaches the engine, in the right session, and that the engine's answer reaches you.
- They end at the bytes that are handed to the log. Surviving a crash is only tested.
- They don't rule out a panic, running out of memory, or being slow.

Rules
- A row is covered just if it has a value that the `where` lists, and none that the `unless` lists.
  A clause that's left out excludes nothing.
- `at-least` accepts a covered row just if the field has that many different values, and `only` just
  if the field has no other value. Both accept any other row, and count a violator as worse than it.
- A rule never lists a package, or refuses a write or a commit of it, unless that version is covered
  or, for `distinct-names`, has a covered twin. A twin that a refusal names would clash with it.
- No committed row breaks a rule that's called valid, and the rule stays valid until it's dropped.
  A rule that no row breaks is called valid once its scan is complete.
- `add-rule` adds the rule that it's given, and `drop-rule` drops the one that it names. Commands
  about rules add, drop or redefine no other.
- A rule's list holds exactly the violators that its scan has passed, and so all of them after it.
  A fresh `check` finds exactly the violators too, and counts exactly the covered rows.
- However old its transaction is, an accepted write makes no row a violator unless it already was
  one, in the table or with that transaction's earlier writes.
- A commit only makes a row a violator if its transaction is older than the rule, and the writes
  that it had made when the rule was added would have been enough to do so. Those writes count even
  if it has since undone them. Once the rule's scan has started, no commit makes a new violator.
- A rule never refuses a delete. It refuses a write only if that row would be a new violator or a
  worse one, or if the write would make a violator of another row. It refuses a commit only for a
  row that would be a new violator.
- No accepted write makes a package worse for an `at-least` or `only` rule. However many edits a
  transaction makes, a violator that it commits is no worse than the version that it replaces, or
  than the one that it had written when the rule was added.
- `at-least` and `only` never refuse an edit that's no worse, and never refuse a commit. A write
  that's refused as worse is refused under the first such rule in order of name.
- A rule's scan doesn't start while an older transaction is open, and nothing else holds it up.
  Each batch moves it forward.

Transactions
- An accepted `put`, `set` or `delete` changes the row that it names, as it says, and no other. A
  session's commands leave the other sessions' writes alone, and so do commands about rules.
- An accepted `rename` leaves NEW with just the fields that OLD had, leaves nothing under OLD, and
  changes no other row. One that's refused commits nothing itself. That it also aborts its
  transaction, so that half of it can't be committed later, is only tested.
- The engine refuses a rename if OLD is missing, or else if NEW is taken. Otherwise only a conflict
  or a rule can refuse it, and never for making NEW a twin of OLD.
- Only a commit changes the committed rows, and it makes all of its writes or none. A write outside
  a transaction is committed by the time that it's answered.
- A transaction reads the table as it was when it began, with its own writes.
- A transaction never commits a write of a row that another has committed since it began, and
  nothing else counts as a conflict.

Scripts
- A line that's found to have no newline is never run. Noticing that it has none is only tested.
- No `put` or `rename` is run with an unseen character in the name that it publishes, and no `put`
  or `set` with one in a value or in that value's field.
- No `put`, `set` or `add-rule` is run with an `=` in one of several different values of a list.

Saving
- All that a command does to the committed rows, the rules and the scans goes into one record for
  the log. Each batch of `finish` or `--auto-scan` has a record of its own.
- The log accepts that record before the answer is printed, and before the next batch or checkpoint.
  A line only succeeds once the log has accepted all of its records.
- Replaying a record on the registry as it was before the command succeeds, and gives the same rows,
  rules, scans and lists as the command did.

## What's only tested

- Which names differ only in punctuation. The proofs about `distinct-names` take that as given.
- Which characters are unseen, and that a line may have them where it doesn't store them.
- That a lone value may have an `=`, that one which is repeated may not, and which one is reported.
- Reading a rule's clauses, and refusing bad ones.
- Splitting the input into lines, and noticing that the last has no newline. A test cuts a script at
  every byte.
- That a write which was made before `distinct-names` can then be edited and committed. The proofs
  only show that it's let off when the rule is added, and that no other write is.
- That a new violation is reported before a worse one.
- That a folder from an earlier version opens, though it has writes that would now be refused.
- That a crash leaves a renamed package under just one name. The proofs show that both names are in
  one record, and not that the log keeps a record whole.
- That a refused write aborts its transaction, and when `begin`, `commit` and `rollback` are refused
  as out of place, or `set` and `delete` for want of a package.
- How far a batch goes, that `finish` goes to the end, and which scans `--auto-scan` advances.
- Reading scripts, stopping at a failure, exit codes, and the wording and order of what's printed,
  including that `get`, `list`, `violations` and `check` print all that they found.
- That a checkpoint holds the whole registry, and that opening a folder replays every record that
  the log accepted. Tests simulate crashes, power cuts and disk faults, damage the log's last
  record and earlier ones, and cut it short. test/large.sh kills the real program in the middle of a
  scan of 200,000 packages.
- That old scans don't slow a start. test/many-scans.sh times one after each kind of rule.
- What rules cost in memory when they're added during a large transaction (test/late-rules.sh).
- That a scope doesn't make a large commit much slower, or a later start (test/large-commits.sh).
- The steps for copying a folder. test/backup.sh follows them as they're written above, on links,
  names that are taken, folders that aren't registries, and tools that fail.

Tests also compare interleaved sessions with a plain model. They draw every kind of write, rule and
scope, renames, scans, `finish`, automatic scans, restarts, and rules that are redefined under an
open transaction.

## What's checked at run time

- Opening a folder replays its log through the rules, and refuses the folder if a saved commit or
  list doesn't agree with the rows.
- A row's values are in order with no repeats.
