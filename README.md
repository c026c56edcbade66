# Tightening rules on live data

This is a storage engine for a package registry. It lets a policy team bring in a new rule, such as
"every package needs two maintainers", while people go on publishing.

The engine enforces the rule on new writes at once. It then waits for older transactions to end, and
scans the existing packages in batches that survive a restart. It keeps a list of the old packages
that break the rule, which are called *violators*. Once the scan is complete and every violator has
been fixed, it declares the rule *valid*.

## Run it

Run `stet build`, which writes the program to tmp/main. The program takes the folder that holds the
registry, and runs a script from standard input, or from a file if you name one too.

In this script, a rule arrives while Eve is in the middle of publishing. The scan finds her package
and an older one, and the rule becomes valid once one is fixed and the other deleted.

    tmp/main tmp/db <<'END'
    put left-pad maintainers=ann
    eve: begin
    eve: put chalk maintainers=eve
    add-rule two at-least 2 maintainers
    eve: commit
    finish two
    violations two
    set left-pad maintainers=ann,bob
    delete chalk
    END

The first run creates tmp/db, and says so on standard error. It then prints this:

    wrote left-pad
    eve: began
    eve: wrote chalk
    rule two: enforced, waiting for eve
    eve: committed
    rule two: scan complete, 2 violations to fix
    rule two: scan complete, 2 violations to fix
      chalk
      left-pad
    wrote left-pad
    deleted chalk
    rule two: valid

The registry stays in tmp/db for the next run, so remove that folder to try the example again. For a
longer story, run `tmp/main tmp/tour examples/tighten.txt`, which prints examples/tighten.out.

## Writing a script

Each line is `[SESSION:] COMMAND`, or a comment that starts with `#`. The lines run in order, so a
script says exactly how its sessions interleave.

| Command | What it does |
| --- | --- |
| `begin`, `commit`, `rollback` | Start or end the session's transaction. Outside one, each write commits by itself. |
| `put NAME [FIELD=VALUE,...]...` | Publishes a package, or replaces all of it. |
| `set NAME FIELD=VALUE,...` | Replaces the given fields of a package. `FIELD=` clears one. |
| `delete NAME`, `get NAME`, `list` | Delete a package, show one, or show them all. |
| `rename OLD NEW` | Gives a package a new name, with the same fields. OLD is then free. |
| `add-rule RULE at-least COUNT FIELD` | Requires that many different values in the field. |
| `add-rule RULE only FIELD VALUE,...` | Forbids any other value in the field. |
| `add-rule RULE distinct-names` | Forbids *twins*, which are names that differ only in punctuation. |
| `add-rule ... [where FIELD=VALUE,...] [unless FIELD=VALUE,...]` | Limits any of those rules to some packages. |
| `drop-rule RULE` | Forgets the rule and its list. |
| `scan RULE [COUNT]` | Scans one batch of COUNT packages, or of 1000. |
| `finish RULE [COUNT]` | Scans batch after batch, to the end. |
| `violations RULE` | Shows the saved list of violators. |
| `check RULE` | Checks every package afresh, without using the list. |
| `status` | Shows where each rule stands. |

With `--auto-scan N`, each rule that's ready scans N more packages after every command.

Each change is synced to a log in the folder before it's answered. From time to time, the log is
replaced with a *checkpoint*, which is a copy of the registry as it stands. With
`--checkpoint-bytes N`, the log grows by at least N bytes between checkpoints, in place of 4 MiB.
Scans can bring one on sooner, so that a start takes at most about three times what it would without
them. A very large N puts those checkpoints off too.

| Exit code | What it means |
| --- | --- |
| 0 | The script ran. |
| 1 | The script ran, but a command was refused. |
| 2 | An argument or a line was bad, and the script stopped there. |
| 3 | Storage or output failed, and the script stopped there. |

### Editing a violator

An old violator of `at-least` or `only` can be edited, but not made worse. While it breaks the rule,
it can't be left with fewer values in the field, or with a new forbidden one. An edit passes if it's
no worse than the committed version, or than the one that its own transaction last wrote. Otherwise
the answer is `refused: NAME would break rule RULE further`.

### Covering only some packages

A rule may end with `where FIELD=VALUE,...`, with `unless FIELD=VALUE,...`, or with both in that
order. A package matches a clause if its field has any of those values. It's *covered*, or in the
rule's *scope*, if it matches the `where`, if there is one, and doesn't match the `unless`.

    tmp/main tmp/scoped <<'END'
    put openssl maintainers=ann tier=critical
    put request maintainers=bob tier=critical
    put left-pad maintainers=cy
    add-rule two at-least 2 maintainers where tier=critical unless status=archived
    put chalk maintainers=eve
    set chalk tier=critical
    finish two
    check two
    set openssl maintainers=ann,bob
    set request status=archived
    status
    END

That prints this:

    wrote openssl
    wrote request
    wrote left-pad
    rule two: enforced, ready to scan
    wrote chalk
    refused: chalk would break rule two
    rule two: scan complete, 2 violations to fix
    rule two: a fresh check finds 2 violations and 2 covered packages
      openssl
      request
    wrote openssl
    wrote request
    rule two: valid
    4 packages, 1 rule
    rule two (at-least 2 maintainers where tier=critical unless status=archived): valid

For `at-least` and `only`, leaving the scope fixes a violation, and a package has to comply to enter
it. A transaction that takes an old violator out can only bring it back no worse than the committed
version.

For `distinct-names`, two twins *clash* if either is covered, and both are then violators. So
`where tier=critical` protects critical names from look-alikes. `unless legacy=yes` lets old twins
stay once all are marked, and still refuses a new, unmarked one.

### Renaming a package

`rename OLD NEW` answers `renamed OLD to NEW`. It does what `delete OLD` and then a `put` of NEW
with the same fields would do in one transaction. NEW may be a respelling, as in
`rename left_pad left-pad`. Two packages can swap names by way of a third, which is best done in one
transaction.

Both names are looked up as `get` would in that session. The first of these that applies refuses
the rename, which aborts its transaction:

| When | The answer, after `refused:` |
| --- | --- |
| OLD is missing. | `there's no package OLD` |
| NEW is taken, or is the same as OLD. | `there's already a package NEW` |
| Another session has committed a write of either name since the transaction began. | `NAME was changed after this transaction began` |
| A rule would refuse that `put` of NEW. | `NEW would break rule RULE`, ending as it would for `put` |

As with any write, the commit can still be refused for a later conflict or twin.

**A violation doesn't move to a new name.** Fix an old violator of `at-least` or `only`, or take it
out of scope, before you rename it. A package that's in a clash needs a name that won't be in one.

### Bad lines

A line that can't be read as a command is bad. So are these, which are likely to be mistakes:

- A last line with no newline is bad, since it may have been cut short. It may be blank or a
  comment.
- A line is bad if it has an `=` in a list of several values, as `maintainers=ann,license=GPL` does,
  since that's usually a comma typed for a space. This goes for `put`, `set`, the values of `only`,
  `where` and `unless`. A value that's alone may have one, as in `url=https://x.org/?a=b`.
- A line is bad if it would store an *unseen* character, such as a soft hyphen or a no-break space,
  in a package's name, a field, a value or a clause. Those are Unicode's categories Cf, Zs, Zl and
  Zp.

An earlier version may have saved such lists and characters, and their packages can still be edited,
renamed and deleted. `get`, `set`, `delete` and `rename` can name a package that has an unseen
character, and `FIELD=` clears a field that has one.

## Copying a folder

**A copy that was cut short can open with no error, and silently lack the latest commits.** So use
these steps, which need GNU's cp, mv and sync. Wait until no run has either folder open, and start
none until you're done. The two names are on the first line, and either may be changed.

To back up `db` as `backup`:

    sh -eus db backup <<'END'
    ls "$1/registry.0" "$1/registry.1" > /dev/null
    part=$(mktemp -d "$2.part.XXXXXX")
    trap 'rm -rf "$part"' EXIT
    cp -RLp "$1/." "$part"
    diff -r "$1/." "$part" >&2
    sync -f "$part"
    mv -T "$part" "$2"
    sync -f "$2"
    END

That never replaces an earlier backup. It fails instead, so give each one a new name. It also serves
to copy a registry elsewhere.

To restore `backup` as `db`, whether or not there's a `db` already:

    sh -eus backup db <<'END'
    ls "$1/registry.0" "$1/registry.1" > /dev/null
    from=$(realpath "$1")
    to=$(realpath "$2")
    case $from/ in "$to"/*) echo "$1 is the same folder as $2, or is inside it" >&2; exit 1; esac
    part=$(mktemp -d "$to.part.XXXXXX")
    trap 'rm -rf "$part"' EXIT
    cp -RLp "$from/." "$part"
    diff -r "$from" "$part" >&2
    sync -f "$part"
    mv -Tv --backup=numbered "$part" "$to"
    sync -f "$to"
    END

The folder that it replaces is kept beside it as `db.~1~`, or with the next number, until you remove
it. If `db` is a symbolic link, the link stays, and the folder that it leads to is the one replaced.

Each either exits with 0, and has left a whole, separate copy, or says what went wrong and exits
with another code. If one is interrupted, follow it again before you run anything else, since `db`
may be missing in the middle of a restore. A leftover folder with `.part.` in its name can be
removed.

## Limits

### A rule can miss what you meant

- **A misspelled clause can cover nothing, and the rule then looks valid.** So see that `check`
  counts as many covered packages as you expect.
- **An `only` rule on a misspelled field becomes valid with no hint,** even from `check`, since it
  accepts any package that lacks the field.
- Look-alikes count as different letters, so they can get a name past `distinct-names`, or count as
  another value. They include a minus sign (U+2212), a Cyrillic letter, and invisible characters of
  other categories, such as a variation selector (U+FE0F) or a Hangul filler (U+3164). The two
  encodings of `é`, as one character and as `e` with an accent, differ too.
- A session's name and a rule's own words may have unseen characters. So two sessions that print
  alike can be different, and a rule's field can be misspelled though it looks right.

### A script can do less, or more, than you meant

- A script that ends inside a transaction can exit with 0. The transaction is rolled back, and only
  the output says so.
- A second `begin` is refused, but leaves the first transaction open. So the next `commit` also
  saves what was written before that `begin`.
- A lone carriage return doesn't end a line. If a script has only those, and starts with a comment,
  it runs nothing and exits with 0.
- A script mustn't be rewritten while it runs, or the run may go on from the middle of a line.

### Memory and time

- The whole registry is held in memory. A million packages took 73 MB on disk, 3 seconds and 500 MB
  to open, and about 4 seconds to scan and check for two rules.
- An idle transaction keeps every later version of every package in memory, until it ends.
- A rule that's added during a transaction costs a note of its name on each write so far, until it's
  dropped. Under 200,000 writes, which took 155 MB, ten rules took 265 MB with short names, and
  475 MB with names of 38 bytes.
- Very many twins of one name are slow, and so are very many rules. One transaction that deleted
  40,000 twins and wrote 40,000 more times took 20 seconds. Under 1,000 scoped `distinct-names`
  rules, a folder with 5,000 commits took 14 seconds to open.

### The folder

- Only one process may have a folder open at a time.
- A checkpoint after scans briefly needs disk room for about three times the table of packages. If
  it fails, the run goes on, with a notice on standard error.
- A log that has lost its end usually opens, without the changes that were lost, and perhaps with no
  notice.
- Folders from earlier versions open, but the reverse may not be true. A version from before there
  were scopes can't open a folder once this one has saved a rule in it, as a checkpoint does too.
  Nor can an earlier version open one where a checkpoint after scans was cut short.

## What's proved

These are proved for any packages, any scopes, and any order of sessions, writes and batches.
`stet prove --list-claims` gives the exact claims, and some finer ones.

- **A valid rule holds.** No committed package breaks a rule that's called valid, and it stays valid
  until it's dropped. A rule that no package breaks is called valid once its scan is complete.
- **The list is exact.** It holds just the violators that the scan has passed, and so all of them
  after the scan. A fresh `check` finds just the violators too.
- **No later write adds a violator.** A commit only makes a new one if what its transaction had
  written before the rule would have been enough to. The scan waits for such older transactions, and
  for nothing else.
- **No later write makes a package worse** for `at-least` or `only`, and neither refuses an edit
  that's no worse.
- **Rules ask no more than they say.** `at-least`, `only`, `where` and `unless` mean what this page
  says. A rule only refuses a write that would make a new violator or a worse one, so it never
  refuses a delete.
- **Transactions are kept apart.** Each reads the packages as they were when it began, with its own
  writes. It commits all of those or none, and never overwrites a change that it didn't see.
- **A write does just what it says.** An accepted `put`, `set`, `delete` or `rename` changes the
  packages that it names, as it says, and no others.
- **Three kinds of bad line are never run.** They are one that's found to have no newline, one that
  has an `=` among several different values, and one that would give a package an unseen character.
- **A change is saved before it's answered.** Each commit's writes, each batch, and each added or
  dropped rule make one record, which the log accepts first. Replaying it gives the same packages,
  rules, scans and lists.

The proofs are about the engine, and end at the bytes that it hands to the log. They don't rule out
a panic, running out of memory, or being slow.

## What's only tested

- **Surviving a crash** is only tested, and so are checkpoints and opening an earlier version's
  folder. Tests simulate kills, power cuts and disk faults, and damage the log and cut it short.
  test/large.sh kills the real program in the middle of a scan of 200,000 packages.
- **Reading a script** is only tested. That includes splitting it into lines, noticing a missing
  newline, reading a rule's clauses, and handing each command to the engine in the right session.
- **Which characters are punctuation, and which are unseen,** is only tested. The proofs take both
  as given.
- **What's printed** is only tested, and so are the exit codes, and which of several mistakes or
  refusals is reported.
- **Some of a session's rules** are only tested. They are that a refused write or rename aborts its
  transaction, when a command is out of place or lacks its package, and that a write from before
  `distinct-names` can still be edited and committed.
- **How far a scan goes** is only tested, for a batch, for `finish` and for `--auto-scan`.
- **Time and memory** are only tested, by the scripts in test/. Two of those also run this page's
  examples, and its steps for copying a folder.

Tests also compare interleaved sessions with a plain model, over every kind of write, rule, scope,
scan and restart.

Two things are checked at run time. Opening a folder replays its log through the rules, and refuses
the folder if a saved commit or list doesn't agree with the packages. And each package's values are
checked to be in order, with no repeats.

## Working on it

`stet prove --thorough` proves the claims, and `stet test --thorough --scripts` runs every test.
NOTES.md has the rules that must always hold, and the finer ones that this page leaves out.

A line passes from src/main.stet to script.stet, which parses it, and then to sessions.stet, which
runs it. database.stet has the transactions, registry.stet the committed state, and store.stet the
log. checks.stet lists every check that can refuse a write, in order. A module's own tests are
beside it, and those that span modules are in src/tests/.
