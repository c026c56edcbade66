# Tightening rules on live data

A storage engine for a package registry, which takes on new rules while transactions continue. A
rule is enforced on new writes at once. The engine then waits out the older transactions, scans the
existing rows in batches that survive a restart, and keeps a list of the old violations. The rule
is valid once the scan is complete and the list is empty.

## Run it

`stet build` writes the program to tmp/main. It runs a script, from a file or from standard input,
against the registry in a folder, which it creates if need be.

    tmp/main tmp/db <<'END'
    put left-pad maintainers=ann
    eve: begin
    eve: put chalk maintainers=eve
    add-rule two at-least 2 maintainers
    eve: commit
    finish two
    violations two
    set left-pad maintainers=ann,bob
    delete chalk
    END

prints

    wrote left-pad
    eve: began
    eve: wrote chalk
    rule two: enforced, waiting for eve
    eve: committed
    rule two: scan complete, 2 violations to fix
    rule two: scan complete, 2 violations to fix
      chalk
      left-pad
    wrote left-pad
    deleted chalk
    rule two: valid

`tmp/main tmp/tour examples/tighten.txt` runs a longer story, and prints examples/tighten.out.

Each line is `[SESSION:] COMMAND`, or a comment that starts with `#`. The lines run in order, so a
script says exactly how its sessions interleave.

| Command | What it does |
| --- | --- |
| `begin`, `commit`, `rollback` | Start or end the session's transaction. Outside one, each write commits by itself. |
| `put NAME [FIELD=VALUE,...]...` | Publishes a package, or replaces all of it. |
| `set NAME FIELD=VALUE,...` | Replaces the given fields of a package. `FIELD=` clears one. |
| `delete NAME`, `get NAME`, `list` | Delete a package, show one, or show them all. |
| `add-rule RULE at-least COUNT FIELD` | Requires that many different values in the field. |
| `add-rule RULE only FIELD VALUE,...` | Forbids any other value in the field. |
| `add-rule RULE distinct-names` | Forbids names that differ only in punctuation. |
| `drop-rule RULE` | Forgets the rule and its list. |
| `scan RULE [ROWS]` | Scans one batch, of 1000 rows unless given. |
| `finish RULE [ROWS]` | Scans batch after batch, to the end. |
| `violations RULE` | Shows the saved list. |
| `check RULE` | Checks every row afresh, without using the list. |
| `status` | Shows where each rule stands. |

With `--auto-scan N`, each rule that's ready scans N more rows after every command. With
`--checkpoint-bytes N`, the log grows by at least N bytes (4 MiB unless given) between checkpoints.

The exit code is 0 if the script ran, and 1 if it ran but a command was refused. It's 2 for a bad
argument or line, and 3 if storage or output failed. Both of those stop the script.

The folder holds a write-ahead log, which is synced for each change, and one process may have it
open at a time. The table is held in memory: a million packages took 73 MB on disk, 3 seconds and
500 MB to open, and about 4 seconds to scan and check for two rules.

## What's proved

These are proved of the engine in memory, for any table and any order of writes and batches.

- No committed row breaks a rule that's called valid, and the rule stays valid until it's dropped.
  A rule that no row breaks is called valid once its scan is complete.
- A rule's list holds exactly the violators that its scan has passed, and so all of them after it.
- A transaction that began after a rule was added never adds a violation of it. No transaction does
  once the rule's scan has started.
- A rule refuses a commit only for a row that would be a new violator, so old ones can be edited.
- A commit makes all of its writes or none.
- A rule's scan doesn't start while an older transaction is open, and nothing else holds it up.

It's also proved that a reply which carries a change is printed only after the change is saved.

## What's only tested

- Whether one row meets `at-least` or `only`, and what counts as punctuation. The proofs take both
  as the definition of a violation.
- Which of an older transaction's writes count as made before the rule, and the early refusal of a
  write before its commit.
- What a transaction reads, and conflicts between transactions.
- How far a batch goes, the fresh `check`, reading scripts, and the wording of replies.
- That each reply carries its change, and that the log and its checkpoints bring back the same
  state. Tests compare interleaved sessions with a plain model, and simulate crashes, power cuts and
  disk faults. test/large.sh kills the real program in the middle of a scan of 200,000 packages.

One thing is checked at run time. Opening a folder replays its log through the rules, and refuses
the folder if a saved commit or list doesn't agree with the rows.
