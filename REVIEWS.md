# Reviews

## 2027-01-08, of bd22ca9

Two bugs were found. No rule was wrongly called valid, no list was wrong, and no crash lost a commit.

### What was tried
- Over 4 million random commands, against a separate model of the tickets' rules: interleaved
  sessions, renames, scopes, 13 twins of one name, redefined rules, checkpoints and restarts.
- 200 kills during renames, scans and checkpoints. A small log cut, and damaged, at each of its bytes.
  A missing log file, a limit on file size, and closed or full output.
- A folder or its files replaced while in use or reached through links, two runs at once, the program
  piped into itself, and a rename of unseen characters in a folder that de84405 wrote.
- Names that look like commands, comments or sessions, names of only punctuation, and extreme counts.
- A million packages renamed under two rules (14 s in all), 50,000 open sessions, 1,000 rules, and
  300,000 values in one field and one clause.

### Bugs
1. **README.md's "safe" way to copy a folder can succeed without making the backup.** Each case uses
   its line as it stands, which prints nothing and exits with 0:

       cp -Rp db backup.part && diff -r db backup.part && sync && mv backup.part backup

   The copy should then hold what the original held at that moment, since the README says to count it
   as a backup.
   - Let `db` be a symbolic link to the folder. Run `put a`, copy, and run `delete a` on `db`.
     `status` on `backup` says `0 packages`, and should say 1. Nothing was copied, and `a` is lost.
   - Run `put a`, copy, run `put b`, and copy again. `list` on `backup` shows only `a`, and should show
     `b` too. The new copy is in backup/backup.part, where the program doesn't look.
   - Run `put a`, copy, and run `delete a`. Then "do the same to restore it", from `backup` to `db`.
     `list` on `db` still lacks `a`.

2. **One commit under a scoped `distinct-names` takes over a minute, and so can each start after it.**
   It takes an unusual transaction, but only 100,000 packages, and no name has more than two twins.

       awk 'function each(f,  i) { for (i = 0; i < 50000; i++) printf f "\n", i }
       BEGIN { print "begin"; each("put p-%d"); each("put p_%d"); print "commit"
         print "begin"; each("put p.%d t=x"); print "add-rule n distinct-names where t=x"
         each("set p-%d t=x"); each("delete p.%d"); print "commit" }' | tmp/main tmp/slow

   Without `where t=x`, this takes 0.7 s, and a later `status` takes 0.2 s. The ticket on scopes asks
   for about the same times with a clause. It took 85 s, and two later runs of `status` took 72 s and
   89 s. Twice the size takes about five times as long.

### For the owner to decide
Each of these was seen. The documents allow them, but they could hurt a user.
1. **Should an `only` rule about a field that no package has get a warning?** After
   `put a license=GPL`, the rule `only licence MIT` becomes valid, and `check` gives no hint. So does
   `only license MIT` with U+200B after `license`, which looks right even in `status`. A clause or a
   `put` with that character is a bad line.
2. **Should a session's name be allowed unseen characters?** Join two scripts, the second of which
   starts with a byte-order mark and `eve: begin`. That opens a different session, which also prints
   as `eve`. So `eve: delete a` commits at once, and `eve: rollback` can't bring `a` back.
3. **Should an older write still excuse a later one once it has been undone?** Run `put a-b`,
   `put a_b`, `begin`, `put a.b t=x`, `add-rule n distinct-names where t=x`, `set a-b t=x`,
   `delete a.b` and `commit`. That makes two violators, though the only change that's committed was
   made after the rule. With the `delete` first, the `set` is refused. The last ticket accepts such a
   `set`, but doesn't speak of this commit.
4. **Should old violators be able to swap names?** The ticket says that two packages can, but the
   first rename of a violator of `at-least` is refused. This is NOTES.md's open question. Two twins in
   a clash can swap only in a transaction. Outside one, the third rename is refused, and leaves a
   package under its temporary name.
5. **Should a script that ends inside a transaction exit with 0?** `begin` and `put a` with no `commit`
   does, and saves nothing. It prints that it rolled back, but a caller that only checks the exit code
   takes a cut import for a whole one.
6. **Should two encodings of the same text count as one?** `café` with U+00E9, and with `e` and U+0301,
   are different names under a valid `distinct-names`. `josé` written both ways is two maintainers.
7. Two gaps that the owner has already accepted are still there. Look-alikes such as U+2212, U+FE0F
   and U+3164 get past the rules. And a log that's cut short opens with exit 0 and without its last
   commits, with no notice if the cut is between records.
8. Very many twins of one name are still slow in one transaction. Deleting 40,000 and then writing
   another 40,000 times took 20 s. Taking 20,000 out of scope and publishing 20,000 more took 10 s.
   So are very many rules: under 1,000 scoped `distinct-names` rules, 5,000 commits took 14 s to open.

## 2027-01-08, a second review, of f33274c

The code is the same as above, so that review's findings still stand. This one looked elsewhere, and
found three more bugs: one of time, one of memory, and a small one. It found no wrong list, no rule
that was wrongly called valid, and no lost commit.

### What was tried
- 3,000 random folders, saved by five earlier versions (372189b, 16418e4, 7276956, aa074be and
  093b6b6). Each opened with the same packages, rules and lists, and took more writes. The last two
  versions also gave the same answers as today's. An earlier version leaves a newer folder unharmed.
- 600 random scripts under `--auto-scan` and frequent checkpoints, against the same with `scan` lines.
- 1,900 runs of a script with checkpoints, with an error or a kill at each file call in turn.
- Logs with checkpoints, cut, damaged and zeroed at each byte. Six runs creating one folder at once,
  300 times. A folder inside another, or with other people's files in it.
- Every assigned character of Unicode 14 in a name (private-use ones were sampled), and each unseen
  one in a name, a field and a value.
- Bad and extreme arguments, signals, closed or non-blocking input, other line endings, and a script
  that's rewritten while it runs.
- Long histories, idle transactions, rules added under a large transaction, and one commit of 4.4 GB.

### Bugs
1. **Each scan slows every later start, even once its rule is dropped.** A team that tries rules out,
   or adds one for a daily report and drops it, ends up waiting minutes for any command.

       awk 'BEGIN { print "begin"
         for (i = 0; i < 1000000; i++) print "put pkg-" i " license=MIT maintainers=ann,bob"
         print "commit" }' | tmp/main tmp/tried
       awk 'BEGIN { for (i = 0; i < 300; i++)
         print "add-rule n distinct-names\nfinish n\ndrop-rule n" }' | tmp/main tmp/tried
       echo status | tmp/main tmp/tried

   The folder ends with the same million packages and no rule, so `status` should take the 0.7 s that
   it took before the scans. README.md gives 3 seconds. It took 128 s, and the next two starts took
   133 s and 139 s, though the first of those wrote a package with `--checkpoint-bytes 0`. In a like
   folder, 50 scans made it 21 s. A start is quick again only after the next checkpoint, which a
   user has no command to ask for.

2. **Each `distinct-names` rule that's added during a large transaction takes about as much memory
   again as the transaction, even once it's dropped.** It takes many rules to run out, but adding
   rules under an open transaction is the program's main job.

       awk 'BEGIN { print "begin"; for (i = 0; i < 200000; i++) print "put pkg-" i " m=a"
         for (i = 0; i < 30; i++) print "add-rule r" i " distinct-names\ndrop-rule r" i
         print "commit" }' | tmp/main tmp/fat

   There's never more than one rule, so this should need a small multiple of the 150 MB that it needs
   with none. It took 5.9 GB. With 100 in place of 30, it was killed after the 67th rule, at 23 GB,
   and never reached its commit. Thirty scoped rules that are kept took 5.9 GB too, against 150 MB if
   they're added before `begin`, and 430 MB for `at-least`. Under an import of a million packages,
   ten took 6 GB.

3. **A large record that's dropped from the log isn't all kept.** Run `put z`, and then commit 30,000
   lines like `put p1 m=ann` in one transaction. Cut the log 200 bytes before its last byte that isn't
   zero, and run `status`. NOTES.md says that the record is "kept in registry.torn", and the notice
   says that the bytes "were saved" there. That file got 262,144 of about 829,000 bytes, and the rest
   were erased. This only matters to someone who'd salvage a record by hand.

### For the owner to decide
Each of these was seen. The documents allow them, but they could hurt a user.
1. **Should a value be allowed to have `=` in it?** `FIELD=VALUE,...` can be read as a list of pairs,
   and a line that's written so is accepted with another meaning. `put b maintainers=ann,license=GPL`
   passes both `at-least 2 maintainers` and `only license MIT`, and `get` shows it just as it was typed.
   A rule with `where tier=critical,tier=high` becomes valid while a `tier=high` package breaks it.
   `check` still counts the critical packages, so its count looks plausible.
2. **Should a second `begin` abort the open transaction?** Join a script that stops after `begin` and
   `delete a` to a whole one: `begin`, `put b`, `commit`. The second `begin` is refused, and the exit
   code is 1, but the `commit` saves the unfinished `delete a` too.
3. **Should a script that's rewritten in place stop the run?** One that was written again while it ran,
   with a longer comment at its top, went on from the middle of a line. It ran `delete left`, which
   was in neither version (both had `delete left-pad`), and only stopped 34,000 lines later.
4. **Should an idle transaction keep versions that nobody can read?** With one package of 500 values,
   200,000 runs of `set a downloads=N` took 87 MB. After an `eve: begin` that's left open, they took
   7.8 GB, though eve can only see the first version.
5. **Should a carriage return inside a line be bad?** A script whose lines end with just that, and
   whose first line is a comment, is all one comment. It runs nothing, and exits with 0.
