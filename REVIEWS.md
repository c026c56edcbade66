# Reviews

## 2027-01-08, of bd22ca9

Two bugs were found. No rule was wrongly called valid, no list was wrong, and no crash lost a commit.

### What was tried
- Over 4 million random commands, against a separate model of the tickets' rules: interleaved
  sessions, renames, scopes, 13 twins of one name, redefined rules, checkpoints and restarts.
- 200 kills during renames, scans and checkpoints. A small log cut, and damaged, at each of its bytes.
  A missing log file, a limit on file size, and closed or full output.
- A folder or its files replaced while in use or reached through links, two runs at once, the program
  piped into itself, and a rename of unseen characters in a folder that de84405 wrote.
- Names that look like commands, comments or sessions, names of only punctuation, and extreme counts.
- A million packages renamed under two rules (14 s in all), 50,000 open sessions, 1,000 rules, and
  300,000 values in one field and one clause.

### Bugs
1. **README.md's "safe" way to copy a folder can succeed without making the backup.** Each case uses
   its line as it stands, which prints nothing and exits with 0:

       cp -Rp db backup.part && diff -r db backup.part && sync && mv backup.part backup

   The copy should then hold what the original held at that moment, since the README says to count it
   as a backup.
   - Let `db` be a symbolic link to the folder. Run `put a`, copy, and run `delete a` on `db`.
     `status` on `backup` says `0 packages`, and should say 1. Nothing was copied, and `a` is lost.
   - Run `put a`, copy, run `put b`, and copy again. `list` on `backup` shows only `a`, and should show
     `b` too. The new copy is in backup/backup.part, where the program doesn't look.
   - Run `put a`, copy, and run `delete a`. Then "do the same to restore it", from `backup` to `db`.
     `list` on `db` still lacks `a`.

2. **One commit under a scoped `distinct-names` takes over a minute, and so can each start after it.**
   It takes an unusual transaction, but only 100,000 packages, and no name has more than two twins.

       awk 'function each(f,  i) { for (i = 0; i < 50000; i++) printf f "\n", i }
       BEGIN { print "begin"; each("put p-%d"); each("put p_%d"); print "commit"
         print "begin"; each("put p.%d t=x"); print "add-rule n distinct-names where t=x"
         each("set p-%d t=x"); each("delete p.%d"); print "commit" }' | tmp/main tmp/slow

   Without `where t=x`, this takes 0.7 s, and a later `status` takes 0.2 s. The ticket on scopes asks
   for about the same times with a clause. It took 85 s, and two later runs of `status` took 72 s and
   89 s. Twice the size takes about five times as long.

### For the owner to decide
Each of these was seen. The documents allow them, but they could hurt a user.
1. **Should an `only` rule about a field that no package has get a warning?** After
   `put a license=GPL`, the rule `only licence MIT` becomes valid, and `check` gives no hint. So does
   `only license MIT` with U+200B after `license`, which looks right even in `status`. A clause or a
   `put` with that character is a bad line.
2. **Should a session's name be allowed unseen characters?** Join two scripts, the second of which
   starts with a byte-order mark and `eve: begin`. That opens a different session, which also prints
   as `eve`. So `eve: delete a` commits at once, and `eve: rollback` can't bring `a` back.
3. **Should an older write still excuse a later one once it has been undone?** Run `put a-b`,
   `put a_b`, `begin`, `put a.b t=x`, `add-rule n distinct-names where t=x`, `set a-b t=x`,
   `delete a.b` and `commit`. That makes two violators, though the only change that's committed was
   made after the rule. With the `delete` first, the `set` is refused. The last ticket accepts such a
   `set`, but doesn't speak of this commit.
4. **Should old violators be able to swap names?** The ticket says that two packages can, but the
   first rename of a violator of `at-least` is refused. This is NOTES.md's open question. Two twins in
   a clash can swap only in a transaction. Outside one, the third rename is refused, and leaves a
   package under its temporary name.
5. **Should a script that ends inside a transaction exit with 0?** `begin` and `put a` with no `commit`
   does, and saves nothing. It prints that it rolled back, but a caller that only checks the exit code
   takes a cut import for a whole one.
6. **Should two encodings of the same text count as one?** `café` with U+00E9, and with `e` and U+0301,
   are different names under a valid `distinct-names`. `josé` written both ways is two maintainers.
7. Two gaps that the owner has already accepted are still there. Look-alikes such as U+2212, U+FE0F
   and U+3164 get past the rules. And a log that's cut short opens with exit 0 and without its last
   commits, with no notice if the cut is between records.
8. Very many twins of one name are still slow in one transaction. Deleting 40,000 and then writing
   another 40,000 times took 20 s. Taking 20,000 out of scope and publishing 20,000 more took 10 s.
   So are very many rules: under 1,000 scoped `distinct-names` rules, 5,000 commits took 14 s to open.
