import ./script
import ./tests/rig { Rig }

// Runs each line that starts with "> ", and expects the lines after it as its replies.
fn expect_transcript(transcript: Str) {
  var sessions = Sessions(Registry.new()), actual = List<Text>()
  for text in transcript.lines() {
    command = text.strip_prefix("> ") else continue
    actual.push(text)
    line = script.parse(command) else panic("a command")
    sessions.run(line, reply => actual.extend(reply.lines))
  }

  actual.extend(sessions.close().lines)
  expect actual.join("\n") == transcript
}

test "a rule goes from enforced to valid while sessions write" {
  expect_transcript("""
    > put a maintainers=ann
    wrote a
    > old: begin
    old: began
    > old: put b maintainers=bob
    old: wrote b
    > add-rule two at-least 2 maintainers
    rule two: enforced, waiting for old
    > put c maintainers=cy
    refused: c would break rule two
    > finish two
    rule two: waiting for old
    > old: commit
    old: committed
    > status
    2 packages, 1 rule
    rule two (at-least 2 maintainers): ready to scan
    > finish two 1
    rule two: scanned through a, 1 violation so far
    rule two: scan complete, 2 violations to fix
    > set a version=2
    wrote a
    > delete b
    deleted b
    > violations two
    rule two: scan complete, 1 violation to fix
      a
    > check two
    rule two: a fresh check finds 1 violation
      a
    > ann: set a maintainers=ann,bob
    ann: wrote a
    rule two: valid
    > list
    a maintainers=ann,bob version=2
    """)
}

test "a refused write aborts its transaction, so half of a rename isn't committed" {
  expect_transcript("""
    > put a-b
    wrote a-b
    > put c
    wrote c
    > add-rule names distinct-names
    rule names: enforced, ready to scan
    > s: begin
    s: began
    > s: delete c
    s: deleted c
    > s: put a_b
    s: refused: a_b would break rule names, as a twin of a-b
    > s: put d
    s: refused: this transaction was aborted, so roll it back
    > s: commit
    s: refused: this transaction was aborted, so nothing was committed
    > s: list
    s: a-b
    s: c
    """)
}

test "a rule that's dropped and added again is a new rule to an open transaction" {
  expect_transcript("""
    > add-rule r at-least 1 maintainers
    rule r: enforced, ready to scan
    > s: begin
    s: began
    > s: put a license=GPL maintainers=ann
    s: wrote a
    > finish r
    rule r: valid
    > drop-rule r
    rule r: dropped
    > add-rule r only license MIT
    rule r: enforced, waiting for s
    > s: set a maintainers=
    s: wrote a
    > s: commit
    s: committed
    > finish r
    rule r: scan complete, 1 violation to fix
    """)
}

test "a rule that's added again keeps its turn to refuse a commit" {
  expect_transcript("""
    > put a-b
    wrote a-b
    > put a_b
    wrote a_b
    > s: begin
    s: began
    > s: put a.b
    s: wrote a.b
    > s: delete a_b
    s: deleted a_b
    > add-rule p distinct-names
    rule p: enforced, waiting for s
    > add-rule q distinct-names
    rule q: enforced, waiting for s
    > drop-rule p
    rule p: dropped
    > add-rule p distinct-names
    rule p: enforced, waiting for s
    > s: put a_b
    s: wrote a_b
    > delete a-b
    deleted a-b
    > s: commit
    s: refused: a.b would break rule p, as a twin of a_b
    """)
}

test "commands that don't apply are refused, and what's left open is rolled back" {
  expect_transcript("""
    > commit
    refused: no transaction is open
    > get a
    there's no package a
    > set a x=1
    refused: there's no package a
    > scan r
    refused: there's no rule r
    > begin
    began
    > begin
    refused: a transaction is already open
    > add-rule r only license MIT
    rule r: enforced, waiting for the unnamed session
    > add-rule r distinct-names
    refused: there's already a rule r
    > drop-rule r
    rule r: dropped
    rolled back at the end of the script
    """)
}

test "a package that's short of values can swap one, but can't lose one" {
  expect_transcript("""
    > put a m=ann,bob
    wrote a
    > add-rule three at-least 3 m
    rule three: enforced, ready to scan
    > set a m=ann
    refused: a would break rule three further
    > put a v=2
    refused: a would break rule three further
    > set a m=ann,cy v=2
    wrote a
    > s: begin
    s: began
    > s: delete a
    s: deleted a
    > s: put a m=ann
    s: refused: a would break rule three further
    > s: commit
    s: refused: this transaction was aborted, so nothing was committed
    > s: begin
    s: began
    > s: set a m=ann,bob,cy
    s: wrote a
    > s: set a m=bob,cy
    s: wrote a
    > s: commit
    s: committed
    > finish three
    rule three: scan complete, 1 violation to fix
    > get a
    a m=bob,cy v=2
    """)
}

test "each rule is judged separately, and a new violation is reported before a worse one" {
  expect_transcript("""
    > put a license=GPL,SSPL m=ann
    wrote a
    > put b license=GPL m=ann,bob
    wrote b
    > add-rule two at-least 2 m
    rule two: enforced, ready to scan
    > add-rule lic only license MIT
    rule lic: enforced, ready to scan
    > set a license=AGPL
    refused: a would break rule lic further
    > set a license=GPL,MIT
    wrote a
    > set a license=GPL,SSPL m=
    refused: a would break rule lic further
    > set b license=GPL,SSPL m=ann
    refused: b would break rule two
    > list
    a license=GPL,MIT m=ann
    b license=GPL m=ann,bob
    """)
}

test "a write that's older than a rule can be improved, but not taken back again" {
  expect_transcript("""
    > put a license=GPL
    wrote a
    > s: begin
    s: began
    > s: set a license=AGPL,SSPL
    s: wrote a
    > t: begin
    t: began
    > t: put b license=GPL,SSPL
    t: wrote b
    > add-rule lic only license MIT
    rule lic: enforced, waiting for s, t
    > s: set a license=SSPL v=2
    s: wrote a
    > s: commit
    s: committed
    > t: set b license=GPL
    t: wrote b
    > t: set b license=GPL,SSPL
    t: refused: b would break rule lic further
    > t: rollback
    t: rolled back
    > finish lic
    rule lic: scan complete, 1 violation to fix
    > list
    a license=SSPL v=2
    """)
}

test "a worse write aborts its transaction, and a conflict is reported before it" {
  expect_transcript("""
    > put a m=ann
    wrote a
    > add-rule three at-least 3 m
    rule three: enforced, ready to scan
    > finish three
    rule three: scan complete, 1 violation to fix
    > s: begin
    s: began
    > t: begin
    t: began
    > t: set a v=2
    t: wrote a
    > set a m=ann,bob
    wrote a
    > s: set a m=
    s: refused: a was changed after this transaction began
    > t: commit
    t: refused: a was changed after this transaction began
    > t: begin
    t: began
    > t: set a m=ann
    t: refused: a would break rule three further
    > t: get a
    t: refused: this transaction was aborted, so roll it back
    > get a
    a m=ann,bob
    """)
}

test "leaving a rule's scope fixes a violation, and a package has to comply to enter it" {
  expect_transcript("""
    > put a m=ann tier=critical
    wrote a
    > put b m=ann
    wrote b
    > put c m=ann,bob tier=high,web
    wrote c
    > put d m=ann tier=low
    wrote d
    > add-rule two at-least 2 m where tier=high,critical,high
    rule two: enforced, ready to scan
    > put e m=eve
    wrote e
    > put f m=eve tier=high
    refused: f would break rule two
    > finish two
    rule two: scan complete, 1 violation to fix
    > check two
    rule two: a fresh check finds 1 violation and 2 covered packages
      a
    > set a tier=low
    wrote a
    rule two: valid
    > set b tier=critical
    refused: b would break rule two
    > set b tier=critical m=ann,bob
    wrote b
    > status
    5 packages, 1 rule
    rule two (at-least 2 m where tier=critical,high): valid
    """)
}

test "an old violator can't be taken out of scope, made worse and brought back" {
  expect_transcript("""
    > put a m=ann,bob tier=critical
    wrote a
    > add-rule three at-least 3 m where tier=critical
    rule three: enforced, ready to scan
    > s: begin
    s: began
    > s: set a tier= m=ann
    s: wrote a
    > s: set a tier=critical
    s: refused: a would break rule three further
    > s: rollback
    s: rolled back
    > s: begin
    s: began
    > s: set a tier= m=ann
    s: wrote a
    > s: set a tier=critical m=ann,cy
    s: wrote a
    > s: commit
    s: committed
    > set a tier=
    wrote a
    > set a tier=critical
    refused: a would break rule three
    > check three
    rule three: a fresh check finds 0 violations and 0 covered packages
    """)
}

test "an older write doesn't excuse a later one that brings its package into scope" {
  expect_transcript("""
    > put a m=ann
    wrote a
    > s: begin
    s: began
    > s: set a tier=critical
    s: wrote a
    > t: begin
    t: began
    > t: put b m=bob
    t: wrote b
    > u: begin
    u: began
    > u: put x-y m=ann,bob
    u: wrote x-y
    > u: put xy
    u: wrote xy
    > add-rule two at-least 2 m where tier=critical
    rule two: enforced, waiting for s, t, u
    > add-rule names distinct-names where tier=critical
    rule names: enforced, waiting for s, t, u
    > t: set b tier=critical
    t: refused: b would break rule two
    > t: rollback
    t: rolled back
    > u: set x-y tier=critical
    u: refused: x-y would break rule names, as a twin of xy
    > u: rollback
    u: rolled back
    > s: set a v=2
    s: wrote a
    > s: commit
    s: committed
    > finish two
    rule two: scan complete, 1 violation to fix
    > violations two
    rule two: scan complete, 1 violation to fix
      a
    """)
}

test "twins clash if either is covered" {
  expect_transcript("""
    > put left-pad tier=critical
    wrote left-pad
    > put left.pad
    wrote left.pad
    > put leftpad
    wrote leftpad
    > put a-b
    wrote a-b
    > add-rule names distinct-names where tier=critical unless legacy=yes
    rule names: enforced, ready to scan
    > put ab
    wrote ab
    > put left_pad
    refused: left_pad would break rule names, as a twin of left-pad
    > set ab tier=critical
    refused: ab would break rule names, as a twin of a-b
    > finish names
    rule names: scan complete, 3 violations to fix
    > check names
    rule names: a fresh check finds 3 violations and 1 covered package
      left-pad
      left.pad
      leftpad
    > set leftpad tier=critical
    wrote leftpad
    > set left-pad legacy=yes
    wrote left-pad
    > violations names
    rule names: scan complete, 3 violations to fix
      left-pad
      left.pad
      leftpad
    > set leftpad legacy=yes
    wrote leftpad
    rule names: valid
    """)
}

test "a clash is judged again at the commit" {
  expect_transcript("""
    > put a-b
    wrote a-b
    > put c-d
    wrote c-d
    > add-rule names distinct-names where tier=critical
    rule names: enforced, ready to scan
    > finish names
    rule names: valid
    > s: begin
    s: began
    > s: set a-b tier=critical
    s: wrote a-b
    > put ab
    wrote ab
    > s: commit
    s: refused: a-b would break rule names, as a twin of ab
    > s: begin
    s: began
    > s: put cd
    s: wrote cd
    > set c-d tier=critical
    wrote c-d
    > s: commit
    s: refused: cd would break rule names, as a twin of c-d
    > s: begin
    s: began
    > s: set c-d tier=
    s: wrote c-d
    > s: put cd
    s: wrote cd
    > s: set c-d tier=critical
    s: refused: c-d would break rule names, as a twin of cd
    > s: rollback
    s: rolled back
    > status
    3 packages, 1 rule
    rule names (distinct-names where tier=critical): valid
    """)
}

test "old twins can stay once all are marked, but an unmarked one can't join them" {
  expect_transcript("""
    > put a-b
    wrote a-b
    > put a.b legacy=yes
    wrote a.b
    > put a_b
    wrote a_b
    > add-rule names distinct-names unless legacy=yes
    rule names: enforced, ready to scan
    > scan names 2
    rule names: scanned through a.b, 2 violations so far
    > set a-b legacy=yes
    wrote a-b
    > put ab legacy=yes
    refused: ab would break rule names, as a twin of a_b
    > set a_b legacy=yes
    wrote a_b
    > violations names
    rule names: scanned through a.b, 0 violations so far
    > finish names
    rule names: valid
    > put ab
    refused: ab would break rule names, as a twin of a-b
    > put ab legacy=yes
    wrote ab
    """)
}

test "an old violator can't come back into scope beside a twin that it would list" {
  expect_transcript("""
    > put a-b tier=critical
    wrote a-b
    > put a.b
    wrote a.b
    > add-rule names distinct-names where tier=critical
    rule names: enforced, ready to scan
    > s: begin
    s: began
    > s: set a-b tier=
    s: wrote a-b
    > s: set a.b tier=critical
    s: wrote a.b
    > s: set a.b tier=
    s: wrote a.b
    > s: put ab
    s: wrote ab
    > s: set a-b tier=critical
    s: refused: a-b would break rule names, as a twin of ab
    """)
}

test "once its twins are fixed, a commit is refused for the write that enters the scope" {
  expect_transcript("""
    > put a-b tier=critical
    wrote a-b
    > put a.b
    wrote a.b
    > put ab
    wrote ab
    > old: begin
    old: began
    > add-rule names distinct-names where tier=critical
    rule names: enforced, waiting for old
    > new: begin
    new: began
    > old: set ab v=2
    old: wrote ab
    > old: set a.b tier=critical
    old: wrote a.b
    > new: set ab v=2
    new: wrote ab
    > new: set a.b tier=critical
    new: wrote a.b
    > delete a-b
    deleted a-b
    > old: commit
    old: refused: a.b would break rule names, as a twin of ab
    > new: commit
    new: refused: a.b would break rule names, as a twin of ab
    """)
}

test "a package that older writes have put in a clash can enter the scope, like any violator" {
  expect_transcript("""
    > put a-b
    wrote a-b
    > s: begin
    s: began
    > s: put a.b tier=critical
    s: wrote a.b
    > s: put ab
    s: wrote ab
    > add-rule names distinct-names where tier=critical
    rule names: enforced, waiting for s
    > s: set a-b tier=critical
    s: wrote a-b
    > s: set ab tier=critical
    s: wrote ab
    > s: commit
    s: committed
    > finish names
    rule names: scan complete, 3 violations to fix
    """)
}

test "an older write that's taken out of scope and brought back can't list a later twin" {
  expect_transcript("""
    > put a-b
    wrote a-b
    > s: begin
    s: began
    > s: set a-b tier=critical
    s: wrote a-b
    > add-rule names distinct-names where tier=critical
    rule names: enforced, waiting for s
    > s: set a-b tier=
    s: wrote a-b
    > s: set a-b tier=critical
    s: wrote a-b
    > put ab
    wrote ab
    > s: commit
    s: refused: a-b would break rule names, as a twin of ab
    """)
}

test "a rename settles a pair of twins, and a package isn't a twin of its old name" {
  expect_transcript("""
    > put left-pad maintainers=ann
    wrote left-pad
    > put left_pad maintainers=eve
    wrote left_pad
    > add-rule names distinct-names
    rule names: enforced, ready to scan
    > finish names
    rule names: scan complete, 2 violations to fix
    > rename left_pad eves_pad
    renamed left_pad to eves_pad
    rule names: valid
    > rename eves_pad eves-pad
    renamed eves_pad to eves-pad
    > check names
    rule names: a fresh check finds 0 violations
    > list
    eves-pad maintainers=eve
    left-pad maintainers=ann
    """)
}

test "two packages can swap names, and others see nothing until the commit" {
  expect_transcript("""
    > put chalk maintainers=ann
    wrote chalk
    > put ink maintainers=bob
    wrote ink
    > eve: begin
    eve: began
    > eve: rename chalk spare
    eve: renamed chalk to spare
    > eve: rename ink chalk
    eve: renamed ink to chalk
    > eve: set spare license=MIT
    eve: wrote spare
    > eve: rename spare ink
    eve: renamed spare to ink
    > list
    chalk maintainers=ann
    ink maintainers=bob
    > eve: commit
    eve: committed
    > list
    chalk maintainers=bob
    ink license=MIT maintainers=ann
    """)
}

test "a rename can be rolled back, and a refused one aborts its transaction" {
  expect_transcript("""
    > put chalk maintainers=ann
    wrote chalk
    > put ink
    wrote ink
    > eve: begin
    eve: began
    > eve: rename chalk crayon
    eve: renamed chalk to crayon
    > eve: rollback
    eve: rolled back
    > eve: begin
    eve: began
    > eve: rename chalk crayon
    eve: renamed chalk to crayon
    > eve: rename ink crayon
    eve: refused: there's already a package crayon
    > eve: rename ink pen
    eve: refused: this transaction was aborted, so roll it back
    > eve: commit
    eve: refused: this transaction was aborted, so nothing was committed
    > list
    chalk maintainers=ann
    ink
    """)
}

test "an older transaction sees a renamed package under its old name alone" {
  expect_transcript("""
    > put chalk maintainers=ann
    wrote chalk
    > eve: begin
    eve: began
    > rename chalk crayon
    renamed chalk to crayon
    > eve: list
    eve: chalk maintainers=ann
    > eve: commit
    eve: committed
    > eve: list
    eve: crayon maintainers=ann
    """)
}

test "an old violator has to be fixed, or leave the scope, before it's renamed" {
  expect_transcript("""
    > put m m=ann
    wrote m
    > put z m=ann,bob license=GPL
    wrote z
    > add-rule two at-least 2 m
    rule two: enforced, ready to scan
    > add-rule lic only license MIT unless status=archived
    rule lic: enforced, ready to scan
    > scan two 1
    rule two: scanned through m, 1 violation so far
    > rename m n
    refused: n would break rule two
    > rename z a
    refused: a would break rule lic
    > set m m=ann,bob
    wrote m
    > set z status=archived
    wrote z
    > rename m n
    renamed m to n
    > rename z a
    renamed z to a
    > finish two
    rule two: valid
    """)
}

test "a rename can't make a twin, or respell a name that has one" {
  expect_transcript("""
    > put a-b
    wrote a-b
    > put a_b
    wrote a_b
    > add-rule names distinct-names
    rule names: enforced, ready to scan
    > rename a_b a.b
    refused: a.b would break rule names, as a twin of a-b
    > s: begin
    s: began
    > s: rename a_b c_d
    s: renamed a_b to c_d
    > put c-d
    wrote c-d
    > s: commit
    s: refused: c_d would break rule names, as a twin of c-d
    > list
    a-b
    a_b
    c-d
    """)
}

test "a rename that's older than a rule doesn't excuse a later one" {
  expect_transcript("""
    > put a_b
    wrote a_b
    > put a.b
    wrote a.b
    > s: begin
    s: began
    > s: rename a.b a-b
    s: renamed a.b to a-b
    > add-rule names distinct-names
    rule names: enforced, waiting for s
    > s: rename a_b a.b
    s: refused: a.b would break rule names, as a twin of a-b
    """)
}

test "of renames that share a name, the first to commit wins" {
  expect_transcript("""
    > put a m=ann
    wrote a
    > put b m=bob
    wrote b
    > s: begin
    s: began
    > s: rename a x
    s: renamed a to x
    > t: begin
    t: began
    > t: rename b y
    t: renamed b to y
    > rename a y
    renamed a to y
    > s: commit
    s: refused: a was changed after this transaction began
    > t: commit
    t: refused: y was changed after this transaction began
    > list
    b m=bob
    y m=ann
    """)
}

test "a rename looks both names up in its snapshot, before it looks for a conflict" {
  for (names, reason) in [
    ("new free", "there's no package new"),
    ("free free", "there's no package free"),
    ("kept gone", "there's already a package gone"),
    ("gone kept", "there's already a package kept"),
    ("gone free", "gone was changed after this transaction began"),
    ("kept new", "new was changed after this transaction began"),
  ] {
    expect_transcript("""
      > put kept m=ann
      wrote kept
      > put gone m=bob
      wrote gone
      > s: begin
      s: began
      > rename gone new
      renamed gone to new
      > s: rename {names}
      s: refused: {reason}
      > s: list
      s: refused: this transaction was aborted, so roll it back
      > list
      kept m=ann
      new m=bob
      """)
  }
}

test "a conflict refuses a write or a commit, and never a read" {
  expect_transcript("""
    > put a m=ann
    wrote a
    > s: begin
    s: began
    > t: begin
    t: began
    > u: begin
    u: began
    > s: set a m=bob
    s: wrote a
    > t: put b
    t: wrote b
    > t: set a m=cy
    t: wrote a
    > s: commit
    s: committed
    > u: get a
    u: a m=ann
    > t: commit
    t: refused: a was changed after this transaction began
    > u: delete a
    u: refused: a was changed after this transaction began
    > u: rollback
    u: rolled back
    > list
    a m=bob
    """)
}

test "a transaction outlasts a second begin and a refused command about rules" {
  expect_transcript("""
    > commit
    refused: no transaction is open
    > drop-rule r
    refused: there's no rule r
    > begin
    began
    > put a
    wrote a
    > begin
    refused: a transaction is already open
    > add-rule r at-least 1 m
    rule r: enforced, waiting for the unnamed session
    > add-rule r distinct-names
    refused: there's already a rule r
    > drop-rule other
    refused: there's no rule other
    > add-rule other distinct-names
    rule other: enforced, waiting for the unnamed session
    > drop-rule other
    rule other: dropped
    > set a v=2
    wrote a
    > commit
    committed
    > z: begin
    z: began
    > z: delete a
    z: deleted a
    > finish r
    rule r: scan complete, 1 violation to fix
    z: rolled back at the end of the script
    """)
}

test "a commit is refused for its first bad write, whichever check finds it" {
  expect_transcript("""
    > put a-b
    wrote a-b
    > add-rule n distinct-names where t=x
    rule n: enforced, ready to scan
    > s: begin
    s: began
    > s: set a-b t=x
    s: wrote a-b
    > s: put c-d t=x
    s: wrote c-d
    > put ab
    wrote ab
    > put cd
    wrote cd
    > s: commit
    s: refused: a-b would break rule n, as a twin of ab
    > delete ab
    deleted ab
    > delete cd
    deleted cd
    > s: begin
    s: began
    > s: put c-d t=x
    s: wrote c-d
    > s: set a-b t=x
    s: wrote a-b
    > put ab
    wrote ab
    > put cd
    wrote cd
    > s: commit
    s: refused: c-d would break rule n, as a twin of cd
    """)
}

test "a name that's put back can't commit a clash that the older writes no longer make" {
  expect_transcript("""
    > put a-b
    wrote a-b
    > put a_b
    wrote a_b
    > s: begin
    s: began
    > s: put a.b
    s: wrote a.b
    > s: delete a_b
    s: deleted a_b
    > add-rule n distinct-names
    rule n: enforced, waiting for s
    > s: put a_b
    s: wrote a_b
    > delete a-b
    deleted a-b
    > s: commit
    s: refused: a.b would break rule n, as a twin of a_b
    > finish n
    rule n: valid
    > list
    a_b
    """)
}

test "however many twins a covered package has, it's found, and the list follows it" {
  size = each(2..=12)
  is_rule_older = each(true, false)
  names = List.filled_by(size, i => "a{"-".repeat(i)}")
  covered = names[each(0, size - 1)]
  var rig = Rig.new()
  add_rule = "add-rule r distinct-names where tier=top"
  _ = rig.ask("begin")
  for name in names {
    _ = rig.ask("put {name} tier={if name == covered { "top" } else { "low" }}")
  }

  if is_rule_older { _ = rig.ask(add_rule) }
  _ = rig.ask("commit")
  if not is_rule_older { _ = rig.ask(add_rule) }

  expect rig.ask("finish r").lines == ["rule r: scan complete, {size} violations to fix"]
  for _ in 0..each(0..=2) { rig.restart() }
  expect rig.ask("put a.").lines == ["refused: a. would break rule r, as a twin of {covered}"]
  expect rig.ask("{each("put", "delete")} {covered}").lines.last() == "rule r: valid"
  expect rig.ask("put a.").lines == ["wrote a."]
}

test "a rule that's added again names the same one of many twins" {
  var rig = Rig.new()
  add_rule = "add-rule r distinct-names where tier=top"
  _ = rig.ask("begin")
  for i in 0..10 { _ = rig.ask("put a{"-".repeat(i)}") }
  for line in ["put a- tier=top", add_rule, "put a tier=top"] { _ = rig.ask(line) }
  for _ in 0..each(0, 1, 9) {
    for line in ["drop-rule r", add_rule] { _ = rig.ask(line) }
  }

  expect rig.ask("put a.").lines == ["refused: a. would break rule r, as a twin of a-"]
}
