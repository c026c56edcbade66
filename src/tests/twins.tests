// Which twins clash under `distinct-names`, and which one a refusal names.
import /src/sessions { expect_transcript }
import ./rig { Rig }

test "twins clash if either is covered" {
  expect_transcript("""
    > put left-pad tier=critical
    wrote left-pad
    > put left.pad
    wrote left.pad
    > put leftpad
    wrote leftpad
    > put a-b
    wrote a-b
    > add-rule names distinct-names where tier=critical unless legacy=yes
    rule names: enforced, ready to scan
    > put ab
    wrote ab
    > put left_pad
    refused: left_pad would break rule names, as a twin of left-pad
    > set ab tier=critical
    refused: ab would break rule names, as a twin of a-b
    > finish names
    rule names: scan complete, 3 violations to fix
    > check names
    rule names: a fresh check finds 3 violations and 1 covered package
      left-pad
      left.pad
      leftpad
    > set leftpad tier=critical
    wrote leftpad
    > set left-pad legacy=yes
    wrote left-pad
    > violations names
    rule names: scan complete, 3 violations to fix
      left-pad
      left.pad
      leftpad
    > set leftpad legacy=yes
    wrote leftpad
    rule names: valid
    """)
}

test "old twins can stay once all are marked, but an unmarked one can't join them" {
  expect_transcript("""
    > put a-b
    wrote a-b
    > put a.b legacy=yes
    wrote a.b
    > put a_b
    wrote a_b
    > add-rule names distinct-names unless legacy=yes
    rule names: enforced, ready to scan
    > scan names 2
    rule names: scanned through a.b, 2 violations so far
    > set a-b legacy=yes
    wrote a-b
    > put ab legacy=yes
    refused: ab would break rule names, as a twin of a_b
    > set a_b legacy=yes
    wrote a_b
    > violations names
    rule names: scanned through a.b, 0 violations so far
    > finish names
    rule names: valid
    > put ab
    refused: ab would break rule names, as a twin of a-b
    > put ab legacy=yes
    wrote ab
    """)
}

test "however many twins a covered package has, it's found, and the list follows it" {
  size = each(2..=12)
  is_rule_older = each(true, false)
  names = List.filled_by(size, i => "a{"-".repeat(i)}")
  covered = names[each(0, size - 1)]
  var rig = Rig.new()
  add_rule = "add-rule r distinct-names where tier=top"
  _ = rig.ask("begin")
  for name in names {
    _ = rig.ask("put {name} tier={if name == covered { "top" } else { "low" }}")
  }

  if is_rule_older { _ = rig.ask(add_rule) }
  _ = rig.ask("commit")
  if not is_rule_older { _ = rig.ask(add_rule) }

  expect rig.ask("finish r").lines == ["rule r: scan complete, {size} violations to fix"]
  for _ in 0..each(0..=2) { rig.restart() }
  expect rig.ask("put a.").lines == ["refused: a. would break rule r, as a twin of {covered}"]
  expect rig.ask("{each("put", "delete")} {covered}").lines.last() == "rule r: valid"
  expect rig.ask("put a.").lines == ["wrote a."]
}

test "an old violator can't come back into scope beside a twin that it would list" {
  expect_transcript("""
    > put a-b tier=critical
    wrote a-b
    > put a.b
    wrote a.b
    > add-rule names distinct-names where tier=critical
    rule names: enforced, ready to scan
    > s: begin
    s: began
    > s: set a-b tier=
    s: wrote a-b
    > s: set a.b tier=critical
    s: wrote a.b
    > s: set a.b tier=
    s: wrote a.b
    > s: put ab
    s: wrote ab
    > s: set a-b tier=critical
    s: refused: a-b would break rule names, as a twin of ab
    """)
}

test "a package that older writes have put in a clash can enter the scope, like any violator" {
  expect_transcript("""
    > put a-b
    wrote a-b
    > s: begin
    s: began
    > s: put a.b tier=critical
    s: wrote a.b
    > s: put ab
    s: wrote ab
    > add-rule names distinct-names where tier=critical
    rule names: enforced, waiting for s
    > s: set a-b tier=critical
    s: wrote a-b
    > s: set ab tier=critical
    s: wrote ab
    > s: commit
    s: committed
    > finish names
    rule names: scan complete, 3 violations to fix
    """)
}

test "a clash is judged again at the commit" {
  expect_transcript("""
    > put a-b
    wrote a-b
    > put c-d
    wrote c-d
    > add-rule names distinct-names where tier=critical
    rule names: enforced, ready to scan
    > finish names
    rule names: valid
    > s: begin
    s: began
    > s: set a-b tier=critical
    s: wrote a-b
    > put ab
    wrote ab
    > s: commit
    s: refused: a-b would break rule names, as a twin of ab
    > s: begin
    s: began
    > s: put cd
    s: wrote cd
    > set c-d tier=critical
    wrote c-d
    > s: commit
    s: refused: cd would break rule names, as a twin of c-d
    > s: begin
    s: began
    > s: set c-d tier=
    s: wrote c-d
    > s: put cd
    s: wrote cd
    > s: set c-d tier=critical
    s: refused: c-d would break rule names, as a twin of cd
    > s: rollback
    s: rolled back
    > status
    3 packages, 1 rule
    rule names (distinct-names where tier=critical): valid
    """)
}

test "once its twins are fixed, a commit is refused for the write that enters the scope" {
  expect_transcript("""
    > put a-b tier=critical
    wrote a-b
    > put a.b
    wrote a.b
    > put ab
    wrote ab
    > old: begin
    old: began
    > add-rule names distinct-names where tier=critical
    rule names: enforced, waiting for old
    > new: begin
    new: began
    > old: set ab v=2
    old: wrote ab
    > old: set a.b tier=critical
    old: wrote a.b
    > new: set ab v=2
    new: wrote ab
    > new: set a.b tier=critical
    new: wrote a.b
    > delete a-b
    deleted a-b
    > old: commit
    old: refused: a.b would break rule names, as a twin of ab
    > new: commit
    new: refused: a.b would break rule names, as a twin of ab
    """)
}

test "an older write that's taken out of scope and brought back can't list a later twin" {
  expect_transcript("""
    > put a-b
    wrote a-b
    > s: begin
    s: began
    > s: set a-b tier=critical
    s: wrote a-b
    > add-rule names distinct-names where tier=critical
    rule names: enforced, waiting for s
    > s: set a-b tier=
    s: wrote a-b
    > s: set a-b tier=critical
    s: wrote a-b
    > put ab
    wrote ab
    > s: commit
    s: refused: a-b would break rule names, as a twin of ab
    """)
}

test "a name that's put back can't commit a clash that the older writes no longer make" {
  expect_transcript("""
    > put a-b
    wrote a-b
    > put a_b
    wrote a_b
    > s: begin
    s: began
    > s: put a.b
    s: wrote a.b
    > s: delete a_b
    s: deleted a_b
    > add-rule n distinct-names
    rule n: enforced, waiting for s
    > s: put a_b
    s: wrote a_b
    > delete a-b
    deleted a-b
    > s: commit
    s: refused: a.b would break rule n, as a twin of a_b
    > finish n
    rule n: valid
    > list
    a_b
    """)
}

test "a commit is refused for its first bad write, whichever check finds it" {
  expect_transcript("""
    > put a-b
    wrote a-b
    > add-rule n distinct-names where t=x
    rule n: enforced, ready to scan
    > s: begin
    s: began
    > s: set a-b t=x
    s: wrote a-b
    > s: put c-d t=x
    s: wrote c-d
    > put ab
    wrote ab
    > put cd
    wrote cd
    > s: commit
    s: refused: a-b would break rule n, as a twin of ab
    > delete ab
    deleted ab
    > delete cd
    deleted cd
    > s: begin
    s: began
    > s: put c-d t=x
    s: wrote c-d
    > s: set a-b t=x
    s: wrote a-b
    > put ab
    wrote ab
    > put cd
    wrote cd
    > s: commit
    s: refused: c-d would break rule n, as a twin of cd
    """)
}

test "a rule that's added again keeps its turn to refuse a commit" {
  expect_transcript("""
    > put a-b
    wrote a-b
    > put a_b
    wrote a_b
    > s: begin
    s: began
    > s: put a.b
    s: wrote a.b
    > s: delete a_b
    s: deleted a_b
    > add-rule p distinct-names
    rule p: enforced, waiting for s
    > add-rule q distinct-names
    rule q: enforced, waiting for s
    > drop-rule p
    rule p: dropped
    > add-rule p distinct-names
    rule p: enforced, waiting for s
    > s: put a_b
    s: wrote a_b
    > delete a-b
    deleted a-b
    > s: commit
    s: refused: a.b would break rule p, as a twin of a_b
    """)
}

test "a rule that's added again names the same one of many twins" {
  var rig = Rig.new()
  add_rule = "add-rule r distinct-names where tier=top"
  _ = rig.ask("begin")
  for i in 0..10 { _ = rig.ask("put a{"-".repeat(i)}") }
  for line in ["put a- tier=top", add_rule, "put a tier=top"] { _ = rig.ask(line) }
  for _ in 0..each(0, 1, 9) {
    for line in ["drop-rule r", add_rule] { _ = rig.ask(line) }
  }

  expect rig.ask("put a.").lines == ["refused: a. would break rule r, as a twin of a-"]
}
