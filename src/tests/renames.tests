// Renaming a package.
import /src/sessions { expect_transcript }

test "a rename settles a pair of twins, and a package isn't a twin of its old name" {
  expect_transcript("""
    > put left-pad maintainers=ann
    wrote left-pad
    > put left_pad maintainers=eve
    wrote left_pad
    > add-rule names distinct-names
    rule names: enforced, ready to scan
    > finish names
    rule names: scan complete, 2 violations to fix
    > rename left_pad eves_pad
    renamed left_pad to eves_pad
    rule names: valid
    > rename eves_pad eves-pad
    renamed eves_pad to eves-pad
    > check names
    rule names: a fresh check finds 0 violations
    > list
    eves-pad maintainers=eve
    left-pad maintainers=ann
    """)
}

test "two packages can swap names, and others see nothing until the commit" {
  expect_transcript("""
    > put chalk maintainers=ann
    wrote chalk
    > put ink maintainers=bob
    wrote ink
    > eve: begin
    eve: began
    > eve: rename chalk spare
    eve: renamed chalk to spare
    > eve: rename ink chalk
    eve: renamed ink to chalk
    > eve: set spare license=MIT
    eve: wrote spare
    > eve: rename spare ink
    eve: renamed spare to ink
    > list
    chalk maintainers=ann
    ink maintainers=bob
    > eve: commit
    eve: committed
    > list
    chalk maintainers=bob
    ink license=MIT maintainers=ann
    """)
}

test "an older transaction sees a renamed package under its old name alone" {
  expect_transcript("""
    > put chalk maintainers=ann
    wrote chalk
    > eve: begin
    eve: began
    > rename chalk crayon
    renamed chalk to crayon
    > eve: list
    eve: chalk maintainers=ann
    > eve: commit
    eve: committed
    > eve: list
    eve: crayon maintainers=ann
    """)
}

test "a rename can be rolled back, and a refused one aborts its transaction" {
  expect_transcript("""
    > put chalk maintainers=ann
    wrote chalk
    > put ink
    wrote ink
    > eve: begin
    eve: began
    > eve: rename chalk crayon
    eve: renamed chalk to crayon
    > eve: rollback
    eve: rolled back
    > eve: begin
    eve: began
    > eve: rename chalk crayon
    eve: renamed chalk to crayon
    > eve: rename ink crayon
    eve: refused: there's already a package crayon
    > eve: rename ink pen
    eve: refused: this transaction was aborted, so roll it back
    > eve: commit
    eve: refused: this transaction was aborted, so nothing was committed
    > list
    chalk maintainers=ann
    ink
    """)
}

// By the time that a rule refuses the new name, the old one has been deleted.
test "half of a rename isn't committed" {
  expect_transcript("""
    > put a-b
    wrote a-b
    > put c
    wrote c
    > add-rule names distinct-names
    rule names: enforced, ready to scan
    > s: begin
    s: began
    > s: rename c a_b
    s: refused: a_b would break rule names, as a twin of a-b
    > s: commit
    s: refused: this transaction was aborted, so nothing was committed
    > s: list
    s: a-b
    s: c
    """)
}

test "an old violator has to be fixed, or leave the scope, before it's renamed" {
  expect_transcript("""
    > put m m=ann
    wrote m
    > put z m=ann,bob license=GPL
    wrote z
    > add-rule two at-least 2 m
    rule two: enforced, ready to scan
    > add-rule lic only license MIT unless status=archived
    rule lic: enforced, ready to scan
    > scan two 1
    rule two: scanned through m, 1 violation so far
    > rename m n
    refused: n would break rule two
    > rename z a
    refused: a would break rule lic
    > set m m=ann,bob
    wrote m
    > set z status=archived
    wrote z
    > rename m n
    renamed m to n
    > rename z a
    renamed z to a
    > finish two
    rule two: valid
    """)
}

test "a rename can't make a twin, or respell a name that has one" {
  expect_transcript("""
    > put a-b
    wrote a-b
    > put a_b
    wrote a_b
    > add-rule names distinct-names
    rule names: enforced, ready to scan
    > rename a_b a.b
    refused: a.b would break rule names, as a twin of a-b
    > s: begin
    s: began
    > s: rename a_b c_d
    s: renamed a_b to c_d
    > put c-d
    wrote c-d
    > s: commit
    s: refused: c_d would break rule names, as a twin of c-d
    > list
    a-b
    a_b
    c-d
    """)
}

test "a rename that's older than a rule doesn't excuse a later one" {
  expect_transcript("""
    > put a_b
    wrote a_b
    > put a.b
    wrote a.b
    > s: begin
    s: began
    > s: rename a.b a-b
    s: renamed a.b to a-b
    > add-rule names distinct-names
    rule names: enforced, waiting for s
    > s: rename a_b a.b
    s: refused: a.b would break rule names, as a twin of a-b
    """)
}

test "of renames that share a name, the first to commit wins" {
  expect_transcript("""
    > put a m=ann
    wrote a
    > put b m=bob
    wrote b
    > s: begin
    s: began
    > s: rename a x
    s: renamed a to x
    > t: begin
    t: began
    > t: rename b y
    t: renamed b to y
    > rename a y
    renamed a to y
    > s: commit
    s: refused: a was changed after this transaction began
    > t: commit
    t: refused: y was changed after this transaction began
    > list
    b m=bob
    y m=ann
    """)
}

test "a rename looks both names up in its snapshot, before it looks for a conflict" {
  for (names, reason) in [
    ("new free", "there's no package new"),
    ("free free", "there's no package free"),
    ("kept gone", "there's already a package gone"),
    ("gone kept", "there's already a package kept"),
    ("gone free", "gone was changed after this transaction began"),
    ("kept new", "new was changed after this transaction began"),
  ] {
    expect_transcript("""
      > put kept m=ann
      wrote kept
      > put gone m=bob
      wrote gone
      > s: begin
      s: began
      > rename gone new
      renamed gone to new
      > s: rename {names}
      s: refused: {reason}
      > s: list
      s: refused: this transaction was aborted, so roll it back
      > list
      kept m=ann
      new m=bob
      """)
  }
}
