// Moving packages into and out of a rule's scope.
import /src/sessions { expect_transcript }

test "leaving a rule's scope fixes a violation, and a package has to comply to enter it" {
  expect_transcript("""
    > put a m=ann tier=critical
    wrote a
    > put b m=ann
    wrote b
    > put c m=ann,bob tier=high,web
    wrote c
    > put d m=ann tier=low
    wrote d
    > add-rule two at-least 2 m where tier=high,critical,high
    rule two: enforced, ready to scan
    > put e m=eve
    wrote e
    > put f m=eve tier=high
    refused: f would break rule two
    > finish two
    rule two: scan complete, 1 violation to fix
    > check two
    rule two: a fresh check finds 1 violation and 2 covered packages
      a
    > set a tier=low
    wrote a
    rule two: valid
    > set b tier=critical
    refused: b would break rule two
    > set b tier=critical m=ann,bob
    wrote b
    > status
    5 packages, 1 rule
    rule two (at-least 2 m where tier=critical,high): valid
    """)
}

test "an old violator can't be taken out of scope, made worse and brought back" {
  expect_transcript("""
    > put a m=ann,bob tier=critical
    wrote a
    > add-rule three at-least 3 m where tier=critical
    rule three: enforced, ready to scan
    > s: begin
    s: began
    > s: set a tier= m=ann
    s: wrote a
    > s: set a tier=critical
    s: refused: a would break rule three further
    > s: rollback
    s: rolled back
    > s: begin
    s: began
    > s: set a tier= m=ann
    s: wrote a
    > s: set a tier=critical m=ann,cy
    s: wrote a
    > s: commit
    s: committed
    > set a tier=
    wrote a
    > set a tier=critical
    refused: a would break rule three
    > check three
    rule three: a fresh check finds 0 violations and 0 covered packages
    """)
}

test "an older write doesn't excuse a later one that brings its package into scope" {
  expect_transcript("""
    > put a m=ann
    wrote a
    > s: begin
    s: began
    > s: set a tier=critical
    s: wrote a
    > t: begin
    t: began
    > t: put b m=bob
    t: wrote b
    > u: begin
    u: began
    > u: put x-y m=ann,bob
    u: wrote x-y
    > u: put xy
    u: wrote xy
    > add-rule two at-least 2 m where tier=critical
    rule two: enforced, waiting for s, t, u
    > add-rule names distinct-names where tier=critical
    rule names: enforced, waiting for s, t, u
    > t: set b tier=critical
    t: refused: b would break rule two
    > t: rollback
    t: rolled back
    > u: set x-y tier=critical
    u: refused: x-y would break rule names, as a twin of xy
    > u: rollback
    u: rolled back
    > s: set a v=2
    s: wrote a
    > s: commit
    s: committed
    > finish two
    rule two: scan complete, 1 violation to fix
    > violations two
    rule two: scan complete, 1 violation to fix
      a
    """)
}
