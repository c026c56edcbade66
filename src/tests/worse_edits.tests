// Editing an old violator of `at-least` or `only`.
import /src/sessions { expect_transcript }

test "a package that's short of values can swap one, but can't lose one" {
  expect_transcript("""
    > put a m=ann,bob
    wrote a
    > add-rule three at-least 3 m
    rule three: enforced, ready to scan
    > set a m=ann
    refused: a would break rule three further
    > put a v=2
    refused: a would break rule three further
    > set a m=ann,cy v=2
    wrote a
    > s: begin
    s: began
    > s: delete a
    s: deleted a
    > s: put a m=ann
    s: refused: a would break rule three further
    > s: commit
    s: refused: this transaction was aborted, so nothing was committed
    > s: begin
    s: began
    > s: set a m=ann,bob,cy
    s: wrote a
    > s: set a m=bob,cy
    s: wrote a
    > s: commit
    s: committed
    > finish three
    rule three: scan complete, 1 violation to fix
    > get a
    a m=bob,cy v=2
    """)
}

test "each rule is judged separately, and a new violation is reported before a worse one" {
  expect_transcript("""
    > put a license=GPL,SSPL m=ann
    wrote a
    > put b license=GPL m=ann,bob
    wrote b
    > add-rule two at-least 2 m
    rule two: enforced, ready to scan
    > add-rule lic only license MIT
    rule lic: enforced, ready to scan
    > set a license=AGPL
    refused: a would break rule lic further
    > set a license=GPL,MIT
    wrote a
    > set a license=GPL,SSPL m=
    refused: a would break rule lic further
    > set b license=GPL,SSPL m=ann
    refused: b would break rule two
    > list
    a license=GPL,MIT m=ann
    b license=GPL m=ann,bob
    """)
}

test "a write that's older than a rule can be improved, but not taken back again" {
  expect_transcript("""
    > put a license=GPL
    wrote a
    > s: begin
    s: began
    > s: set a license=AGPL,SSPL
    s: wrote a
    > t: begin
    t: began
    > t: put b license=GPL,SSPL
    t: wrote b
    > add-rule lic only license MIT
    rule lic: enforced, waiting for s, t
    > s: set a license=SSPL v=2
    s: wrote a
    > s: commit
    s: committed
    > t: set b license=GPL
    t: wrote b
    > t: set b license=GPL,SSPL
    t: refused: b would break rule lic further
    > t: rollback
    t: rolled back
    > finish lic
    rule lic: scan complete, 1 violation to fix
    > list
    a license=SSPL v=2
    """)
}

test "a worse write aborts its transaction, and a conflict is reported before it" {
  expect_transcript("""
    > put a m=ann
    wrote a
    > add-rule three at-least 3 m
    rule three: enforced, ready to scan
    > finish three
    rule three: scan complete, 1 violation to fix
    > s: begin
    s: began
    > t: begin
    t: began
    > t: set a v=2
    t: wrote a
    > set a m=ann,bob
    wrote a
    > s: set a m=
    s: refused: a was changed after this transaction began
    > t: commit
    t: refused: a was changed after this transaction began
    > t: begin
    t: began
    > t: set a m=ann
    t: refused: a would break rule three further
    > t: get a
    t: refused: this transaction was aborted, so roll it back
    > get a
    a m=ann,bob
    """)
}
