// Transcripts of transactions, and of a rule's stages. Those on other subjects are in tests/.
import ./script

// Runs each line that starts with "> ", and expects the lines after it as its replies.
pub fn expect_transcript(transcript: Str) {
  var sessions = Sessions(Registry.new()), actual = List<Text>()
  for text in transcript.lines() {
    command = text.strip_prefix("> ") else continue
    actual.push(text)
    line = script.parse(command) else panic("a command")
    sessions.run(line, reply => actual.extend(reply.lines))
  }

  actual.extend(sessions.close().lines)
  expect actual.join("\n") == transcript
}

test "a rule goes from enforced to valid while sessions write" {
  expect_transcript("""
    > put a maintainers=ann
    wrote a
    > old: begin
    old: began
    > old: put b maintainers=bob
    old: wrote b
    > add-rule two at-least 2 maintainers
    rule two: enforced, waiting for old
    > put c maintainers=cy
    refused: c would break rule two
    > finish two
    rule two: waiting for old
    > old: commit
    old: committed
    > status
    2 packages, 1 rule
    rule two (at-least 2 maintainers): ready to scan
    > finish two 1
    rule two: scanned through a, 1 violation so far
    rule two: scan complete, 2 violations to fix
    > set a version=2
    wrote a
    > delete b
    deleted b
    > violations two
    rule two: scan complete, 1 violation to fix
      a
    > check two
    rule two: a fresh check finds 1 violation
      a
    > ann: set a maintainers=ann,bob
    ann: wrote a
    rule two: valid
    > list
    a maintainers=ann,bob version=2
    """)
}

test "a rule that's dropped and added again is a new rule to an open transaction" {
  expect_transcript("""
    > add-rule r at-least 1 maintainers
    rule r: enforced, ready to scan
    > s: begin
    s: began
    > s: put a license=GPL maintainers=ann
    s: wrote a
    > finish r
    rule r: valid
    > drop-rule r
    rule r: dropped
    > add-rule r only license MIT
    rule r: enforced, waiting for s
    > s: set a maintainers=
    s: wrote a
    > s: commit
    s: committed
    > finish r
    rule r: scan complete, 1 violation to fix
    """)
}

test "a conflict refuses a write or a commit, and never a read" {
  expect_transcript("""
    > put a m=ann
    wrote a
    > s: begin
    s: began
    > t: begin
    t: began
    > u: begin
    u: began
    > s: set a m=bob
    s: wrote a
    > t: put b
    t: wrote b
    > t: set a m=cy
    t: wrote a
    > s: commit
    s: committed
    > u: get a
    u: a m=ann
    > t: commit
    t: refused: a was changed after this transaction began
    > u: delete a
    u: refused: a was changed after this transaction began
    > u: rollback
    u: rolled back
    > list
    a m=bob
    """)
}

test "a refused write aborts its transaction, so its earlier delete isn't committed" {
  expect_transcript("""
    > put a-b
    wrote a-b
    > put c
    wrote c
    > add-rule names distinct-names
    rule names: enforced, ready to scan
    > s: begin
    s: began
    > s: delete c
    s: deleted c
    > s: put a_b
    s: refused: a_b would break rule names, as a twin of a-b
    > s: put d
    s: refused: this transaction was aborted, so roll it back
    > s: commit
    s: refused: this transaction was aborted, so nothing was committed
    > s: list
    s: a-b
    s: c
    """)
}

test "a transaction outlasts a second begin and a refused command about rules" {
  expect_transcript("""
    > commit
    refused: no transaction is open
    > drop-rule r
    refused: there's no rule r
    > begin
    began
    > put a
    wrote a
    > begin
    refused: a transaction is already open
    > add-rule r at-least 1 m
    rule r: enforced, waiting for the unnamed session
    > add-rule r distinct-names
    refused: there's already a rule r
    > drop-rule other
    refused: there's no rule other
    > add-rule other distinct-names
    rule other: enforced, waiting for the unnamed session
    > drop-rule other
    rule other: dropped
    > set a v=2
    wrote a
    > commit
    committed
    > z: begin
    z: began
    > z: delete a
    z: deleted a
    > finish r
    rule r: scan complete, 1 violation to fix
    z: rolled back at the end of the script
    """)
}

test "commands that don't apply are refused, and what's left open is rolled back" {
  expect_transcript("""
    > commit
    refused: no transaction is open
    > get a
    there's no package a
    > set a x=1
    refused: there's no package a
    > scan r
    refused: there's no rule r
    > begin
    began
    > begin
    refused: a transaction is already open
    > add-rule r only license MIT
    rule r: enforced, waiting for the unnamed session
    > add-rule r distinct-names
    refused: there's already a rule r
    > drop-rule r
    rule r: dropped
    rolled back at the end of the script
    """)
}
