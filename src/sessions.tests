import ./script

// Runs each line that starts with "> ", and expects the lines after it as its replies.
fn expect_transcript(transcript: Str) {
  var sessions = Sessions(Registry.new()), actual = List<Text>()
  for text in transcript.lines() {
    command = text.strip_prefix("> ") else continue
    actual.push(text)
    line = script.parse(command) else panic("a command")
    sessions.run(line, reply => actual.extend(reply.lines))
  }

  actual.extend(sessions.close().lines)
  expect actual.join("\n") == transcript
}

test "a rule goes from enforced to valid while sessions write" {
  expect_transcript("""
    > put a maintainers=ann
    wrote a
    > old: begin
    old: began
    > old: put b maintainers=bob
    old: wrote b
    > add-rule two at-least 2 maintainers
    rule two: enforced, waiting for old
    > put c maintainers=cy
    refused: c would break rule two
    > finish two
    rule two: waiting for old
    > old: commit
    old: committed
    > status
    2 packages, 1 rule
    rule two (at-least 2 maintainers): ready to scan
    > finish two 1
    rule two: scanned through a, 1 violation so far
    rule two: scan complete, 2 violations to fix
    > set a version=2
    wrote a
    > delete b
    deleted b
    > violations two
    rule two: scan complete, 1 violation to fix
      a
    > check two
    rule two: a fresh check finds 1 violation
      a
    > ann: set a maintainers=ann,bob
    ann: wrote a
    rule two: valid
    > list
    a maintainers=ann,bob version=2
    """)
}

test "a refused write aborts its transaction, so half of a rename isn't committed" {
  expect_transcript("""
    > put a-b
    wrote a-b
    > put c
    wrote c
    > add-rule names distinct-names
    rule names: enforced, ready to scan
    > s: begin
    s: began
    > s: delete c
    s: deleted c
    > s: put a_b
    s: refused: a_b would break rule names, as a twin of a-b
    > s: put d
    s: refused: this transaction was aborted, so roll it back
    > s: commit
    s: refused: this transaction was aborted, so nothing was committed
    > s: list
    s: a-b
    s: c
    """)
}

test "commands that don't apply are refused, and what's left open is rolled back" {
  expect_transcript("""
    > commit
    refused: no transaction is open
    > get a
    there's no package a
    > set a x=1
    refused: there's no package a
    > scan r
    refused: there's no rule r
    > begin
    began
    > begin
    refused: a transaction is already open
    > add-rule r only license MIT
    rule r: enforced, waiting for the unnamed session
    > add-rule r distinct-names
    refused: there's already a rule r
    > drop-rule r
    rule r: dropped
    rolled back at the end of the script
    """)
}
