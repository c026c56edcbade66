import bytes
import random
import ./changes
import ./model { Model, Name, Policy, Session, Step, Table }
import ./script

// Runs each line that starts with "> ", and expects the lines after it as its replies.
fn expect_transcript(transcript: Str) {
  var sessions = Sessions(Registry.new()), actual = List<Text>()
  for text in transcript.lines() {
    command = text.strip_prefix("> ") else continue
    actual.push(text)
    line = script.parse(command) else panic("a command")
    sessions.run(line, reply => actual.extend(reply.lines))
  }

  actual.extend(sessions.close().lines)
  expect actual.join("\n") == transcript
}

test "a rule goes from enforced to valid while sessions write" {
  expect_transcript("""
    > put a maintainers=ann
    wrote a
    > old: begin
    old: began
    > old: put b maintainers=bob
    old: wrote b
    > add-rule two at-least 2 maintainers
    rule two: enforced, waiting for old
    > put c maintainers=cy
    refused: c would break rule two
    > finish two
    rule two: waiting for old
    > old: commit
    old: committed
    > status
    2 packages, 1 rule
    rule two (at-least 2 maintainers): ready to scan
    > finish two 1
    rule two: scanned through a, 1 violation so far
    rule two: scan complete, 2 violations to fix
    > set a version=2
    wrote a
    > delete b
    deleted b
    > violations two
    rule two: scan complete, 1 violation to fix
      a
    > check two
    rule two: a fresh check finds 1 violation
      a
    > ann: set a maintainers=ann,bob
    ann: wrote a
    rule two: valid
    > list
    a maintainers=ann,bob version=2
    """)
}

test "a refused write aborts its transaction, so half of a rename isn't committed" {
  expect_transcript("""
    > put a-b
    wrote a-b
    > put c
    wrote c
    > add-rule names distinct-names
    rule names: enforced, ready to scan
    > s: begin
    s: began
    > s: delete c
    s: deleted c
    > s: put a_b
    s: refused: a_b would break rule names, as a twin of a-b
    > s: put d
    s: refused: this transaction was aborted, so roll it back
    > s: commit
    s: refused: this transaction was aborted, so nothing was committed
    > s: list
    s: a-b
    s: c
    """)
}

test "commands that don't apply are refused, and what's left open is rolled back" {
  expect_transcript("""
    > commit
    refused: no transaction is open
    > get a
    there's no package a
    > set a x=1
    refused: there's no package a
    > scan r
    refused: there's no rule r
    > begin
    began
    > begin
    refused: a transaction is already open
    > add-rule r only license MIT
    rule r: enforced, waiting for the unnamed session
    > add-rule r distinct-names
    refused: there's already a rule r
    > drop-rule r
    rule r: dropped
    rolled back at the end of the script
    """)
}

const maintainer_words: List<Text> = ["", " maintainers=ann", " maintainers=ann,bob"]

// The engine, driven by the model's steps.
type Rig { sessions: Sessions, log: List<List<u8>> = [], restarts: Int = 0 }

fn Rig.ask(edit self, text: Str) -> Reply {
  var replies = List<Reply>()
  @sessions.run(script.parse(text) else panic("a command"), reply => replies.push(reply))
  expect replies.size == 1
  if replies[0].change is some(change) { @log.push(bytes.encode(change)) }
  replies[0]
}

// Keeps only the log. Every other time, that's first replaced by a checkpoint.
fn Rig.restart(edit self) {
  @restarts += 1
  if @restarts % 2 == 0 {
    @log.clear()
    changes.write_checkpoint(@sessions.database.registry, record => @log.push(copy record))
  }

  var registry = Registry.new()
  for record in @log { expect changes.replay(edit registry, record) }
  @sessions = Sessions(registry)
}

// Returns false if the step is refused.
fn Rig.take_step(edit self, step: Step) -> Bool {
  text = match step {
    :begin(session) => "{session.name}: begin"
    :commit(session) => "{session.name}: commit"
    :rollback(session) => "{session.name}: rollback"
    :put(session, name, count) => "{session.name}: put {name.text}{maintainer_words[count]}"
    :delete(session, name) => "{session.name}: delete {name.text}"
    :add_rule(policy) => "add-rule {policy.name} {policy.definition}"
    :drop_rule(policy) => "drop-rule {policy.name}"
    :scan(policy, batch) => "scan {policy.name} {batch}"
    :restart => {
      @restart()
      return true
    }
  }

  not @ask(text).is_refusal
}

fn listing(prefix: Str, rows: Table) -> List<Text> {
  Name.all.filter_map(name => "{prefix}{name.text}{maintainer_words[try rows.get(name)]}")
}

fn indented(names: [Name]) -> List<Text> { names.map(name => "  {name.text}") }

fn expect_as_model(steps: [Step]) {
  var rig = Rig { sessions: Sessions(Registry.new()) }, plain = Model {}, valid = Set<Policy>()
  for step in steps {
    expect rig.take_step(step) == plain.take_step(step)
    expect rig.ask("list").lines == listing("", plain.rows)
    for session, transaction in plain.open {
      expect rig.ask("{session.name}: list").lines == listing("{session.name}: ", transaction.view)
    }

    valid.retain(policy => plain.scans.has(policy))
    for policy, scan in plain.scans {
      violators = model.violators(plain.rows, policy)
      lines = rig.ask("violations {policy.name}").lines
      expect lines[1..] == indented(plain.listed(policy))
      expect rig.ask("check {policy.name}").lines[1..] == indented(violators)

      is_valid = lines[0] == "rule {policy.name}: valid"
      expect is_valid == (scan.is_complete and violators.is_empty())
      if is_valid { valid.add(policy) } else { expect not valid.has(policy) }
    }
  }
}

test "the engine agrees with a plain model" (steps: List<Step>) { expect_as_model(steps) }

// Generated lists are too short to take a rule through all its stages with transactions open.
test "the engine agrees with a plain model over long, busy runs" {
  var rng = random.new(each(0..60))
  expect_as_model(List.filled_by(300, _ => {
    session = Session.all[rng.below(3)]
    name = Name.all[rng.below(6)]
    policy = Policy.all[rng.below(2)]
    match rng.below(40) {
      0..=5 => Step.begin(session)
      6..=11 => :commit(session)
      12 => :rollback(session)
      13..=24 => :put(session, name, rng.below(3))
      25..=28 => :delete(session, name)
      29..=32 => :add_rule(policy)
      33..=34 => :drop_rule(policy)
      35..=38 => :scan(policy, 1 + rng.below(3))
      else => :restart
    }
  }))
}
