// Runs the same steps on the engine and on the plain model, and compares them after each.
import random
import ./model {
  Batch, Kind, License, Maintainers, Model, Name, Package, Policy, RuleName, Scope, Session, Step,
  Table, Tags, Write,
}
import ./rig { Rig }

fn expect_as_model(steps: [Step], auto_scan: Batch?) {
  var rig = Rig.new(), plain = Model {}, valid = Set<RuleName>()
  for step in steps {
    before = copy plain
    expect rig.take_step(step) == plain.take_step(step)
    if step is :write(session, _, _) | :rename(session, _, _) {
      expect_no_new_violator(before, plain, session)
    }

    if auto_scan is some(batch) {
      rig.advance_scans(batch)
      plain.scan_all(batch)
    }

    expect rig.ask("list").lines == listing("", plain.rows)
    for session, transaction in plain.open {
      expect rig.ask("{session.name}: list").lines == listing("{session.name}: ", transaction.view)
    }

    valid.retain(rule_name => plain.rules.has(rule_name))
    for rule_name, rule in plain.rules {
      violators = model.violators(plain.rows, rule.policy)
      lines = rig.ask("violations {rule_name.name}").lines
      expect lines[1..] == indented(plain.listed(rule))
      expect rig.ask("check {rule_name.name}").lines[1..] == indented(violators)

      is_valid = lines[0] == "rule {rule_name.name}: valid"
      expect is_valid == (rule.is_scanned and violators.is_empty())
      if is_valid { valid.add(rule_name) } else { expect not valid.has(rule_name) }
    }
  }
}

// Returns false if the step is refused.
fn Rig.take_step(edit self, step: Step) -> Bool {
  text = match step {
    :begin(session) => "{session.name}: begin"
    :commit(session) => "{session.name}: commit"
    :rollback(session) => "{session.name}: rollback"
    :write(session, name, write) => "{session.name}: {statement(name, write)}"
    :rename(session, old_name, new_name) => "{session.name}: rename {old_name.text} {new_name.text}"
    :add_rule(rule_name, policy) =>
      "add-rule {rule_name.name} {policy.kind.definition} {policy.scope.clauses}"
    :drop_rule(rule_name) => "drop-rule {rule_name.name}"
    :scan(rule_name, batch) => "scan {rule_name.name} {batch}"
    :finish(rule_name, batch) => "finish {rule_name.name} {batch}"
    :restart => {
      @restart()
      return true
    }
  }

  not @ask(text).is_refusal
}

fn statement(name: Name, write: Write) -> Text {
  match write {
    :put(package) => "put {row_text(name, package)}"
    :set_maintainers(maintainers) => "set {name.text} maintainers={maintainers.values}"
    :set_license(license) => "set {name.text} license={license.values}"
    :set_tags(tags) => "set {name.text} tags={tags.values}"
    :delete => "delete {name.text}"
  }
}

fn row_text(name: Name, package: Package) -> Text {
  var text = copy name.text
  if package.license is not :missing { text.add(" license={package.license.values}") }
  if package.maintainers is not :nobody { text.add(" maintainers={package.maintainers.values}") }
  if package.tags is not :untagged { text.add(" tags={package.tags.values}") }
  text
}

fn listing(prefix: Str, rows: Table) -> List<Text> {
  Name.all.filter_map(name => "{prefix}{row_text(name, try rows.get(name))}")
}

fn indented(names: [Name]) -> List<Text> { names.map(name => "  {name.text}") }

// The model could share a mistake with the engine, so this asks only what a write leads to.
fn expect_no_new_violator(before: Model, after: Model, session: Session) {
  for _, rule in before.rules {
    known = model.violators(before.rows, rule.policy)
      + model.violators(before.pending_rows(session), rule.policy)
    expect model.violators(after.pending_rows(session), rule.policy).all(name => known.has(name))
  }
}

fn pick<T: Copy>(edit rng: random.Rng, choices: [T]) -> T { choices[rng.below(choices.size)] }

fn random_write(edit rng: random.Rng) -> Write {
  maintainers = pick(edit rng, Maintainers.all)
  license = pick(edit rng, License.all)
  tags = pick(edit rng, Tags.all)
  match rng.below(13) {
    0..=4 => :put(Package { maintainers, license, tags })
    5 => :set_maintainers(maintainers)
    6 => :set_license(license)
    7..=9 => :set_tags(tags)
    else => :delete
  }
}

fn random_policy(edit rng: random.Rng, kinds: [Kind], has_scopes: Bool) -> Policy {
  kind = pick(edit rng, kinds)
  Policy { kind, scope: if has_scopes { pick(edit rng, Scope.all) } else { :everything } }
}

// Names that are drawn blindly are mostly refused, so this usually goes by what the session sees.
fn random_rename(edit rng: random.Rng, plain: Model, session: Session) -> Step {
  view = plain.open.get(session)?.view else plain.rows
  taken = Name.all.filter(name => view.has(name))
  free = Name.all.filter(name => not view.has(name))
  if taken.is_empty() or free.is_empty() or rng.below(10) == 0 {
    return :rename(session, pick(edit rng, Name.all), pick(edit rng, Name.all))
  }

  :rename(session, pick(edit rng, taken), pick(edit rng, free))
}

test "the engine agrees with a plain model" (steps: List<Step>, auto_scan: Batch?) {
  expect_as_model(steps, auto_scan)
}

// Generated lists are too short to take a rule through all its stages with transactions open.
test "the engine agrees with a plain model over long, busy runs" {
  has_scopes = each(false, true)
  seed = each(0..80)
  var rng = random.new(seed)
  steps = List.filled_by(300, _ => {
    session = pick(edit rng, Session.all)
    name = pick(edit rng, Name.all)
    rule_name = pick(edit rng, RuleName.all)
    match rng.below(45) {
      0..=5 => Step.begin(session)
      6..=11 => :commit(session)
      12 => :rollback(session)
      13..=32 => :write(session, name, random_write(edit rng))
      33..=36 => :add_rule(rule_name, random_policy(edit rng, Kind.all, has_scopes))
      37..=38 => :drop_rule(rule_name)
      39..=42 => :scan(rule_name, 1 + rng.below(3))
      43 => :finish(rule_name, 1 + rng.below(3))
      else => :restart
    }
  })

  expect_as_model(steps, if seed < 60 { none } else { 1 + seed % 3 })
}

// A busy run seldom writes one name twice in a transaction, let alone on both sides of a new rule.
test "the engine agrees with a plain model while rules are redefined under one transaction" {
  has_scopes = each(false, true)
  var rng = random.new(each(0..1000)), steps = List<Step>()
  for stage in 0..4 {
    if stage == 1 { steps.push(:begin(:ann)) }
    if stage >= 2 {
      kind = if rng.below(2) == 0 { Kind.names } else { pick(edit rng, Kind.all) }
      policy = random_policy(edit rng, [kind], has_scopes)
      steps.extend([Step.drop_rule(:first), :add_rule(:first, policy)])
    }

    for _ in 0..2 {
      name = pick(edit rng, [Name.dash, :dot])
      steps.push(:write(:ann, name, random_write(edit rng)))
    }
  }

  expect_as_model(steps + [Step.commit(:ann), :finish(:first, 1)], none)
}

test "the engine agrees with a plain model while three twins come and go around a new rule" {
  var rng = random.new(each(0..1500)), steps = List<Step>(), present = Set<Name>()
  twins = [Name.dash, :dot, :underscore]
  publish = Write.put(Package { maintainers: :ann, license: :mit })
  names = Policy { kind: :names }
  for next in [Step.begin(:ann), :add_rule(:first, names), :write(:bob, :dash, :delete)] {
    for _ in 0..=rng.below(3) {
      name = pick(edit rng, twins)
      is_deleted = present.swap_remove(name)
      if not is_deleted { present.add(name) }
      steps.push(:write(:ann, name, if is_deleted { :delete } else { publish }))
    }

    steps.push(next)
  }

  expect_as_model(steps + [Step.commit(:ann), :restart, :finish(:first, 1)], none)
}

test "the engine agrees with a plain model while one package is edited around two new rules" {
  has_scopes = each(false, true)
  var rng = random.new(each(0..1000)), steps = List<Step>()
  earlier = random_policy(edit rng, [Kind.two, :permissive], has_scopes)
  later = random_policy(edit rng, [Kind.two, :licensed, :permissive], has_scopes)
  for next in [
    Step.begin(:ann),
    :add_rule(:second, earlier),
    :add_rule(:first, later),
    :commit(:ann),
  ] {
    for _ in 0..rng.below(3) { steps.push(:write(:ann, :alone, random_write(edit rng))) }
    steps.push(next)
  }

  expect_as_model(steps + [Step.restart, :finish(:first, 1), :finish(:second, 1)], none)
}

test "the engine agrees with a plain model while three sessions move twins in and out of scope" {
  var rng = random.new(each(0..3000)), steps = List<Step>()
  names = Policy { kind: :names, scope: pick(edit rng, [Scope.core, :current, :current_core]) }
  for (session, next) in [
    (Session.cy, Step.begin(:ann)),
    (:ann, :add_rule(:first, names)),
    (:ann, :begin(:bob)),
    (:bob, :scan(:first, 1)),
    (:cy, :commit(:ann)),
    (:cy, :scan(:first, 2)),
    (:bob, :commit(:bob)),
  ] {
    for _ in 0..=rng.below(3) {
      name = pick(edit rng, [Name.dash, :dot, :underscore])
      package = Package { maintainers: :ann, license: :mit, tags: pick(edit rng, Tags.all) }
      steps.push(:write(session, name, if rng.below(5) == 0 { :delete } else { :put(package) }))
    }

    steps.push(next)
  }

  expect_as_model(steps + [Step.restart, :finish(:first, 1)], none)
}

test "the engine agrees with a plain model while three sessions rename around two new rules" {
  var rng = random.new(each(0..2000)), steps = List<Step>(), plain = Model {}
  for (session, next) in [
    (Session.cy, Step.restart),
    (:cy, :begin(:ann)),
    (:ann, :add_rule(:first, random_policy(edit rng, [Kind.names], true))),
    (:ann, :add_rule(:second, random_policy(edit rng, Kind.all, true))),
    (:ann, :begin(:bob)),
    (:bob, :commit(:ann)),
    (:cy, :scan(:first, 1)),
    (:cy, :scan(:second, 2)),
    (:bob, :commit(:bob)),
  ] {
    for _ in 0..rng.below(4) {
      step = if rng.below(2) == 0 and not plain.rows.is_empty() {
        random_rename(edit rng, plain, session)
      } else {
        Step.write(session, pick(edit rng, Name.all), random_write(edit rng))
      }

      _ = plain.take_step(step)
      steps.push(step)
    }

    _ = plain.take_step(next)
    steps.push(next)
  }

  expect_as_model(steps + [Step.restart, :finish(:first, 1), :finish(:second, 1)], none)
}
