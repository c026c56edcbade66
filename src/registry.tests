import ./drafts { Write }
import ./samples { distinct_names, kept_by, two_maintainers }

// Has these packages, each with one maintainer, and then a rule called "rule".
fn registry_with(names: [Str], rule: Rule) -> Registry {
  var registry = Registry.new()
  for name in names { registry.write(name, kept_by(["ann"])) }
  registry.add_rule("rule", rule)
  registry
}

fn Registry.batch(edit self, size: Int) -> List<Text> {
  goal = @audits["rule"].progress.after_batch(@packages, size)
  @scan("rule", goal)
}

fn Registry.listed(self) -> List<Text> { @audits["rule"].violators.keys().sorted() }

test "a scan goes in batches, and ends with the last row" {
  var registry = registry_with(["d", "b", "a", "c"], two_maintainers())
  expect registry.batch(2) == ["a", "b"]
  expect registry.audits["rule"].progress == :through("b")
  expect registry.batch(2) == ["c", "d"]
  expect registry.audits["rule"].progress == :complete
  expect not registry.audits["rule"].is_valid()
}

test "a rule isn't valid before its scan, even on an empty table" {
  var registry = registry_with([], two_maintainers())
  expect not registry.audits["rule"].is_valid()
  expect registry.batch(1).is_empty()
  expect registry.audits["rule"].is_valid()
}

test "a scan goes on from a row that has been deleted" {
  var registry = registry_with(["a", "b", "c"], two_maintainers())
  _ = registry.batch(2)
  registry.write("b", none)
  expect registry.batch(5) == ["c"]
  expect registry.listed() == ["a", "c"]
}

test "fixes leave the list, whether they're behind the scan or ahead of it" {
  var registry = registry_with(["a", "b"], two_maintainers())
  _ = registry.batch(1)
  for name in ["a", "b"] { registry.write(name, kept_by(["ann", "bob"])) }
  expect registry.listed().is_empty() and not registry.audits["rule"].is_valid()
  expect registry.batch(1).is_empty()
  expect registry.audits["rule"].is_valid()
}

test "deleting twins ahead of the scan clears the one behind it, once it's alone" {
  var registry = registry_with(["a-b", "a.b", "a_b"], distinct_names())
  expect registry.batch(1) == ["a-b"]
  registry.write("a_b", none)
  expect registry.listed() == ["a-b"]
  registry.write("a.b", none)
  expect registry.listed().is_empty()
}

fn draft_of(writes: [(Str, Row?)]) -> Draft {
  var draft = Draft.new()
  for (name, row) in writes { draft.stage(name, Write { row }) }
  draft
}

test "a commit that would add a violation changes nothing" {
  var registry = registry_with([], two_maintainers())
  draft = draft_of([("good", kept_by(["ann", "bob"])), ("bad", kept_by(["ann"]))])
  expect registry.commit(draft) fails Blocked { name: "bad", rule_name: "rule", breach: :bad_row }
  expect registry.packages.rows.is_empty()
}

test "an old violator may be edited, but not broken again once it's fixed" {
  var registry = registry_with(["a"], two_maintainers())
  registry.commit(draft_of([("a", kept_by(["bob"]))]))
  registry.commit(draft_of([("a", kept_by(["ann", "bob"]))]))
  expect registry.commit(draft_of([("a", kept_by(["bob"]))])) fails Blocked { .. }
}

test "a new name can't have a twin, in the table or in the same commit" {
  var registry = registry_with(["a-b", "a.b"], distinct_names())
  row = kept_by([])
  expect registry.commit(draft_of([("a.b", none), ("a_b", row)])) fails Blocked {
    breach: :twin("a-b"),
    ..,
  }

  expect registry.commit(draft_of([("c-d", row), ("c_d", row)])) fails Blocked { .. }

  registry.commit(draft_of([("a-b", row)]))
  registry.commit(draft_of([("a_b", row), ("a-b", none), ("a.b", none)]))
  expect registry.packages.rows.keys() == ["a_b"]
}

test "a write that's older than a rule commits before the scan starts, and never after" {
  var draft = draft_of([("b", kept_by(["ann"]))])
  draft.excuse_from("rule")

  var registry = registry_with(["a"], two_maintainers())
  registry.commit(draft)
  expect registry.batch(5) == ["a", "b"]

  var scanned = registry_with([], two_maintainers())
  _ = scanned.batch(1)
  expect scanned.commit(draft) fails Blocked { .. }
}
