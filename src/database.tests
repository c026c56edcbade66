import ./samples { distinct_names, kept_by, two_maintainers }

fn Database.publish(edit self, name: Str, maintainers: [Str]) {
  @begin("publisher")
  @write("publisher", name, kept_by(maintainers))
  _ = @commit("publisher")
}

fn Database.is_valid(self) -> Bool { @registry.audits["rule"].is_valid() }

test "a transaction reads the table as it was, and can't overwrite what it didn't see" {
  var database = Database(Registry.new())
  database.publish("a", ["ann"])
  database.begin("early")
  database.write("early", "b", kept_by(["cy"]))
  database.publish("a", ["bob"])
  database.publish("b", ["bob"])

  expect database.list("early") == [("a", kept_by(["ann"])), ("b", kept_by(["cy"]))]
  expect database.write("early", "a", none) fails Refusal.conflict("a")
  expect database.commit("early") fails Refusal.conflict("b")
  expect database.transactions.is_empty()
}

test "a scan waits for an older transaction, and then finds its row" {
  var database = Database(Registry.new())
  database.begin("old")
  database.write("old", "a", kept_by(["ann"]))
  _ = database.add_rule("rule", two_maintainers())
  database.begin("new")

  expect database.older_sessions("rule") == ["old"]
  expect database.scan("rule", 10) is none and not database.is_valid()
  _ = database.commit("old")
  expect database.scan("rule", 10) == :scanned("rule", :complete, ["a"])
  expect not database.is_valid()

  database.publish("a", ["ann", "bob"])
  expect database.is_valid()
}

test "an older transaction's new writes are checked, though it may edit its own violator" {
  var database = Database(Registry.new())
  database.begin("old")
  database.write("old", "bad", kept_by(["ann"]))
  database.write("old", "good", kept_by(["ann", "bob"]))
  _ = database.add_rule("rule", two_maintainers())

  database.write("old", "bad", kept_by(["bob"]))
  expect database.write("old", each("good", "new"), kept_by(["ann"])) fails Refusal.blocked(_)
}

test "of two twins that are written at once, only the first to commit gets in" {
  var database = Database(Registry.new())
  _ = database.add_rule("rule", distinct_names())
  for session in ["a-b", "a_b"] {
    database.begin(session)
    database.write(session, session, kept_by([]))
  }

  _ = database.commit("a_b")
  expect database.commit("a-b") fails Refusal.blocked(Blocked { breach: :twin("a_b"), .. })
}

test "a name can't be put back beside the twin that replaced it, however old that write is" {
  is_older = each(true, false)
  var database = Database(Registry.new())
  database.publish("a_b", [])
  if not is_older { _ = database.add_rule("rule", distinct_names()) }
  database.begin("s")
  database.write("s", "a_b", none)
  database.write("s", "a-b", kept_by([]))
  if is_older { _ = database.add_rule("rule", distinct_names()) }

  expect database.write("s", "a_b", kept_by([])) fails Refusal.blocked(Blocked {
    name: "a_b",
    rule_name: "rule",
    breach: :twin("a-b"),
  })

  database.write("s", "a-b", none)
  database.write("s", "a_b", kept_by([]))
  _ = database.commit("s")
  expect database.registry.packages.rows.keys() == ["a_b"]
}

test "an old twin can be deleted and put back in one transaction" {
  var database = Database(Registry.new())
  for name in ["a-b", "a_b"] { database.publish(name, []) }
  _ = database.add_rule("rule", distinct_names())
  database.begin("s")
  database.write("s", "a-b", kept_by(["ann"]))
  database.write("s", "a_b", none)
  database.write("s", "a_b", kept_by(["bob"]))
  expect database.commit("s") is not none
}

// Has the old twins a-b and a_b. Session s has added a.b before the rule, and has deleted a_b.
fn database_with_three_twins(is_delete_older: Bool) -> Database {
  var database = Database(Registry.new())
  for name in ["a-b", "a_b"] { database.publish(name, []) }
  database.begin("s")
  database.write("s", "a.b", kept_by([]))
  if is_delete_older { database.write("s", "a_b", none) }
  _ = database.add_rule("rule", distinct_names())
  if not is_delete_older { database.write("s", "a_b", none) }
  database
}

test "an old violator can be put back beside a new twin that's a violator without it" {
  var database = database_with_three_twins(each(true, false))
  database.write("s", "a_b", kept_by(["ann"]))
  _ = database.commit("s")
  expect database.scan("rule", 10) == :scanned("rule", :complete, ["a-b", "a.b", "a_b"])
}

test "once the third twin is gone, a name that was put back can't commit a violation of its own" {
  is_delete_older = each(true, false)
  var database = database_with_three_twins(is_delete_older)
  database.write("s", "a_b", kept_by(["ann"]))
  database.begin("other")
  database.write("other", "a-b", none)
  _ = database.commit("other")

  if is_delete_older {
    expect database.commit("s") fails Refusal.blocked(_)
    expect database.registry.packages.rows.keys() == ["a_b"]
  } else {
    // When the rule was added, s already had a.b beside a_b.
    _ = database.commit("s")
    expect database.registry.packages.rows.keys() == ["a.b", "a_b"]
  }
}
