import codec
import ./samples { distinct_names, kept_by, two_maintainers }

fn publish(name: Str) -> Change {
  :committed(Map.of_pairs([(copy name, Write { row: kept_by([]) })]))
}

// Has one violator, "a", of a rule that hasn't been scanned for.
fn registry_with_violator() -> Registry {
  var registry = Registry.new()
  for change in [publish("a"), :rule_added("rule", two_maintainers())] {
    expect replay(edit registry, bytes.encode(change))
  }

  registry
}

test "a record that contradicts the ones before it is refused" {
  change = each(
    publish("b"),
    :rule_added("rule", distinct_names()),
    :rule_dropped("other"),
    :scanned("other", :complete, []),
    :scanned("rule", :unstarted, []),
    :scanned("rule", :complete, []),
    :scanned("rule", :complete, ["a", "b"]),
  )
  var registry = registry_with_violator()
  expect not replay(edit registry, bytes.encode(change))
}

test "a saved rule that lists a value twice is still read" {
  // An earlier build saved this for `add-rule r only license MIT,BSD,MIT`.
  saved = "c2b16f4172c194ecc26914476c6963656e736563434d495443425344434d4954"
  var registry = Registry.new()
  expect replay(edit registry, codec.from_hex(saved) else panic("it's hex"))
  expect registry.audits["r"].rule.describe() == "only license BSD,MIT"
}

test "no record makes a replay panic" (change: Change, noise: List<u8>) {
  var registry = registry_with_violator()
  _ = replay(edit registry, bytes.encode(change))
  _ = replay(edit registry, noise)
}

test "a checkpoint of several records has every row, the scan's place and the list" {
  size = rows_per_checkpoint_record * 2 + each(0, 1)
  var registry = Registry.new(), restored = Registry.new()
  for i in 0..size {
    expect replay(edit registry, bytes.encode(publish(i.zero_pad(4))))
  }

  registry.add_rule("rule", two_maintainers())
  _ = registry.scan("rule", :through("1499"))

  write_checkpoint(registry, record => { expect replay(edit restored, record) })
  expect restored.packages.rows.keys() == registry.packages.rows.keys()
  expect restored.audits == registry.audits and restored.audits["rule"].violators.size == 1500
}
