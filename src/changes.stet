// The records of the log. Replaying them in order rebuilds a Registry.
import bytes { Bytes }
import ./audits { Progress }
import ./drafts { Draft, Write }
import ./policy { Rule }
import ./registry { Registry }

const rows_per_checkpoint_record = 1000

pub type Change =
  | committed(writes: Map<Text, Write>)
  | rule_added(rule_name: Text, rule: Rule)
  | rule_dropped(rule_name: Text)
  | scanned(rule_name: Text, goal: Progress, found: List<Text>)

pub Change is Bytes { is_saved = true }

// Applies one record, and returns false if it can't have followed the ones before it. It goes
// through the same methods as the change did at first, so a saved list is never taken on trust.
pub fn replay(edit registry: Registry, record: [u8]) -> Bool {
  change = bytes.try_decode<Change>(record) else return false
  match take change {
    :committed(writes) => {
      var draft = Draft.new()
      for (name, write) in writes.into_list() { draft.stage(name, write) }
      registry.commit(draft) catch _ { return false }
    }
    :rule_added(rule_name, rule) => {
      if registry.audits.has(rule_name) { return false }
      registry.add_rule(rule_name, rule)
    }
    :rule_dropped(rule_name) => {
      if not registry.audits.has(rule_name) { return false }
      registry.drop_rule(rule_name)
    }
    :scanned(rule_name, goal, found) => {
      audit = registry.audits.get(rule_name) else return false
      return audit.progress.is_before(goal) and registry.scan(rule_name, goal) == found
    }
  }

  true
}

// Gives `put` a short history that ends in this registry. The rows come first, since the rules
// would refuse the old violators.
pub fn write_checkpoint(registry: Registry, put: fn([u8])) {
  var writes = Map<Text, Write>()
  for (name, row) in registry.packages.rows.pairs() {
    writes[name] = Write { row }
    if writes.size == rows_per_checkpoint_record {
      put(bytes.encode(Change.committed(replace(edit writes, Map()))))
    }
  }

  if not writes.is_empty() { put(bytes.encode(Change.committed(writes))) }

  for rule_name, audit in registry.audits {
    put(bytes.encode(Change.rule_added(rule_name, audit.rule)))
    if audit.progress is :unstarted { continue }
    put(bytes.encode(Change.scanned(rule_name, audit.progress, audit.violators.keys().sorted())))
  }
}
