// All of the state that's durable: the committed rows, and each rule with its scan and its list.
import ./audits { Audit, Progress }
import ./packages { Packages }
import ./policy { Rule }
import ./rows { Row }

pub type Registry { pub readonly packages: Packages, pub readonly audits: Map<Text, Audit> }
  // Each list has exactly the violators that its scan has passed.
  claim every _, audit in @audits { audit.is_exact(@packages) }

// No committed row breaks a rule that's called valid.
pub proof fn valid_rules_hold(registry: Registry, rule_name: Text, name: Text) {
  claim if registry.audits.get(rule_name) is some(audit) and audit.is_valid() {
    not registry.packages.breaks(audit.rule, name)
  }
}

// Once its scan is complete, a rule that no row breaks is called valid.
pub proof fn rules_that_hold_are_valid(registry: Registry, rule_name: Text) {
  claim if registry.audits.get(rule_name) is some(audit) and audit.progress is :complete {
    audit.is_valid() or any name in audit.violators { registry.packages.breaks(audit.rule, name) }
  }
}

pub fn Registry.new() -> Registry { Registry { packages: Packages.new(), audits: Map() } }

pub fn Registry.add_rule(edit self, rule_name: Str, rule: Rule) {
  require not @audits.has(rule_name)

  @audits[rule_name] = Audit { rule }
}

pub fn Registry.drop_rule(edit self, rule_name: Str) { @audits.swap_remove(rule_name) }

// Moves a rule's scan on to `goal`, and returns the violators that it finds on the way.
pub fn Registry.scan(edit self, rule_name: Str, goal: Progress) -> List<Text> {
  require @audits.has(rule_name)
  claim identical(@packages, old @packages)

  @audits[rule_name].advance(@packages, goal)
}

fn Registry.write(edit self, name: Str, row: Row?) {
  claim @packages.rows.get(name) == row
  claim every other: Text {
    other == name or @packages.rows.get(other) == (old @packages).rows.get(other)
  }

  claim has_same_scans(@audits, old @audits)

  twin = @packages.write(name, row)
  follow_write(edit @audits, @packages, name, twin)
}

// The same rules are there, and each one's scan is in the same place.
spec fn has_same_scans(now: Map<Text, Audit>, was: Map<Text, Audit>) -> Bool {
  every rule_name: Text {
    now.get(rule_name)?.rule == was.get(rule_name)?.rule
      and now.get(rule_name)?.progress == was.get(rule_name)?.progress
  }
}

fn follow_write(edit audits: Map<Text, Audit>, packages: Packages, name: Str, twin: Text?) {
  proved require every _, audit in audits { audit.is_exact_except(packages, name, twin) }
  claim every _, audit in audits { audit.is_exact(packages) }
  claim has_same_scans(audits, old audits)

  for _, edit audit in audits { audit.follow_write(packages, name, twin) }
}
