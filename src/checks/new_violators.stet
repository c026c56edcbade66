// Catches a write whose own row would be a violator that the table doesn't have.
part of checks

// Returns a rule that this write would add a violation of, if it were committed with the draft.
pub fn blocker(registry: Registry, draft: Draft, name: Str, write: Write) -> Blocked? {
  claim (result is none) == permits(registry, draft, name, write)
  claim if result is some(blocked) { is_within_scope(registry, draft, write.row, blocked) }
  claim if result is some(blocked) and draft.writes.get(name) == write {
    is_new_violation(registry, draft, blocked)
  }

  claim if result is some(blocked) {
    blocked.breach is not :worse_row
      and write.row is some(row)
      and justifies(registry, draft, name, row, blocked)
  }

  claim if result is some(blocked) {
    blocked.name == name and forbids(registry, draft, name, write, blocked.rule_name)
  }

  row = try write.row
  for rule_name, audit in registry.audits {
    if is_exempt(write, rule_name, audit) { continue }
    if draft.breach(registry.packages, audit, name, row) is some(breach) {
      return Blocked { name, rule_name, breach }
    }
  }

  none
}

// A write is let off a rule that's newer than it, but never once that rule's scan has started.
fn is_exempt(write: Write, rule_name: Str, audit: Audit) -> Bool {
  audit.progress is :unstarted and write.excused.has(rule_name)
}

pub spec fn permits(registry: Registry, draft: Draft, name: Str, write: Write) -> Bool {
  every rule_name, audit in registry.audits {
    if write.row is some(row) and not is_exempt(write, rule_name, audit) {
      draft.adds_nothing(registry.packages, audit.rule, name, row)
    }
  }
}

pub spec fn forbids(
  registry: Registry,
  draft: Draft,
  name: Str,
  write: Write,
  rule_name: Str,
) -> Bool {
  registry.audits.get(rule_name) is some(audit)
    and write.row is some(row)
    and not is_exempt(write, rule_name, audit)
    and not draft.adds_nothing(registry.packages, audit.rule, name, row)
}
