// Catches a write whose own row would be a violator that the table doesn't have.
part of checks

// Returns a rule that this write would add a violation of, if it were committed with the draft.
fn new_violator_at_any_stage(
  registry: Registry,
  draft: Draft,
  name: Str,
  write: Write,
) -> Blocked? {
  claim (result is none) == permits(registry, draft, name, write)
  claim if result is some(blocked) { is_within_scope(registry, draft, write.row, blocked) }
  claim if result is some(blocked) and draft.writes.get(name) == write {
    is_new_violation(registry, draft, blocked)
  }

  claim if result is some(blocked) {
    blocked.breach is not :worse_row
      and write.row is some(row)
      and justifies(registry, draft, name, row, blocked)
  }

  claim if result is some(blocked) {
    blocked.name == name and forbids(registry, draft, name, write, blocked.rule_name)
  }

  row = try write.row
  for rule_name, audit in registry.audits {
    if is_exempt(write, rule_name, audit) { continue }
    if breach_of_rule(draft, registry.packages, audit, name, row) is some(breach) {
      return Blocked { name, rule_name, breach }
    }
  }

  none
}

// A write is let off a rule that's newer than it, but never once that rule's scan has started.
fn is_exempt(write: Write, rule_name: Str, audit: Audit) -> Bool {
  audit.progress is :unstarted and write.excused.has(rule_name)
}

pub spec fn permits(registry: Registry, draft: Draft, name: Str, write: Write) -> Bool {
  every rule_name, audit in registry.audits {
    if write.row is some(row) and not is_exempt(write, rule_name, audit) {
      is_compliant_or_old(draft, registry.packages, audit.rule, name, row)
    }
  }
}

pub spec fn forbids(
  registry: Registry,
  draft: Draft,
  name: Str,
  write: Write,
  rule_name: Str,
) -> Bool {
  registry.audits.get(rule_name) is some(audit)
    and write.row is some(row)
    and not is_exempt(write, rule_name, audit)
    and not is_compliant_or_old(draft, registry.packages, audit.rule, name, row)
}

// Says why committing `row` under `name`, along with this draft, would add a violation of the rule.
fn breach_of_rule(draft: Draft, packages: Packages, audit: Audit, name: Str, row: Row) -> Breach? {
  proved require audit.fits(packages)
  claim (result is none) == is_compliant_or_old(draft, packages, audit.rule, name, row)
  claim result != :worse_row
  claim if result is some(:twin(_)) { audit.rule.kind is :distinct_names }
  claim if audit.rule.kind is :distinct_names and result is some(breach) {
    not packages.rows.has(name)
      and breach is :twin(twin)
      and draft.clashes(packages, audit.rule, name, row, twin)
  }

  match audit.rule.kind {
    :each_row(_) => {
      if audit.rule.accepts(row) or audit.is_violator(packages, name) { none } else { :bad_row }
    }
    :distinct_names => {
      if packages.rows.has(name) { return none }
      :twin(try draft.clash_of(packages, audit, name, row))
    }
  }
}

// An edit of an old violator adds no violation, and nor does keeping a name that's already there.
// Bringing such a name into scope is judged separately.
pub spec fn is_compliant_or_old(
  draft: Draft,
  packages: Packages,
  rule: Rule,
  name: Str,
  row: Row,
) -> Bool {
  match rule.kind {
    :each_row(_) => rule.accepts(row) or packages.breaks(rule, name)
    :distinct_names => packages.rows.has(name)
      or every other: Text { not draft.clashes(packages, rule, name, row, other) }
  }
}
