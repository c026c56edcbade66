// Catches a write that makes an old violator of `at-least` or `only` worse.
part of checks

// Returns the first rule, in order of name, that this write would make its package worse for.
// A commit needn't ask again, since it's a conflict if the committed version has changed.
fn worse_edit_at_write(registry: Registry, draft: Draft, name: Str, row: Row) -> Blocked? {
  claim if result is some(blocked) { is_within_scope(registry, draft, row, blocked) }
  claim if result is some(blocked) {
    blocked.breach is :worse_row and is_first_worsened(registry, draft, name, row, blocked)
  } else {
    every rule_name: Text { not worsens(registry, draft, name, row, rule_name) }
  }

  var first: Text? = none
  for rule_name, audit in registry.audits {
    invariant if first is some(found) { worsens(registry, draft, name, row, found) }
    invariant every other: Text {
      if not _rest.has(other) and worsens(registry, draft, name, row, other) {
        first is some(found) and found <= other
      }
    }

    if first is some(earlier) and earlier < rule_name { continue }
    if would_worsen(draft, registry.packages, audit.rule, name, row) { first = rule_name }
  }

  Blocked { name, rule_name: try first, breach: :worse_row }
}

pub spec fn worsens(registry: Registry, draft: Draft, name: Str, row: Row, rule_name: Str) -> Bool {
  registry.audits.get(rule_name)?.rule is some(rule)
    and not is_fair_edit(draft, registry.packages, rule, name, row)
}

pub spec fn is_first_worsened(
  registry: Registry,
  draft: Draft,
  name: Str,
  row: Row,
  blocked: Blocked,
) -> Bool {
  blocked.name == name
    and worsens(registry, draft, name, row, blocked.rule_name)
    and every other: Text {
      if worsens(registry, draft, name, row, other) { blocked.rule_name <= other }
    }
}

fn would_worsen(draft: Draft, packages: Packages, rule: Rule, name: Str, row: Row) -> Bool {
  claim result == not is_fair_edit(draft, packages, rule, name, row)

  if rule.accepts(row) { return false }
  if packages.rows.get(name) is some(committed) and rule.is_no_worse(row, committed) {
    return false
  }

  some(Write { row: some(written), .. }) = draft.writes.get(name) else return true
  not rule.is_no_worse(row, written)
}

// The row meets the rule, or is no worse than the committed version or this draft's own.
pub spec fn is_fair_edit(
  draft: Draft,
  packages: Packages,
  rule: Rule,
  name: Str,
  row: Row,
) -> Bool {
  rule.accepts(row)
    or (packages.rows.get(name) is some(committed) and rule.is_no_worse(row, committed))
    or (draft.writes.get(name)?.row is some(written) and rule.is_no_worse(row, written))
}
