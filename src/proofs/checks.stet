// Why a commit that passes the checks only makes violators that its older writes would have made.
part of checks

// In a new clash, one of the two twins is new or has entered the scope, and that takes an excuse.
pub proof fn new_clashes_have_excuses(
  registry: Registry,
  draft: Draft,
  rule_name: Text,
  audit: Audit,
  name: Text,
) {
  spec packages = registry.packages
  spec rule = audit.rule

  require registry.audits.has(rule_name) and identical(registry.audits[rule_name], audit)
  require rule.kind is :distinct_names, permits_all(registry, draft)
  require draft.would_break(packages, rule, name), not packages.breaks(rule, name)

  claim audit.progress is :unstarted and draft.excuses_stem(rule_name, name)

  spec is_let_off = audit.progress is :unstarted and draft.excuses_stem(rule_name, name)
  prove every twin: Text {
    if draft.outcome(packages, name) is some(row)
        and draft.clashes(packages, rule, name, row, twin) {
      is_let_off
    }
  } by {
    twins_break_together(packages, rule, name)
    prove are_twins(twin, name) and draft.would_break(packages, rule, twin)
    prove packages.rows.has(name) or is_let_off
    prove packages.rows.has(twin) or is_let_off
    prove if enters_clash(draft, packages, rule, name) { is_let_off }
    prove if enters_clash(draft, packages, rule, twin) { is_let_off }
  }
}

proof fn only_new_clashes_add_violators(
  draft: Draft,
  staged: Draft,
  packages: Packages,
  rule: Rule,
  name: Text,
  row: Row,
) {
  require rule.kind is :distinct_names, staged.is_after_put(draft, name, row)
  claim staged.adds_no_violator(draft, packages, rule)
    == every twin: Text { not is_new_clash(draft, packages, rule, name, row, twin) }

  prove every other: Text {
    staged.outcome(packages, other)
      == if other == name { some(row) } else { draft.outcome(packages, other) }
  }
}

pub proof fn new_violators_come_from_old_writes(
  transaction: Transaction,
  registry: Registry,
  rule_name: Text,
  rule: Rule,
  name: Text,
) {
  spec draft = transaction.draft
  spec packages = registry.packages

  require registry.audits.get(rule_name)?.rule == rule, transaction.has_fair_excuses()
  require if transaction.newer_rules.has(rule_name) {
    transaction.excuses_only_old_writes(rule_name, rule)
      and (rule.kind is not :distinct_names or transaction.has_outline_for(rule_name, rule.scope))
  }

  require permits_all(registry, draft), has_no_late_clash(transaction, registry)
  require draft.would_break(packages, rule, name), not packages.breaks(rule, name)

  claim transaction.broke_it_earlier(packages, rule_name, rule, name)

  prove every written, write in draft.writes {
    if write.row is some(row) {
      draft.is_excused(rule_name, written)
        or is_compliant_or_old(draft, packages, rule, written, row)
    }
  }

  if rule.kind is :distinct_names {
    // Some write has an excuse, so the transaction is older than the rule.
    new_clashes_have_excuses(registry, draft, rule_name, registry.audits[rule_name], name)
    prove transaction.newer_rules.has(rule_name)
    if transaction.drafts_before.get(rule_name) is some(earlier) {
      bystanders_follow_their_twins(draft, earlier, packages, rule, name)
    }
  }
}

proof fn bystanders_follow_their_twins(
  draft: Draft,
  earlier: Draft,
  packages: Packages,
  rule: Rule,
  name: Text,
) {
  require rule.kind is :distinct_names
  require every other: Text { draft.writes.has(other) or not earlier.writes.has(other) }
  require every other, write in draft.writes {
    if write.row is some(row)
        and not is_bystander(packages, earlier, rule, other, row)
        and draft.would_break(packages, rule, other) {
      earlier.is_known_violator(packages, rule, other)
    }
  }

  require draft.would_break(packages, rule, name)
  claim earlier.is_known_violator(packages, rule, name)

  twins_break_together(packages, rule, name)
  drafts.twins_would_break_together(earlier, packages, rule, name)
  prove every twin: Text {
    if draft.outcome(packages, name) is some(row)
        and draft.clashes(packages, rule, name, row, twin) {
      earlier.is_known_violator(packages, rule, name)
    }
  } by {
    prove are_twins(twin, name) and draft.would_break(packages, rule, twin)
  }
}
