// Why the checks catch every new clash.
part of checks

// In a new clash, one of the two twins is new or has entered the scope, and that takes an excuse.
pub proof fn new_clashes_have_excuses(
  registry: Registry,
  draft: Draft,
  rule_name: Text,
  audit: Audit,
  name: Text,
) {
  spec packages = registry.packages
  spec rule = audit.rule

  require registry.audits.has(rule_name) and identical(registry.audits[rule_name], audit)
  require rule.kind is :distinct_names, permits_all(registry, draft)
  require draft.would_break(packages, rule, name), not packages.breaks(rule, name)

  claim audit.progress is :unstarted and draft.excuses_stem(rule_name, name)

  spec is_let_off = audit.progress is :unstarted and draft.excuses_stem(rule_name, name)
  prove every twin: Text {
    if draft.outcome(packages, name) is some(row)
        and draft.clashes(packages, rule, name, row, twin) {
      is_let_off
    }
  } by {
    twins_break_together(packages, rule, name)
    prove are_twins(twin, name) and draft.would_break(packages, rule, twin)
    prove packages.rows.has(name) or is_let_off
    prove packages.rows.has(twin) or is_let_off
    prove if draft.enters_clash(packages, rule, name) { is_let_off }
    prove if draft.enters_clash(packages, rule, twin) { is_let_off }
  }
}
