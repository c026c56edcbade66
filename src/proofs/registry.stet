// Why a commit that passes the checks only makes violators through writes that have excuses.
part of registry

proof fn permitted_drafts_add_nothing(
  before: Registry,
  draft: Draft,
  after: Packages,
  rule_name: Text,
  audit: Audit,
  name: Text,
) {
  require checks.permits_all(before, draft)
  require every other: Text {
    after.rows.get(other) == draft.outcome(before.packages, other)
  }

  require before.audits.has(rule_name) and identical(before.audits[rule_name], audit)
  require after.breaks(audit.rule, name), not before.packages.breaks(audit.rule, name)
  claim audit.progress is :unstarted and is_due_to_older_write(draft, rule_name, audit.rule, name)

  if audit.rule.kind is :distinct_names {
    checks.new_clashes_have_excuses(before, draft, rule_name, audit, name)
  } else {
    prove checks.permits(before, draft, name, draft.writes[name])
  }
}
