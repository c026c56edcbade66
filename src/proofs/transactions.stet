// Why a commit's new violators all come from writes that are older than the rule.
part of transactions

pub proof fn new_violators_come_from_old_writes(
  transaction: Transaction,
  registry: Registry,
  rule_name: Text,
  rule: Rule,
  name: Text,
) {
  spec draft = transaction.draft
  spec packages = registry.packages

  require registry.audits.get(rule_name)?.rule == rule, transaction.has_fair_excuses()
  require if transaction.newer_rules.has(rule_name) {
    transaction.excuses_only_old_writes(rule_name, rule)
      and (rule is not :distinct_names or transaction.remembers_draft_before(rule_name))
  }

  require registry.permits_all(draft), transaction.has_no_late_twin(registry)
  require draft.would_break(packages, rule, name), not packages.breaks(rule, name)

  claim transaction.broke_it_earlier(packages, rule_name, rule, name)

  prove every written, write in draft.writes {
    if write.row is some(row) {
      draft.is_excused(rule_name, written) or draft.adds_nothing(packages, rule, written, row)
    }
  }

  if rule is :distinct_names {
    // One of the two twins is new, so it's excused, and the transaction is older than the rule.
    prove every twin: Text {
      if draft.outcome(packages, twin) is not none and are_twins(name, twin) {
        transaction.broke_it_earlier(packages, rule_name, rule, name)
      }
    } by {
      prove are_twins(twin, name)
      prove not (packages.rows.has(name) and packages.rows.has(twin))
      prove packages.rows.has(name) or draft.is_excused(rule_name, name)
      prove packages.rows.has(twin) or draft.is_excused(rule_name, twin)
      prove transaction.newer_rules.has(rule_name)
    }
  }
}
