// Carries what's proved of one transaction's excuses over to its writes and its commit.
part of database

proof fn commit_adds_only_old_violators(before: Database, session: Str, after: Packages) {
  require before.transactions.has(session)

  spec transaction = before.transactions[session]
  spec registry = before.registry

  require checks.permits_all(registry, transaction.draft),
    checks.has_no_late_clash(transaction, registry)
  require every name: Text {
    after.rows.get(name) == transaction.draft.outcome(registry.packages, name)
  }

  claim before.accounts_for_new_violators(session, after)

  prove every rule_name, audit in registry.audits {
    every name: Text {
      if after.breaks(audit.rule, name) and not registry.packages.breaks(audit.rule, name) {
        transaction.broke_it_earlier(registry.packages, rule_name, audit.rule, name)
      }
    }
  } by {
    checks.new_violators_come_from_old_writes(transaction, registry, rule_name, audit.rule, name)
  }
}

proof fn row_rules_only_block_worse_edits(
  before: Database,
  session: Str,
  name: Text,
  write: Write,
  rule_name: Text,
) {
  require before.transactions.has(session), not before.has_missed(session, name)

  spec transaction = before.transactions[session]
  spec registry = before.registry

  require transactions.carries_excuses(registry, transaction.draft.writes.get(name), write.excused)
  require every excuse in write.excused { transaction.draft.is_excused(excuse, name) }

  spec is_forbidden = checks.forbids(registry, transaction.draft, name, write, rule_name)
  claim if is_forbidden {
    registry.audits.get(rule_name)?.rule.kind == :distinct_names
      or (write.row is some(row)
        and checks.worsens(registry, transaction.draft, name, row, rule_name))
  }

  if is_forbidden and write.row is some(row) {
    transactions.unexcused_violators_are_worse(
      transaction, registry, name, row, write.excused, rule_name,
    )
  }
}

proof fn row_rules_block_no_commit(before: Database, session: Str, name: Text, rule_name: Text) {
  require before.transactions.has(session)

  spec transaction = before.transactions[session]
  spec registry = before.registry

  claim if not before.has_missed(session, name)
      and transaction.draft.writes.get(name) is some(write)
      and checks.forbids(registry, transaction.draft, name, write, rule_name) {
    registry.audits.get(rule_name)?.rule.kind == :distinct_names
  } by {
    prove not transaction.draft.is_excused(rule_name, name)
    if registry.audits.get(rule_name)?.rule is some(rule) {
      prove transaction.leaves_no_worse(name, registry.packages.rows.get(name), rule_name, rule)
      policy.no_worse_carries_over(rule)
    }
  }
}
