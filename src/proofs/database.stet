// Carries what's proved of one transaction's excuses over to a commit.
part of database

proof fn commit_adds_only_old_violators(before: Database, session: Str, after: Packages) {
  require before.transactions.has(session)

  spec transaction = before.transactions[session]
  spec registry = before.registry

  require registry.permits_all(transaction.draft), transaction.has_no_late_twin(registry)
  require every name: Text {
    after.rows.get(name) == transaction.draft.outcome(registry.packages, name)
  }

  claim before.accounts_for_new_violators(session, after)

  prove every rule_name, audit in registry.audits {
    every name: Text {
      if after.breaks(audit.rule, name) and not registry.packages.breaks(audit.rule, name) {
        transaction.broke_it_earlier(registry.packages, rule_name, audit.rule, name)
      }
    }
  } by {
    transactions.new_violators_come_from_old_writes(
      transaction, registry, rule_name, audit.rule, name,
    )
  }
}
