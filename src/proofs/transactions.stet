// Why a commit's worse violators all come from writes that are older than the rule.
part of transactions

// Each row is no worse for the rule that was just added, nor for any that it was no worse for.
pub spec fn Transaction.stays_no_worse(self, was: Transaction, added: Text) -> Bool {
  opaque
  every name: Text {
    every committed: Row? {
      every rule_name: Text {
        every rule: Rule {
          if rule_name == added or was.leaves_no_worse(name, committed, rule_name, rule) {
            @leaves_no_worse(name, committed, rule_name, rule)
          }
        }
      }
    }
  }
}

proof fn earlier_writes_are_no_worse(was: Transaction, now: Transaction, added: Text) {
  require now.draft.has_same_rows(was.draft), now.draft.keeps_excuses(was.draft)
  require every _, write in now.draft.writes { write.excused.has(added) }
  require identical(now.drafts_before, was.drafts_before.with_entry(added, was.draft))
  claim now.stays_no_worse(was, added)
}

pub proof fn new_rules_find_nothing_worse(
  was: Transaction,
  now: Transaction,
  before: Registry,
  after: Registry,
  added: Text,
) {
  require identical(after.packages, before.packages), after.keeps_other_rules(before, added)
  require now.stays_no_worse(was, added)
  claim every name: Text {
    if was.worsens_no_rule(before, name) { now.worsens_no_rule(after, name) }
  }
}

pub proof fn dropped_rules_leave_the_rest(
  was: Transaction,
  now: Transaction,
  before: Registry,
  after: Registry,
  dropped: Text,
) {
  require identical(after.packages, before.packages), after.keeps_other_rules(before, dropped)
  require not after.audits.has(dropped), identical(now.drafts_before, was.drafts_before)
  require now.draft.has_same_rows(was.draft), now.draft.lacks_only_excuse(was.draft, dropped)
  claim if was.has_live_excuses(before) { now.has_live_excuses(after) }
  claim every name: Text {
    if was.worsens_no_rule(before, name) { now.worsens_no_rule(after, name) }
  }

  prove every rule_name: Text {
    every name: Text {
      rule_name == dropped
        or now.draft.is_excused(rule_name, name) == was.draft.is_excused(rule_name, name)
    }
  }
}

// An edit that's no worse than the one before it is no worse than what that one was judged by.
pub proof fn fair_edits_add_up(
  was: Transaction,
  now: Transaction,
  registry: Registry,
  edited: Text,
  name: Text,
) {
  require was.worsens_no_rule(registry, name), identical(now.drafts_before, was.drafts_before)
  require name == edited or now.draft.writes.get(name) == was.draft.writes.get(name)
  require if now.draft.writes.get(edited) is some(write) and write.row is some(row) {
    carries_excuses(registry, was.draft.writes.get(edited), write.excused)
      and every rule_name: Text {
        not checks.worsens(registry, was.draft, edited, row, rule_name)
      }
  }

  claim now.worsens_no_rule(registry, name)

  spec committed = registry.packages.rows.get(name)
  prove every rule_name, audit in registry.audits {
    now.leaves_no_worse(name, committed, rule_name, audit.rule)
  } by {
    policy.no_worse_carries_over(audit.rule)
  }
}

// An edit that's no worse is never a new violation that has no excuse.
pub proof fn unexcused_violators_are_worse(
  transaction: Transaction,
  registry: Registry,
  name: Text,
  row: Row,
  excused: List<Text>,
  rule_name: Text,
) {
  require transaction.worsens_no_rule(registry, name)
  require carries_excuses(registry, transaction.draft.writes.get(name), excused)
  require not excused.has(rule_name)
  claim if registry.audits.get(rule_name)?.rule is some(rule) and rule.kind is :each_row(_) {
    checks.is_compliant_or_old(transaction.draft, registry.packages, rule, name, row)
      or checks.worsens(registry, transaction.draft, name, row, rule_name)
  }

  if registry.audits.get(rule_name)?.rule is some(rule) { policy.no_worse_carries_over(rule) }
}
