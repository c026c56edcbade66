// An open transaction, and which of its writes are older than a rule.
import ./drafts { Draft }
import ./history { History, Snapshot }
import ./names { are_twins }
import ./packages { Packages }
import ./policy { Rule }
import ./registry { Registry }

part proofs/transactions

pub data Transaction {
  snapshot: Snapshot,
  draft: Draft,
  newer_rules: Set<Text> = Set(),  // The rules that were added since it began.

  // The draft as it was when each of those rules was added.
  drafts_before: ProofOnly<SpecMap<Text, Draft>> = proof_only(SpecMap<Text, Draft>()),
}

pub spec fn Transaction.has_fair_excuses(self) -> Bool {
  every _, write in @draft.writes {
    every rule_name in write.excused { @newer_rules.has(rule_name) }
  }
}

// Notes that a rule has just been added.
pub fn Transaction.predate(edit self, rule_name: Str) {
  claim @snapshot == old @snapshot and @draft.has_same_rows(old @draft)
  claim if (old self).has_fair_excuses() { @has_fair_excuses() }
  claim every other: Text {
    @newer_rules.has(other) == (other == rule_name or (old @newer_rules).has(other))
  }

  claim identical(@drafts_before, (old @drafts_before).with_entry(rule_name, old @draft))
  claim every other: Text {
    every rule: Rule {
      if other == rule_name or (old self).excuses_only_old_writes(other, rule) {
        @excuses_only_old_writes(other, rule)
      }
    }
  }

  claim every other: Text {
    every name: Text {
      every twin: Text {
        if @has_revived(other, name, twin) {
          other != rule_name and (old self).has_revived(other, name, twin)
        }
      }
    }
  }

  @drafts_before = proof_only(@drafts_before.with_entry(rule_name, @draft))
  @newer_rules.add(rule_name)
  @draft.excuse_from(rule_name)
}

// Its excuses from this rule only cover what it had written when the rule was added.
pub spec fn Transaction.excuses_only_old_writes(self, rule_name: Text, rule: Rule) -> Bool {
  earlier = @drafts_before.get(rule_name) else return false
  every name: Text {
    (@draft.writes.has(name) or not earlier.writes.has(name))
      and if @draft.keeps(name) and @draft.is_excused(rule_name, name) {
        earlier.keeps(name)
          and (has_bad_row(earlier, rule, name) or not has_bad_row(@draft, rule, name))
      }
  }
}

spec fn has_bad_row(draft: Draft, rule: Rule, name: Str) -> Bool {
  rule is :each_row(row_rule)
    and draft.writes.get(name) is some(write)
    and write.row is some(row)
    and not row_rule.accepts(row)
}

// Since the rule was added, it has put back `name`, which it had deleted, beside an excused twin.
pub spec fn Transaction.has_revived(self, rule_name: Text, name: Text, twin: Text) -> Bool {
  @drafts_before.get(rule_name) is some(earlier)
    and earlier.deletes(name)
    and @draft.keeps(name)
    and are_twins(name, twin)
    and @draft.keeps(twin)
    and @draft.is_excused(rule_name, twin)
}

// It has only done that beside a twin that's in the table. If someone else has deleted that twin
// since, the transaction can't commit anyway.
pub spec fn Transaction.revives_no_replaced_name(
  self,
  rule_name: Text,
  packages: Packages,
  history: History,
) -> Bool {
  every name: Text {
    every twin: Text {
      if @has_revived(rule_name, name, twin) {
        packages.rows.has(twin) or history.seen(@snapshot, twin) is not none
      }
    }
  }
}

// The writes that it had made when the rule was added would be enough to make this row a violator.
pub spec fn Transaction.broke_it_earlier(
  self,
  packages: Packages,
  rule_name: Text,
  rule: Rule,
  name: Text,
) -> Bool {
  @newer_rules.has(rule_name)
    and @drafts_before.get(rule_name) is some(earlier)
    and earlier.would_break(packages, rule, name)
}
