// An open transaction, and which of its writes are older than a rule.
import ./drafts { Draft }
import ./history { Snapshot }
import ./names { are_twins }
import ./packages { Packages, twins_break_together }
import ./policy { Rule }
import ./registry { Blocked, Registry, new_clashes_have_excuses }
import ./rows { Row }

part proofs/transactions

pub data Transaction {
  snapshot: Snapshot,
  draft: Draft,
  newer_rules: Set<Text> = Set(),  // The rules that were added since it began.

  // The draft as it was when each of those rules was added.
  drafts_before: ProofOnly<SpecMap<Text, Draft>> = proof_only(SpecMap<Text, Draft>()),

  // Of those drafts, the code only keeps the ones for distinct-names, which `late_twin` needs.
  drafts_before_names: Map<Text, Draft> = Map(),
}

pub spec fn Transaction.has_fair_excuses(self) -> Bool {
  every _, write in @draft.writes {
    every rule_name in write.excused { @newer_rules.has(rule_name) }
  }
}

// Notes that a rule has just been added.
pub fn Transaction.predate(edit self, rule_name: Str, added: Rule) {
  claim @snapshot == old @snapshot and @draft.has_same_rows(old @draft)
  claim every _, write in @draft.writes { write.excused.has(rule_name) }
  claim if (old self).has_fair_excuses() { @has_fair_excuses() }
  claim every other: Text {
    @newer_rules.has(other) == (other == rule_name or (old @newer_rules).has(other))
  }

  claim identical(@drafts_before, (old @drafts_before).with_entry(rule_name, old @draft))
  claim every other: Text {
    every rule: Rule {
      if other == rule_name or (old self).excuses_only_old_writes(other, rule) {
        @excuses_only_old_writes(other, rule)
      }
    }
  }

  claim every other: Text {
    if other == rule_name {
      added.kind is not :distinct_names or @remembers_draft_before(other)
    } else {
      @remembers_draft_before(other) == (old self).remembers_draft_before(other)
    }
  }

  claim @stays_no_worse(old self, rule_name) by {
    earlier_writes_are_no_worse(old self, self, rule_name)
  }

  if added.kind is :distinct_names { @drafts_before_names[rule_name] = @draft }
  @drafts_before = proof_only(@drafts_before.with_entry(rule_name, @draft))
  @newer_rules.add(rule_name)
  @draft.excuse_from(rule_name)
  @draft.watch(added)
}

// Its excuses from this rule only cover what it had written when the rule was added.
pub spec fn Transaction.excuses_only_old_writes(self, rule_name: Text, rule: Rule) -> Bool {
  earlier = @drafts_before.get(rule_name) else return false
  every name: Text {
    (@draft.writes.has(name) or not earlier.writes.has(name))
      and if @draft.keeps(name) and @draft.is_excused(rule_name, name) {
        earlier.keeps(name)
          and (has_bad_row(earlier, rule, name) or not has_bad_row(@draft, rule, name))
      }
  }
}

spec fn has_bad_row(draft: Draft, rule: Rule, name: Str) -> Bool {
  draft.writes.get(name) is some(write) and write.row is some(row) and not rule.accepts(row)
}

// However often it has edited this row, that meets the rule, or is no worse than the committed
// version, or than the one that it had written when the rule was added.
pub spec fn Transaction.leaves_no_worse(
  self,
  name: Text,
  committed: Row?,
  rule_name: Text,
  rule: Rule,
) -> Bool {
  opaque
  row = @draft.writes.get(name)?.row else return true
  rule.accepts(row)
    or (committed is some(latest) and rule.is_no_worse(row, latest))
    or (@draft.is_excused(rule_name, name)
      and @drafts_before.get(rule_name) is some(earlier)
      and earlier.writes.get(name)?.row is some(written)
      and rule.is_no_worse(row, written))
}

pub spec fn Transaction.worsens_no_rule(self, registry: Registry, name: Text) -> Bool {
  every rule_name, audit in registry.audits {
    @leaves_no_worse(name, registry.packages.rows.get(name), rule_name, audit.rule)
  }
}

pub spec fn Transaction.remembers_draft_before(self, rule_name: Text) -> Bool {
  identical(@drafts_before_names.get(rule_name), @drafts_before.get(rule_name))
}

// Returns a name that would become a violator of distinct-names only through writes that are newer
// than the rule. A name that was put back may have added no violator at the time, thanks to a third
// twin that another transaction has since deleted.
pub fn Transaction.late_twin(self, registry: Registry) -> Blocked? {
  claim if result is some(blocked) {
    registry.is_new_violation(@draft, blocked)
      and registry.is_within_scope(@draft, @draft.writes.get(blocked.name)?.row, blocked)
      and registry.audits.get(blocked.rule_name)?.rule is some(rule)
      and rule.kind is :distinct_names
      and @drafts_before_names.get(blocked.rule_name) is some(earlier)
      and not earlier.would_break(registry.packages, rule, blocked.name)
  } else {
    @has_no_late_twin(registry)
  }

  packages = registry.packages
  for rule_name, earlier in @drafts_before_names {
    audit = registry.audits.get(rule_name) else continue
    rule = audit.rule
    if rule.kind is not :distinct_names { continue }
    for name, write in @draft.writes {
      row = write.row else continue
      if is_bystander(packages, earlier, rule, name, row) { continue }
      if not audit.is_violator(packages, name)
          and @draft.clash_of(packages, audit, name, row) is some(twin)
          and not earlier.is_in_clash(packages, audit, name) {
        return Blocked { name, rule_name, breach: :twin(twin) }
      }
    }
  }

  none
}

// If a package was there all along and isn't covered, a twin's write is to blame for any clash.
pub fn is_bystander(packages: Packages, earlier: Draft, rule: Rule, name: Str, row: Row) -> Bool {
  not rule.scope.covers(row) and packages.rows.has(name) and not earlier.deletes(name)
}

pub spec fn Transaction.has_no_late_twin(self, registry: Registry) -> Bool {
  every rule_name, earlier in @drafts_before_names {
    every name, write in @draft.writes {
      if registry.audits.get(rule_name)?.rule is some(rule)
          and rule.kind is :distinct_names
          and write.row is some(row)
          and not is_bystander(registry.packages, earlier, rule, name, row)
          and @draft.would_break(registry.packages, rule, name) {
        registry.packages.breaks(rule, name) or earlier.would_break(registry.packages, rule, name)
      }
    }
  }
}

// The writes that it had made when the rule was added would be enough to make this row a violator.
pub spec fn Transaction.broke_it_earlier(
  self,
  packages: Packages,
  rule_name: Text,
  rule: Rule,
  name: Text,
) -> Bool {
  @newer_rules.has(rule_name)
    and @drafts_before.get(rule_name) is some(earlier)
    and earlier.would_break(packages, rule, name)
}
