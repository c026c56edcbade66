// An open transaction, and which of its writes are older than a rule.
import ./checks
import ./audits { Audit }
import ./drafts { Draft, Write }
import ./history { Snapshot }
import ./outlines { Outline }
import ./packages { Packages }
import ./policy { Rule }
import ./registry { Registry }
import ./rows { Row }
import ./scopes { Scope }

part proofs/transactions

pub data Transaction {
  snapshot: Snapshot,
  draft: Draft,
  newer_rules: Set<Text> = Set(),  // The rules that were added since it began.

  // The draft as it was when each of those rules was added.
  drafts_before: ProofOnly<SpecMap<Text, Draft>> = proof_only(SpecMap<Text, Draft>()),

  // The code keeps only outlines of the ones for distinct-names, for `late_clash_at_commit`.
  outlines: Map<Text, Outline> = Map(),
}

pub spec fn Transaction.has_fair_excuses(self) -> Bool {
  every _, write in @draft.writes {
    every rule_name in write.excused { @newer_rules.has(rule_name) }
  }
}

pub spec fn Transaction.has_live_excuses(self, registry: Registry) -> Bool {
  every _, write in @draft.writes {
    every rule_name in write.excused { registry.audits.has(rule_name) }
  }
}

// Notes that a rule has just been added.
pub fn Transaction.predate(edit self, rule_name: Str, added: Rule) {
  claim @snapshot == old @snapshot and @draft.has_same_rows(old @draft)
  claim every _, write in @draft.writes { write.excused.has(rule_name) }
  claim @draft.gains_only_excuse(old @draft, rule_name)
  claim if (old self).has_fair_excuses() { @has_fair_excuses() }
  claim every other: Text {
    @newer_rules.has(other) == (other == rule_name or (old @newer_rules).has(other))
  }

  claim identical(@drafts_before, (old @drafts_before).with_entry(rule_name, old @draft))
  claim every other: Text {
    every rule: Rule {
      if other == rule_name or (old self).excuses_only_old_writes(other, rule) {
        @excuses_only_old_writes(other, rule)
      }
    }
  }

  claim added.kind is not :distinct_names or @has_outline_for(rule_name, added.scope)
  claim @keeps_other_outlines(old self, rule_name)

  claim @stays_no_worse(old self, rule_name) by {
    earlier_writes_are_no_worse(old self, self, rule_name)
  }

  if added.kind is :distinct_names { @outlines[rule_name] = Outline.of(@draft, added.scope) }
  @drafts_before = proof_only(@drafts_before.with_entry(rule_name, @draft))
  @newer_rules.add(rule_name)
  @draft.excuse_from(rule_name)
  @draft.watch(added)
}

// Frees what it kept for a rule that has just been dropped, except for the name.
pub fn Transaction.forget(edit self, rule_name: Str, unused_scope: Scope?) {
  proved require @has_fair_excuses()
  claim @has_fair_excuses()
  claim @snapshot == old @snapshot and @draft.has_same_rows(old @draft)
  claim identical(@newer_rules, old @newer_rules) and identical(@drafts_before, old @drafts_before)
  claim @keeps_other_outlines(old self, rule_name)
  claim @draft.lacks_only_excuse(old @draft, rule_name)

  // The entry keeps its place, which decides which of two rules a refusal names.
  if edit @outlines.get(rule_name) is some(outline) { outline = Outline.empty() }
  if @newer_rules.has(rule_name) { @draft.forget_excuses(rule_name) }
  if unused_scope is some(scope) { @draft.unwatch(scope) }
}

// A row that was written before a rule was added is as old as a committed one, so it may be edited
// in the same ways: it can keep its name, and can go on breaking a rule that it already breaks. But
// bringing it into scope is a new write, unless it's in a clash anyway.
pub fn lasting_excuses(registry: Registry, draft: Draft, name: Str, next: Row?) -> List<Text> {
  spec earlier = draft.writes.get(name)

  claim every rule_name in result {
    earlier is some(write)
      and write.excused.has(rule_name)
      and write.row is some(row)
      and not (registry.audits.get(rule_name)?.rule is some(rule)
        and rule.kind is :each_row(_)
        and rule.accepts(row))
  }

  claim carries_excuses(registry, earlier, result)

  some(Write { excused, .. }) = draft.writes.get(name) else return []
  var lasting = List<Text>()
  for rule_name in excused {
    if registry.audits.get(rule_name) is some(audit)
        and stays_old(registry.packages, audit, draft, name, next) {
      lasting.push(rule_name)
    }
  }

  lasting
}

fn stays_old(packages: Packages, audit: Audit, draft: Draft, name: Str, next: Row?) -> Bool {
  proved require audit.fits(packages)
  claim if draft.writes.get(name)?.row is some(row) {
    audit.rule.kind is :distinct_names or result == not audit.rule.accepts(row)
  } else {
    not result
  }

  some(Write { row: some(row), .. }) = draft.writes.get(name) else return false
  match audit.rule.kind {
    :each_row(_) => not audit.rule.accepts(row)
    :distinct_names if next is some(new_row) and audit.rule.scope.is_entry(row, new_row) =>
      draft.is_in_clash(packages, audit, name)
    :distinct_names => true
  }
}

// An edit keeps the earlier write's excuse from each rule that its row was breaking.
pub spec fn carries_excuses(registry: Registry, earlier: Write?, excused: [Text]) -> Bool {
  every rule_name, audit in registry.audits {
    if earlier is some(write) and write.row is some(row) {
      excused.has(rule_name) or audit.rule.accepts(row) or not write.excused.has(rule_name)
    }
  }
}

// Its excuses from this rule only cover what it had written when the rule was added.
pub spec fn Transaction.excuses_only_old_writes(self, rule_name: Text, rule: Rule) -> Bool {
  earlier = @drafts_before.get(rule_name) else return false
  every name: Text {
    (@draft.writes.has(name) or not earlier.writes.has(name))
      and if @draft.keeps(name) and @draft.is_excused(rule_name, name) {
        earlier.keeps(name)
          and (has_bad_row(earlier, rule, name) or not has_bad_row(@draft, rule, name))
      }
  }
}

spec fn has_bad_row(draft: Draft, rule: Rule, name: Str) -> Bool {
  draft.writes.get(name) is some(write) and write.row is some(row) and not rule.accepts(row)
}

// However often it has edited this row, that meets the rule, or is no worse than the committed
// version, or than the one that it had written when the rule was added.
pub spec fn Transaction.leaves_no_worse(
  self,
  name: Text,
  committed: Row?,
  rule_name: Text,
  rule: Rule,
) -> Bool {
  opaque
  row = @draft.writes.get(name)?.row else return true
  rule.accepts(row)
    or (committed is some(latest) and rule.is_no_worse(row, latest))
    or (@draft.is_excused(rule_name, name)
      and @drafts_before.get(rule_name) is some(earlier)
      and earlier.writes.get(name)?.row is some(written)
      and rule.is_no_worse(row, written))
}

pub spec fn Transaction.worsens_no_rule(self, registry: Registry, name: Text) -> Bool {
  every rule_name, audit in registry.audits {
    @leaves_no_worse(name, registry.packages.rows.get(name), rule_name, audit.rule)
  }
}

// It has an outline for this distinct-names rule just if it's older than the rule.
pub spec fn Transaction.has_outline_for(self, rule_name: Text, scope: Scope) -> Bool {
  outline = @outlines.get(rule_name) else return not @newer_rules.has(rule_name)
  @drafts_before.get(rule_name) is some(earlier) and outline.describes(earlier, scope, @draft)
}

pub spec fn Transaction.keeps_other_outlines(self, was: Transaction, changed: Str) -> Bool {
  every rule_name: Text {
    every scope: Scope {
      if rule_name != changed and was.has_outline_for(rule_name, scope) {
        @has_outline_for(rule_name, scope)
      }
    }
  }
}

pub spec fn Transaction.has_all_outlines(self, registry: Registry) -> Bool {
  every rule_name, audit in registry.audits {
    audit.rule.kind is not :distinct_names or @has_outline_for(rule_name, audit.rule.scope)
  }
}

// The writes that it had made when the rule was added would be enough to make this row a violator.
pub spec fn Transaction.broke_it_earlier(
  self,
  packages: Packages,
  rule_name: Text,
  rule: Rule,
  name: Text,
) -> Bool {
  @newer_rules.has(rule_name)
    and @drafts_before.get(rule_name) is some(earlier)
    and earlier.would_break(packages, rule, name)
}
