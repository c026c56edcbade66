// An open transaction, and which of its writes are older than a rule.
import ./audits { Audit }
import ./checks { Blocked }
import ./drafts { Draft, Write }
import ./history { Snapshot }
import ./names { are_twins }
import ./outlines { Outline }
import ./packages { Packages, twins_break_together }
import ./policy { Rule }
import ./registry { Registry }
import ./rows { Row }
import ./scopes { Scope }

part proofs/transactions

pub data Transaction {
  snapshot: Snapshot,
  draft: Draft,
  newer_rules: Set<Text> = Set(),  // The rules that were added since it began.

  // The draft as it was when each of those rules was added.
  drafts_before: ProofOnly<SpecMap<Text, Draft>> = proof_only(SpecMap<Text, Draft>()),

  // The code only keeps outlines of the ones for distinct-names, which `late_twin` needs.
  outlines: Map<Text, Outline> = Map(),
}

pub spec fn Transaction.has_fair_excuses(self) -> Bool {
  every _, write in @draft.writes {
    every rule_name in write.excused { @newer_rules.has(rule_name) }
  }
}

pub spec fn Transaction.has_live_excuses(self, registry: Registry) -> Bool {
  every _, write in @draft.writes {
    every rule_name in write.excused { registry.audits.has(rule_name) }
  }
}

// Notes that a rule has just been added.
pub fn Transaction.predate(edit self, rule_name: Str, added: Rule) {
  claim @snapshot == old @snapshot and @draft.has_same_rows(old @draft)
  claim every _, write in @draft.writes { write.excused.has(rule_name) }
  claim @draft.gains_only_excuse(old @draft, rule_name)
  claim if (old self).has_fair_excuses() { @has_fair_excuses() }
  claim every other: Text {
    @newer_rules.has(other) == (other == rule_name or (old @newer_rules).has(other))
  }

  claim identical(@drafts_before, (old @drafts_before).with_entry(rule_name, old @draft))
  claim every other: Text {
    every rule: Rule {
      if other == rule_name or (old self).excuses_only_old_writes(other, rule) {
        @excuses_only_old_writes(other, rule)
      }
    }
  }

  claim added.kind is not :distinct_names or @remembers_draft_before(rule_name, added.scope)
  claim @remembers_other_drafts(old self, rule_name)

  claim @stays_no_worse(old self, rule_name) by {
    earlier_writes_are_no_worse(old self, self, rule_name)
  }

  if added.kind is :distinct_names { @outlines[rule_name] = Outline.of(@draft, added.scope) }
  @drafts_before = proof_only(@drafts_before.with_entry(rule_name, @draft))
  @newer_rules.add(rule_name)
  @draft.excuse_from(rule_name)
  @draft.watch(added)
}

// Frees what it kept for a rule that has just been dropped, except for the name.
pub fn Transaction.forget(edit self, rule_name: Str, unused_scope: Scope?) {
  proved require @has_fair_excuses()
  claim @has_fair_excuses()
  claim @snapshot == old @snapshot and @draft.has_same_rows(old @draft)
  claim identical(@newer_rules, old @newer_rules) and identical(@drafts_before, old @drafts_before)
  claim @remembers_other_drafts(old self, rule_name)
  claim @draft.lacks_only_excuse(old @draft, rule_name)

  // The entry keeps its place, which decides which of two rules a refusal names.
  if edit @outlines.get(rule_name) is some(outline) { outline = Outline.empty() }
  if @newer_rules.has(rule_name) { @draft.forget_excuses(rule_name) }
  if unused_scope is some(scope) { @draft.unwatch(scope) }
}

// Its excuses from this rule only cover what it had written when the rule was added.
pub spec fn Transaction.excuses_only_old_writes(self, rule_name: Text, rule: Rule) -> Bool {
  earlier = @drafts_before.get(rule_name) else return false
  every name: Text {
    (@draft.writes.has(name) or not earlier.writes.has(name))
      and if @draft.keeps(name) and @draft.is_excused(rule_name, name) {
        earlier.keeps(name)
          and (has_bad_row(earlier, rule, name) or not has_bad_row(@draft, rule, name))
      }
  }
}

spec fn has_bad_row(draft: Draft, rule: Rule, name: Str) -> Bool {
  draft.writes.get(name) is some(write) and write.row is some(row) and not rule.accepts(row)
}

// However often it has edited this row, that meets the rule, or is no worse than the committed
// version, or than the one that it had written when the rule was added.
pub spec fn Transaction.leaves_no_worse(
  self,
  name: Text,
  committed: Row?,
  rule_name: Text,
  rule: Rule,
) -> Bool {
  opaque
  row = @draft.writes.get(name)?.row else return true
  rule.accepts(row)
    or (committed is some(latest) and rule.is_no_worse(row, latest))
    or (@draft.is_excused(rule_name, name)
      and @drafts_before.get(rule_name) is some(earlier)
      and earlier.writes.get(name)?.row is some(written)
      and rule.is_no_worse(row, written))
}

pub spec fn Transaction.worsens_no_rule(self, registry: Registry, name: Text) -> Bool {
  every rule_name, audit in registry.audits {
    @leaves_no_worse(name, registry.packages.rows.get(name), rule_name, audit.rule)
  }
}

// It has an outline for this distinct-names rule just if it's older than the rule.
pub spec fn Transaction.remembers_draft_before(self, rule_name: Text, scope: Scope) -> Bool {
  outline = @outlines.get(rule_name) else return not @newer_rules.has(rule_name)
  @drafts_before.get(rule_name) is some(earlier) and outline.describes(earlier, scope, @draft)
}

pub spec fn Transaction.remembers_other_drafts(self, was: Transaction, changed: Str) -> Bool {
  every rule_name: Text {
    every scope: Scope {
      if rule_name != changed and was.remembers_draft_before(rule_name, scope) {
        @remembers_draft_before(rule_name, scope)
      }
    }
  }
}

pub spec fn Transaction.remembers_all_drafts(self, registry: Registry) -> Bool {
  every rule_name, audit in registry.audits {
    audit.rule.kind is not :distinct_names or @remembers_draft_before(rule_name, audit.rule.scope)
  }
}

// Returns a name that would become a violator of distinct-names only through writes that are newer
// than the rule. A name that was put back may have added no violator at the time, thanks to a third
// twin that another transaction has since deleted.
pub fn Transaction.late_twin(self, registry: Registry) -> Blocked? {
  proved require @remembers_all_drafts(registry)
  claim if result is some(blocked) {
    checks.is_new_violation(registry, @draft, blocked)
      and checks.is_within_scope(registry, @draft, @draft.writes.get(blocked.name)?.row, blocked)
      and registry.audits.get(blocked.rule_name)?.rule is some(rule)
      and rule.kind is :distinct_names
      and @drafts_before.get(blocked.rule_name) is some(earlier)
      and not earlier.would_break(registry.packages, rule, blocked.name)
  } else {
    @has_no_late_twin(registry)
  }

  for rule_name, outline in @outlines {
    audit = registry.audits.get(rule_name) else continue
    if audit.rule.kind is :distinct_names
        and first_late_twin(@draft, outline, registry.packages, audit) is some((name, twin)) {
      return Blocked { name, rule_name, breach: :twin(twin) }
    }
  }

  none
}

// Returns such a name for one rule, and a twin that it would clash with.
fn first_late_twin(
  draft: Draft,
  outline: Outline,
  packages: Packages,
  audit: Audit,
) -> (Text, Text)? {
  proved require audit.fits(packages), audit.rule.kind is :distinct_names
  claim if result is some((name, twin)) {
    draft.writes.get(name)?.row is some(row)
      and draft.clashes(packages, audit.rule, name, row, twin)
  }

  claim every earlier: Draft {
    if outline.describes(earlier, audit.rule.scope, draft) {
      if result is some((name, _)) {
        is_late_twin(draft, earlier, packages, audit.rule, name)
      } else {
        every name, _ in draft.writes {
          not is_late_twin(draft, earlier, packages, audit.rule, name)
        }
      }
    }
  }

  // Most commits make no new violator, and so don't need the earlier names.
  if not draft.writes.any((name, _) => new_twin(draft, packages, audit, name) is not none) {
    return none
  }

  earlier_names = outline.names(draft)
  for name, write in draft.writes {
    invariant every earlier: Draft {
      every other: Text {
        if outline.describes(earlier, audit.rule.scope, draft) and not _rest.has(other) {
          not is_late_twin(draft, earlier, packages, audit.rule, other)
        }
      }
    }

    twin = new_twin(draft, packages, audit, name) else continue

    // If a package was there all along and isn't covered, a twin's write is to blame for any clash.
    was_there = not audit.rule.scope.covers(write.row)
      and packages.rows.has(name)
      and not earlier_names.deletes(name)
    if not was_there and not earlier_names.is_in_clash(packages, audit, name) {
      return (name, twin)
    }
  }

  none
}

// If the draft writes this name and makes it a new violator, returns a twin that it would clash
// with.
fn new_twin(draft: Draft, packages: Packages, audit: Audit, name: Str) -> Text? {
  proved require audit.fits(packages), audit.rule.kind is :distinct_names
  claim (result is not none)
    == (draft.keeps(name)
      and draft.would_break(packages, audit.rule, name)
      and not packages.breaks(audit.rule, name))
  claim if result is some(twin) {
    draft.writes.get(name)?.row is some(row)
      and draft.clashes(packages, audit.rule, name, row, twin)
  }

  some(Write { row: some(row), .. }) = draft.writes.get(name) else return none
  if audit.is_violator(packages, name) { return none }
  draft.clash_of(packages, audit, name, row)
}

spec fn is_bystander(packages: Packages, earlier: Draft, rule: Rule, name: Str, row: Row) -> Bool {
  not rule.scope.covers(row) and packages.rows.has(name) and not earlier.deletes(name)
}

spec fn is_late_twin(
  draft: Draft,
  earlier: Draft,
  packages: Packages,
  rule: Rule,
  name: Str,
) -> Bool {
  draft.writes.get(name)?.row is some(row)
    and not is_bystander(packages, earlier, rule, name, row)
    and draft.would_break(packages, rule, name)
    and not earlier.is_known_violator(packages, rule, name)
}

pub spec fn Transaction.has_no_late_twin(self, registry: Registry) -> Bool {
  every rule_name, _ in @outlines {
    if registry.audits.get(rule_name)?.rule is some(rule)
        and rule.kind is :distinct_names
        and @drafts_before.get(rule_name) is some(earlier) {
      every name, _ in @draft.writes {
        not is_late_twin(@draft, earlier, registry.packages, rule, name)
      }
    }
  }
}

// The writes that it had made when the rule was added would be enough to make this row a violator.
pub spec fn Transaction.broke_it_earlier(
  self,
  packages: Packages,
  rule_name: Text,
  rule: Rule,
  name: Text,
) -> Bool {
  @newer_rules.has(rule_name)
    and @drafts_before.get(rule_name) is some(earlier)
    and earlier.would_break(packages, rule, name)
}
