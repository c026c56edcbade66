// All of the state that's durable: the committed rows, and each rule with its scan and its list.
import ./audits { Audit, Progress }
import ./checkpoints { StartCost }
import ./checks { Blocked }
import ./drafts { Draft }
import ./names { are_twins }
import ./packages { Packages }
import ./policy { Rule }
import ./rows { Row }
import ./scopes { Scope }

part proofs/registry

pub type Registry {
  pub readonly packages: Packages,
  pub readonly audits: Map<Text, Audit>,
  pub readonly start_cost: StartCost,
}
  // Each list has exactly the violators that its scan has passed.
  claim every _, audit in @audits { audit.is_exact(@packages) }

  // Only a commit changes the rows.
  claim every pub method except [commit] { identical(@packages, old @packages) }

  // A valid rule stays valid until it's dropped.
  claim every pub method except [drop_rule] {
    every rule_name, audit in old @audits {
      if audit.is_valid() {
        @audits.get(rule_name) is some(now) and now.rule == audit.rule and now.is_valid()
      }
    }
  }

// No committed row breaks a rule that's called valid.
pub proof fn valid_rules_hold(registry: Registry, rule_name: Text, name: Text) {
  claim if registry.audits.get(rule_name) is some(audit) and audit.is_valid() {
    not registry.packages.breaks(audit.rule, name)
  }
}

// Once its scan is complete, a rule that no row breaks is called valid.
pub proof fn rules_that_hold_are_valid(registry: Registry, rule_name: Text) {
  claim if registry.audits.get(rule_name) is some(audit) and audit.progress is :complete {
    audit.is_valid() or any name in audit.violators { registry.packages.breaks(audit.rule, name) }
  }
}

// A package is only listed if it's covered or, for distinct-names, has a covered twin.
pub proof fn lists_stay_in_scope(registry: Registry, rule_name: Text, name: Text) {
  spec rows = registry.packages.rows

  claim if registry.audits.get(rule_name) is some(audit) and audit.violators.has(name) {
    audit.rule.scope.covers(rows.get(name))
      or (audit.rule.kind is :distinct_names and any twin: Text {
        are_twins(name, twin) and audit.rule.scope.covers(rows.get(twin))
      })
  }
}

// Both have the same rows and the same rules, and each scan is in the same place.
pub spec fn Registry.matches(self, other: Registry) -> Bool {
  has_same_scans(@audits, other.audits)
    and every name: Text { @packages.rows.get(name) == other.packages.rows.get(name) }
}

// Registries that match have the same lists too.
pub proof fn matching_lists(a: Registry, b: Registry, rule_name: Text, name: Text) {
  require a.matches(b), a.audits.has(rule_name)
  claim b.audits.get(rule_name) is some(audit)
    and audit.violators.has(name) == a.audits[rule_name].violators.has(name)

  // Each list follows from the violators and the scan's place.
  matching_violators(a, b, a.audits[rule_name].rule)
}

pub proof fn matching_violators(a: Registry, b: Registry, rule: Rule) {
  require a.matches(b)
  claim every name: Text {
    a.packages.breaks(rule, name) == b.packages.breaks(rule, name)
  }
}

pub fn Registry.new() -> Registry {
  Registry { packages: Packages.new(), audits: Map(), start_cost: StartCost.new() }
}

pub fn Registry.add_rule(edit self, rule_name: Str, rule: Rule) {
  require not @audits.has(rule_name)
  claim @audits.get(rule_name) is some(audit)
    and audit.rule == rule
    and audit.progress is :unstarted
  claim @keeps_other_rules(old self, rule_name)

  @audits[rule_name] = Audit(rule, @packages)
}

pub fn Registry.drop_rule(edit self, rule_name: Str) {
  claim not @audits.has(rule_name)
  claim @keeps_other_rules(old self, rule_name)

  audit = @audits.swap_remove(rule_name) else return
  @start_cost.note_drop(audit, @packages)
}

pub spec fn Registry.keeps_other_rules(self, was: Registry, rule_name: Str) -> Bool {
  every other: Text {
    other == rule_name or identical(@audits.get(other), was.audits.get(other))
  }
}

// Moves a rule's scan on to `goal`, and returns the violators that it finds on the way.
pub fn Registry.scan(edit self, rule_name: Str, goal: Progress) -> List<Text> {
  require @audits.has(rule_name)
  claim @audits.has(rule_name) and @audits[rule_name].progress == goal
  claim @audits.get(rule_name)?.rule == (old @audits).get(rule_name)?.rule
  claim (old @audits).get(rule_name) is some(audit)
    and audit.progress.is_before(goal)
    and audit.finds(@packages, goal, result)
  claim @keeps_other_rules(old self, rule_name)

  @start_cost.note_batch()
  @audits[rule_name].advance(@packages, goal)
}

// Readies a draft to be judged quickly by the rules that there are now.
pub fn Registry.watched(self, take draft: Draft) -> Draft {
  claim identical(result.writes, (old draft).writes)

  for _, audit in @audits { draft.watch(audit.rule) }
  draft
}

pub fn Registry.is_watching(self, scope: Scope) -> Bool {
  @audits.any((_, audit) => audit.rule.spares_twins() and audit.rule.scope == scope)
}

// Makes all of a draft's writes, or fails with `Blocked` and makes none. They're judged against the
// table as it is now, since other commits may have come between the writes and this.
pub fn Registry.commit(edit self, draft: Draft) {
  claim if fails { identical(self, old self) }
  claim if fails Blocked(blocked) { checks.is_new_violation(old self, draft, blocked) }
  claim if fails Blocked(blocked) {
    draft.writes.get(blocked.name) is some(write)
      and (checks.forbids(old self, draft, blocked.name, write, blocked.rule_name)
        or checks.forbids_entry(old self, draft, blocked.name, blocked.rule_name))
  }

  claim if fails Blocked(blocked) {
    checks.is_within_scope(old self, draft, draft.writes.get(blocked.name)?.row, blocked)
  }

  claim succeeds == checks.permits_all(old self, draft)
  claim if succeeds {
    every name: Text {
      @packages.rows.get(name) == draft.outcome(old @packages, name)
    }
  }

  claim has_same_scans(@audits, old @audits)

  // A new violator can only come from a write that's older than the rule, before the rule's scan:
  // a write of that row, or of its twin.
  claim every rule_name, audit in old @audits {
    every name: Text {
      if @packages.breaks(audit.rule, name) and not (old @packages).breaks(audit.rule, name) {
        audit.progress is :unstarted and is_due_to_older_write(draft, rule_name, audit.rule, name)
      }
    }
  }

  if checks.at_commit_and_replay(self, draft) is some(blocked) { fail blocked }

  spec before = self
  @write_all(draft)
  prove every rule_name, audit in before.audits {
    every name: Text {
      if @packages.breaks(audit.rule, name) and not before.packages.breaks(audit.rule, name) {
        audit.progress is :unstarted and is_due_to_older_write(draft, rule_name, audit.rule, name)
      }
    }
  } by {
    permitted_drafts_add_nothing(before, draft, @packages, rule_name, audit, name)
  }

  prove every rule_name, audit in before.audits {
    if audit.is_valid() { @audits.has(rule_name) and @audits[rule_name].is_valid() }
  } by {
    // No row broke a valid rule, and its scan has started, so none breaks it now.
    prove every name: Text { not before.packages.breaks(audit.rule, name) }
    prove every name: Text { not @packages.breaks(audit.rule, name) }
    rules_that_hold_are_valid(self, rule_name)
  }
}

spec fn is_due_to_older_write(draft: Draft, rule_name: Str, rule: Rule, name: Str) -> Bool {
  draft.is_excused(rule_name, name)
    or (rule.kind is :distinct_names and draft.excuses_stem(rule_name, name))
}

fn Registry.write_all(edit self, draft: Draft) {
  claim every name: Text {
    @packages.rows.get(name) == draft.outcome(old @packages, name)
  }

  claim has_same_scans(@audits, old @audits)

  for name, write in draft.writes {
    invariant has_same_scans(@audits, old @audits)
    invariant every other: Text {
      @packages.rows.get(other)
        == if _rest.has(other) {
          (old @packages).rows.get(other)
        } else {
          draft.outcome(old @packages, other)
        }
    }

    @write(name, write.row)
  }
}

fn Registry.write(edit self, name: Str, row: Row?) {
  claim @packages.rows.get(name) == row
  claim every other: Text {
    other == name or @packages.rows.get(other) == (old @packages).rows.get(other)
  }

  claim has_same_scans(@audits, old @audits)

  replaced = @packages.write(name, row)
  follow_write(edit @audits, @packages, name, replaced)
  @start_cost.note_write(name, row, replaced)
}

// The same rules are there, and each one's scan is in the same place.
pub spec fn has_same_scans(now: Map<Text, Audit>, was: Map<Text, Audit>) -> Bool {
  every rule_name: Text {
    now.get(rule_name)?.rule == was.get(rule_name)?.rule
      and now.get(rule_name)?.progress == was.get(rule_name)?.progress
  }
}

fn follow_write(edit audits: Map<Text, Audit>, packages: Packages, name: Str, replaced: Row?) {
  proved require every _, audit in audits { audit.is_exact_except(packages, name, replaced) }
  claim every _, audit in audits { audit.is_exact(packages) }
  claim has_same_scans(audits, old audits)

  for _, edit audit in audits { audit.follow_write(packages, name, replaced) }
}
