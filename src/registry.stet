// All of the state that's durable: the committed rows, and each rule with its scan and its list.
import ./audits { Audit, Progress }
import ./costs
import ./drafts { Breach, Draft, Write }
import ./names { are_twins }
import ./packages { Packages, twins_break_together }
import ./policy { Rule, stem }
import ./rows { Row }
import ./scopes { Scope }

pub type Registry {
  pub readonly packages: Packages,
  pub readonly audits: Map<Text, Audit>,

  // What a start would spend on loading the rows, and on the scans and rules so far that a
  // checkpoint would merge or leave out.
  pub readonly load_cost: Int = 0,
  pub readonly history_cost: Int = 0,
}
  // Each list has exactly the violators that its scan has passed.
  claim every _, audit in @audits { audit.is_exact(@packages) }

  // Only a commit changes the rows.
  claim every pub method except [commit] { identical(@packages, old @packages) }

  // A valid rule stays valid until it's dropped.
  claim every pub method except [drop_rule] {
    every rule_name, audit in old @audits {
      if audit.is_valid() {
        @audits.get(rule_name) is some(now) and now.rule == audit.rule and now.is_valid()
      }
    }
  }

// A write that would have added a violation, or made one worse.
pub data Blocked { name: Text, rule_name: Text, breach: Breach }

// No committed row breaks a rule that's called valid.
pub proof fn valid_rules_hold(registry: Registry, rule_name: Text, name: Text) {
  claim if registry.audits.get(rule_name) is some(audit) and audit.is_valid() {
    not registry.packages.breaks(audit.rule, name)
  }
}

// Once its scan is complete, a rule that no row breaks is called valid.
pub proof fn rules_that_hold_are_valid(registry: Registry, rule_name: Text) {
  claim if registry.audits.get(rule_name) is some(audit) and audit.progress is :complete {
    audit.is_valid() or any name in audit.violators { registry.packages.breaks(audit.rule, name) }
  }
}

// A package is only listed if it's covered or, for distinct-names, has a covered twin.
pub proof fn lists_stay_in_scope(registry: Registry, rule_name: Text, name: Text) {
  spec rows = registry.packages.rows

  claim if registry.audits.get(rule_name) is some(audit) and audit.violators.has(name) {
    audit.rule.scope.covers(rows.get(name))
      or (audit.rule.kind is :distinct_names and any twin: Text {
        are_twins(name, twin) and audit.rule.scope.covers(rows.get(twin))
      })
  }
}

// Both have the same rows and the same rules, and each scan is in the same place.
pub spec fn Registry.matches(self, other: Registry) -> Bool {
  has_same_scans(@audits, other.audits)
    and every name: Text { @packages.rows.get(name) == other.packages.rows.get(name) }
}

// Registries that match have the same lists too.
pub proof fn matching_lists(a: Registry, b: Registry, rule_name: Text, name: Text) {
  require a.matches(b), a.audits.has(rule_name)
  claim b.audits.get(rule_name) is some(audit)
    and audit.violators.has(name) == a.audits[rule_name].violators.has(name)

  // Each list follows from the violators and the scan's place.
  matching_violators(a, b, a.audits[rule_name].rule)
}

pub proof fn matching_violators(a: Registry, b: Registry, rule: Rule) {
  require a.matches(b)
  claim every name: Text {
    a.packages.breaks(rule, name) == b.packages.breaks(rule, name)
  }
}

pub fn Registry.new() -> Registry { Registry { packages: Packages.new(), audits: Map() } }

pub fn Registry.add_rule(edit self, rule_name: Str, rule: Rule) {
  require not @audits.has(rule_name)
  claim @audits.get(rule_name) is some(audit)
    and audit.rule == rule
    and audit.progress is :unstarted
  claim @keeps_other_rules(old self, rule_name)

  @audits[rule_name] = Audit(rule, @packages)
}

pub fn Registry.drop_rule(edit self, rule_name: Str) {
  claim not @audits.has(rule_name)
  claim @keeps_other_rules(old self, rule_name)

  audit = @audits.swap_remove(rule_name) else return
  @history_cost += costs.replaying(audit, @packages) + costs.record
}

pub spec fn Registry.keeps_other_rules(self, was: Registry, rule_name: Str) -> Bool {
  every other: Text {
    other == rule_name or identical(@audits.get(other), was.audits.get(other))
  }
}

// Moves a rule's scan on to `goal`, and returns the violators that it finds on the way.
pub fn Registry.scan(edit self, rule_name: Str, goal: Progress) -> List<Text> {
  require @audits.has(rule_name)
  claim @audits.has(rule_name) and @audits[rule_name].progress == goal
  claim @audits.get(rule_name)?.rule == (old @audits).get(rule_name)?.rule
  claim (old @audits).get(rule_name) is some(audit)
    and audit.progress.is_before(goal)
    and audit.finds(@packages, goal, result)
  claim @keeps_other_rules(old self, rule_name)

  @history_cost += costs.record
  @audits[rule_name].advance(@packages, goal)
}

// Readies a draft to be judged quickly by the rules that there are now.
pub fn Registry.watched(self, take draft: Draft) -> Draft {
  claim identical(result.writes, (old draft).writes)

  for _, audit in @audits { draft.watch(audit.rule) }
  draft
}

pub fn Registry.is_watching(self, scope: Scope) -> Bool {
  @audits.any((_, audit) => audit.rule.spares_twins() and audit.rule.scope == scope)
}

// A write is let off a rule that's newer than it, but never once that rule's scan has started.
fn is_exempt(write: Write, rule_name: Str, audit: Audit) -> Bool {
  audit.progress is :unstarted and write.excused.has(rule_name)
}

// An edit keeps the earlier write's excuse from each rule that its row was breaking.
pub spec fn Registry.carries_excuses(self, earlier: Write?, excused: [Text]) -> Bool {
  every rule_name, audit in @audits {
    if earlier is some(write) and write.row is some(row) {
      excused.has(rule_name) or audit.rule.accepts(row) or not write.excused.has(rule_name)
    }
  }
}

// Returns a rule that this write would add a violation of, if it were committed with the draft.
pub fn Registry.blocker(self, draft: Draft, name: Str, write: Write) -> Blocked? {
  claim (result is none) == @permits(draft, name, write)
  claim if result is some(blocked) { @is_within_scope(draft, write.row, blocked) }
  claim if result is some(blocked) and draft.writes.get(name) == write {
    @is_new_violation(draft, blocked)
  }

  claim if result is some(blocked) {
    blocked.breach is not :worse_row
      and write.row is some(row)
      and @justifies(draft, name, row, blocked)
  }

  claim if result is some(blocked) {
    blocked.name == name and @forbids(draft, name, write, blocked.rule_name)
  }

  row = try write.row
  for rule_name, audit in @audits {
    if is_exempt(write, rule_name, audit) { continue }
    if draft.breach(@packages, audit, name, row) is some(breach) {
      return Blocked { name, rule_name, breach }
    }
  }

  none
}

// Returns a rule that would gain a violator if the draft put back a name that it has deleted, or
// brought one into scope. `blocker` can't find that, since it sees only an edit of a known name.
pub fn Registry.clash_blocker(self, draft: Draft, name: Str, row: Row) -> Blocked? {
  claim if result is some(blocked) { @is_within_scope(draft, row, blocked) }
  claim if result is none and (draft.writes.has(name) or @packages.rows.has(name)) {
    every _, audit in @audits {
      every twin: Text {
        audit.rule.kind is not :distinct_names
          or not draft.is_new_clash(@packages, audit.rule, name, row, twin)
      }
    }
  }

  claim if result is some(blocked) {
    blocked.breach is :twin(_)
      and @audits.get(blocked.rule_name)?.rule.kind == :distinct_names
      and @justifies(draft, name, row, blocked)
  }

  for rule_name, audit in @audits {
    if audit.rule.kind is :distinct_names
        and draft.new_clash(@packages, audit, name, row) is some(twin) {
      prove every staged: Draft {
        if staged.is_after_put(draft, name, row) {
          not staged.is_no_worse(draft, @packages, audit.rule)
        }
      } by {
        drafts.only_new_clashes_add_violators(draft, staged, @packages, audit.rule, name, row)
      }

      return Blocked { name, rule_name, breach: :twin(twin) }
    }
  }

  none
}

// Returns the first committed package that would newly break this rule, as the draft brings it into
// scope. The write passed when it was made, but another commit may have added a twin since, or
// fixed a clash.
fn Registry.entry_blocker(self, draft: Draft, rule_name: Str) -> Blocked? {
  require @audits.has(rule_name)
  claim if result is some(blocked) {
    @is_bad_entry(draft, blocked)
  } else {
    every name: Text { not @forbids_entry(draft, name, rule_name) }
  }

  audit = @audits[rule_name]
  if not audit.rule.spares_twins() { return none }

  excused = if audit.progress is :unstarted { draft.excused_stems(rule_name) } else { Set<Text>() }
  for name, write in draft.writes {
    row = write.row else continue
    if audit.rule.scope.covers(row)  // This saves a lookup.
        and audit.rule.scope.is_entry(@packages.rows.get(name), row)
        and not excused.has(stem(name))
        and not audit.is_violator(@packages, name)
        and draft.clash_of(@packages, audit, name, row) is some(twin) {
      return Blocked { name, rule_name, breach: :twin(twin) }
    }
  }

  none
}

spec fn Registry.is_bad_entry(self, draft: Draft, blocked: Blocked) -> Bool {
  draft.writes.get(blocked.name) is some(write)
    and @is_within_scope(draft, write.row, blocked)
    and @is_new_violation(draft, blocked)
    and @forbids_entry(draft, blocked.name, blocked.rule_name)
}

// Returns that package for each rule that has one.
fn Registry.entry_blockers(self, draft: Draft) -> List<Blocked> {
  claim every blocked in result { @is_bad_entry(draft, blocked) }
  claim if result.is_empty() {
    every name: Text { @permits_entry(draft, name) }
  }

  @audits.filter_map((rule_name, _) => @entry_blocker(draft, rule_name))
}

// Returns the first rule, in order of name, that this write would make its package worse for.
//
// A commit doesn't ask again. If the committed version has changed since, that's a conflict. And
// the log is replayed through `commit`, though an earlier build may have saved such a write in it.
pub fn Registry.worsening_blocker(self, draft: Draft, name: Str, row: Row) -> Blocked? {
  claim if result is some(blocked) { @is_within_scope(draft, row, blocked) }
  claim if result is some(blocked) {
    blocked.breach is :worse_row and @is_first_worsened(draft, name, row, blocked)
  } else {
    every rule_name: Text { not @worsens(draft, name, row, rule_name) }
  }

  var first: Text? = none
  for rule_name, audit in @audits {
    invariant if first is some(found) { @worsens(draft, name, row, found) }
    invariant every other: Text {
      if not _rest.has(other) and @worsens(draft, name, row, other) {
        first is some(found) and found <= other
      }
    }

    if first is some(earlier) and earlier < rule_name { continue }
    if draft.would_worsen(@packages, audit.rule, name, row) { first = rule_name }
  }

  Blocked { name, rule_name: try first, breach: :worse_row }
}

pub spec fn Registry.worsens(self, draft: Draft, name: Str, row: Row, rule_name: Str) -> Bool {
  @audits.get(rule_name)?.rule is some(rule) and not draft.is_fair_edit(@packages, rule, name, row)
}

pub spec fn Registry.is_first_worsened(
  self,
  draft: Draft,
  name: Str,
  row: Row,
  blocked: Blocked,
) -> Bool {
  blocked.name == name and @worsens(draft, name, row, blocked.rule_name) and every other: Text {
    if @worsens(draft, name, row, other) { blocked.rule_name <= other }
  }
}

// Under the rule that the refusal names, this row would be a violator that the table doesn't have,
// or writing it would make one of another row.
pub spec fn Registry.justifies(self, draft: Draft, name: Str, row: Row, blocked: Blocked) -> Bool {
  audit = @audits.get(blocked.rule_name) else return false
  blocked.name == name and every staged: Draft {
    if staged.is_after_put(draft, name, row) {
      @is_new_violation(staged, blocked) or not staged.is_no_worse(draft, @packages, audit.rule)
    }
  }
}

// The rule that the refusal names reaches this row, which would clash with any twin that it names.
pub spec fn Registry.is_within_scope(self, draft: Draft, row: Row?, blocked: Blocked) -> Bool {
  opaque
  rule = @audits.get(blocked.rule_name)?.rule else return false
  row is some(refused)
    and draft.is_in_reach(@packages, rule, blocked.name, refused)
    and if blocked.breach is :twin(twin) {
      draft.clashes(@packages, rule, blocked.name, refused, twin)
    }
}

pub spec fn Registry.is_new_violation(self, draft: Draft, blocked: Blocked) -> Bool {
  @audits.get(blocked.rule_name) is some(audit)
    and draft.would_break(@packages, audit.rule, blocked.name)
    and not @packages.breaks(audit.rule, blocked.name)
}

pub spec fn Registry.permits(self, draft: Draft, name: Str, write: Write) -> Bool {
  every rule_name, audit in @audits {
    if write.row is some(row) and not is_exempt(write, rule_name, audit) {
      draft.adds_nothing(@packages, audit.rule, name, row)
    }
  }
}

pub spec fn Registry.forbids(self, draft: Draft, name: Str, write: Write, rule_name: Str) -> Bool {
  @audits.get(rule_name) is some(audit)
    and write.row is some(row)
    and not is_exempt(write, rule_name, audit)
    and not draft.adds_nothing(@packages, audit.rule, name, row)
}

pub spec fn Registry.permits_entry(self, draft: Draft, name: Str) -> Bool {
  opaque
  every rule_name, _ in @audits { not @forbids_entry(draft, name, rule_name) }
}

pub spec fn Registry.forbids_entry(self, draft: Draft, name: Str, rule_name: Str) -> Bool {
  @audits.get(rule_name) is some(audit)
    and audit.rule.kind is :distinct_names
    and draft.enters_clash(@packages, audit.rule, name)
    and not (audit.progress is :unstarted and draft.excuses_stem(rule_name, name))
}

pub spec fn Registry.permits_all(self, draft: Draft) -> Bool {
  every name, write in draft.writes { @permits(draft, name, write) and @permits_entry(draft, name) }
}

// Makes all of a draft's writes, or fails with `Blocked` and makes none. They're judged against the
// table as it is now, since other commits may have come between the writes and this.
pub fn Registry.commit(edit self, draft: Draft) {
  claim if fails { identical(self, old self) }
  claim if fails Blocked(blocked) { (old self).is_new_violation(draft, blocked) }
  claim if fails Blocked(blocked) {
    draft.writes.get(blocked.name) is some(write)
      and ((old self).forbids(draft, blocked.name, write, blocked.rule_name)
        or (old self).forbids_entry(draft, blocked.name, blocked.rule_name))
  }

  claim if fails Blocked(blocked) {
    (old self).is_within_scope(draft, draft.writes.get(blocked.name)?.row, blocked)
  }

  claim succeeds == (old self).permits_all(draft)
  claim if succeeds {
    every name: Text {
      @packages.rows.get(name) == draft.outcome(old @packages, name)
    }
  }

  claim has_same_scans(@audits, old @audits)

  // A new violator can only come from a write that's older than the rule, before the rule's scan:
  // a write of that row, or of its twin.
  claim every rule_name, audit in old @audits {
    every name: Text {
      if @packages.breaks(audit.rule, name) and not (old @packages).breaks(audit.rule, name) {
        audit.progress is :unstarted and is_due_to_older_write(draft, rule_name, audit.rule, name)
      }
    }
  }

  entries = @entry_blockers(draft)
  for name, write in draft.writes {
    invariant every entry in entries { _rest.has(entry.name) }

    if @blocker(draft, name, write) is some(blocked) { fail blocked }
    if entries.first_where(entry => entry.name == name) is some(blocked) { fail blocked }
  }

  prove entries.first() is none
  prove @permits_all(draft)
  spec before = self
  @write_all(draft)
  prove every rule_name, audit in before.audits {
    every name: Text {
      if @packages.breaks(audit.rule, name) and not before.packages.breaks(audit.rule, name) {
        audit.progress is :unstarted and is_due_to_older_write(draft, rule_name, audit.rule, name)
      }
    }
  } by {
    permitted_drafts_add_nothing(before, draft, @packages, rule_name, audit, name)
  }

  prove every rule_name, audit in before.audits {
    if audit.is_valid() { @audits.has(rule_name) and @audits[rule_name].is_valid() }
  } by {
    prove every name: Text { not before.packages.breaks(audit.rule, name) }
    prove every name: Text { not @packages.breaks(audit.rule, name) }
    rules_that_hold_are_valid(self, rule_name)
  }
}

proof fn permitted_drafts_add_nothing(
  before: Registry,
  draft: Draft,
  after: Packages,
  rule_name: Text,
  audit: Audit,
  name: Text,
) {
  require before.permits_all(draft)
  require every other: Text {
    after.rows.get(other) == draft.outcome(before.packages, other)
  }

  require before.audits.has(rule_name) and identical(before.audits[rule_name], audit)
  require after.breaks(audit.rule, name), not before.packages.breaks(audit.rule, name)
  claim audit.progress is :unstarted and is_due_to_older_write(draft, rule_name, audit.rule, name)

  if audit.rule.kind is :distinct_names {
    prove draft.would_break(before.packages, audit.rule, name)
    new_clashes_have_excuses(before, draft, rule_name, audit, name)
  } else {
    prove before.permits(draft, name, draft.writes[name])
  }
}

// In a new clash, one of the two twins is new or has entered the scope, and that takes an excuse.
pub proof fn new_clashes_have_excuses(
  registry: Registry,
  draft: Draft,
  rule_name: Text,
  audit: Audit,
  name: Text,
) {
  spec packages = registry.packages
  spec rule = audit.rule

  require registry.audits.has(rule_name) and identical(registry.audits[rule_name], audit)
  require rule.kind is :distinct_names, registry.permits_all(draft)
  require draft.would_break(packages, rule, name), not packages.breaks(rule, name)

  claim audit.progress is :unstarted and draft.excuses_stem(rule_name, name)

  spec is_let_off = audit.progress is :unstarted and draft.excuses_stem(rule_name, name)
  prove every twin: Text {
    if draft.outcome(packages, name) is some(row)
        and draft.clashes(packages, rule, name, row, twin) {
      is_let_off
    }
  } by {
    twins_break_together(packages, rule, name)
    prove are_twins(twin, name) and draft.would_break(packages, rule, twin)
    prove packages.rows.has(name) or is_let_off
    prove packages.rows.has(twin) or is_let_off
    prove if draft.enters_clash(packages, rule, name) { is_let_off }
    prove if draft.enters_clash(packages, rule, twin) { is_let_off }
  }
}

spec fn is_due_to_older_write(draft: Draft, rule_name: Str, rule: Rule, name: Str) -> Bool {
  draft.is_excused(rule_name, name)
    or (rule.kind is :distinct_names and draft.excuses_stem(rule_name, name))
}

fn Registry.write_all(edit self, draft: Draft) {
  claim every name: Text {
    @packages.rows.get(name) == draft.outcome(old @packages, name)
  }

  claim has_same_scans(@audits, old @audits)

  for name, write in draft.writes {
    invariant has_same_scans(@audits, old @audits)
    invariant every other: Text {
      @packages.rows.get(other)
        == if _rest.has(other) {
          (old @packages).rows.get(other)
        } else {
          draft.outcome(old @packages, other)
        }
    }

    @write(name, write.row)
  }
}

fn Registry.write(edit self, name: Str, row: Row?) {
  claim @packages.rows.get(name) == row
  claim every other: Text {
    other == name or @packages.rows.get(other) == (old @packages).rows.get(other)
  }

  claim has_same_scans(@audits, old @audits)

  replaced = @packages.write(name, row)
  follow_write(edit @audits, @packages, name, replaced)
  @load_cost += costs.loading(name, row) - costs.loading(name, replaced)
}

// The same rules are there, and each one's scan is in the same place.
pub spec fn has_same_scans(now: Map<Text, Audit>, was: Map<Text, Audit>) -> Bool {
  every rule_name: Text {
    now.get(rule_name)?.rule == was.get(rule_name)?.rule
      and now.get(rule_name)?.progress == was.get(rule_name)?.progress
  }
}

fn follow_write(edit audits: Map<Text, Audit>, packages: Packages, name: Str, replaced: Row?) {
  proved require every _, audit in audits { audit.is_exact_except(packages, name, replaced) }
  claim every _, audit in audits { audit.is_exact(packages) }
  claim has_same_scans(audits, old audits)

  for _, edit audit in audits { audit.follow_write(packages, name, replaced) }
}
