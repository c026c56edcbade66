// The writes that a transaction has made but not committed, and the clashes that they'd be in.
import bytes { Bytes }
import ./audits { Audit }
import ./names { NameIndex, are_twins }
import ./packages { Packages, clash }
import ./policy { Rule, stem }
import ./rows { Row }
import ./scopes { Scope }
import ./shortlists { candidates }
import ./twin_search { PendingWrites, clashing_twin }
import ./watches { Watches }

part proofs/drafts

pub data Write {
  row: Row?,                 // This is none for a delete.
  excused: List<Text> = [],  // The rules that were added after this write was made.
}

pub Write is Bytes

// `kept` and `deleted` split the names in `writes`, so that finding a twin needs no search.
pub type Draft {
  pub readonly writes: Map<Text, Write>,
  pub readonly kept: NameIndex,
  deleted: Set<Text>,
  watches: Watches,
}
  claim every name: Text {
    @kept.has(name) == (@writes.get(name) is some(write) and write.row is not none)
  }
  claim every name: Text {
    @deleted.has(name) == (@writes.get(name) is some(write) and write.row is none)
  }
  claim @watches.fit(@writes)

pub fn Draft.new() -> Draft {
  claim result.writes.is_empty()

  Draft { writes: Map(), kept: NameIndex.new(), deleted: Set(), watches: Watches.new() }
}

pub fn Draft.of(take writes: Map<Text, Write>) -> Draft {
  claim every name: Text { result.writes.get(name) == (old writes).get(name) }

  var draft = Draft.new()
  for (name, write) in writes.into_list() { draft.stage(name, write) }
  draft
}

pub spec fn Draft.keeps(self, name: Str) -> Bool {
  @writes.get(name) is some(write) and write.row is not none
}

pub fn Draft.deletes(self, name: Str) -> Bool {
  @writes.get(name) is some(write) and write.row is none
}

// The row that the table would have if this draft were committed.
pub spec fn Draft.outcome(self, packages: Packages, name: Str) -> Row? {
  if @writes.get(name) is some(write) { write.row } else { packages.rows.get(name) }
}

pub fn Draft.pending_row(self, packages: Packages, name: Str) -> read Row? {
  claim result == @outcome(packages, name)

  if @writes.get(name) is some(write) { write.row } else { packages.rows.get(name) }
}

// With this row, the name would clash with `other` if the draft were committed.
pub spec fn Draft.clashes(
  self,
  packages: Packages,
  rule: Rule,
  name: Str,
  row: Row,
  other: Str,
) -> Bool {
  are_twins(name, other) and clash(rule.scope, row, @outcome(packages, other))
}

// Whether the row would break the rule if this draft were committed.
pub spec fn Draft.would_break(self, packages: Packages, rule: Rule, name: Str) -> Bool {
  @outcome(packages, name) is some(row) and match rule.kind {
    :each_row(_) => not rule.accepts(row)
    :distinct_names => any other: Text { @clashes(packages, rule, name, row, other) }
  }
}

// Each row that would break the rule already breaks it, in the table or with the earlier draft.
pub spec fn Draft.is_no_worse(self, earlier: Draft, packages: Packages, rule: Rule) -> Bool {
  every name: Text {
    if @would_break(packages, rule, name) {
      packages.breaks(rule, name) or earlier.would_break(packages, rule, name)
    }
  }
}

pub spec fn Draft.is_after_put(self, earlier: Draft, name: Str, row: Row) -> Bool {
  @writes.get(name) is some(write) and write.row == row and every other: Text {
    other == name or @writes.get(other) == earlier.writes.get(other)
  }
}

// Both drafts write and delete the same rows, though their excuses may differ.
pub spec fn Draft.has_same_rows(self, other: Draft) -> Bool {
  every name: Text {
    @writes.has(name) == other.writes.has(name)
      and @writes.get(name)?.row == other.writes.get(name)?.row
  }
}

pub spec fn Draft.is_excused(self, rule_name: Str, name: Str) -> Bool {
  @writes.get(name) is some(write) and write.excused.has(rule_name)
}

pub spec fn Draft.keeps_excuses(self, earlier: Draft) -> Bool {
  every rule_name: Text {
    every name: Text {
      @is_excused(rule_name, name) or not earlier.is_excused(rule_name, name)
    }
  }
}

pub spec fn Draft.gains_only_excuse(self, earlier: Draft, rule_name: Str) -> Bool {
  every name, write in @writes {
    every excuse in write.excused { excuse == rule_name or earlier.is_excused(excuse, name) }
  }
}

pub spec fn Draft.lacks_only_excuse(self, earlier: Draft, rule_name: Str) -> Bool {
  every name, write in @writes {
    every other: Text {
      write.excused.has(other) == (other != rule_name and earlier.is_excused(other, name))
    }
  }
}

// Each name is still where it was among the writes, and any new ones come after them.
pub spec fn Draft.keeps_places(self, earlier: Draft) -> Bool {
  earlier.writes.size <= @writes.size and every name: Text {
    if earlier.writes.has(name) {
      @writes.position(name) == earlier.writes.position(name)
    } else if @writes.position(name) is some(at) {
      at >= earlier.writes.size
    }
  }
}

// Replaces any earlier write of the same name.
pub fn Draft.stage(edit self, name: Str, take write: Write) {
  claim @keeps_places(old self)
  claim @writes.get(name) == old write
  claim every other: Text {
    other == name or @writes.get(other) == (old @writes).get(other)
  }

  if write.row is none {
    @kept.remove(name)
    @deleted.add(name)
  } else {
    @kept.add(name)
    @deleted.swap_remove(name)
  }

  @writes[name] = write
  @watches.follow_write(@writes, @kept, name)
}

// Starts a shortlist of the writes that the rule covers, if it needs one. That only affects speed,
// and which of many twins a refusal names.
pub fn Draft.watch(edit self, rule: Rule) {
  claim identical(@writes, old @writes)

  if rule.spares_twins() { @watches.start(@writes, @kept, rule.scope) }
}

// Notes that no rule has this scope any more.
pub fn Draft.unwatch(edit self, scope: Scope) {
  claim identical(@writes, old @writes)

  @watches.retire(scope)
}

// Notes that the writes so far were made before this rule was added.
pub fn Draft.excuse_from(edit self, rule_name: Str) {
  claim @has_same_rows(old self) and @keeps_places(old self) and @keeps_excuses(old self)
  claim every _, write in @writes { write.excused.has(rule_name) }
  claim every name, write in @writes {
    (old @writes).get(name) is some(earlier)
      and write.row == earlier.row
      and every excuse in write.excused { excuse == rule_name or earlier.excused.has(excuse) }
  }

  for _, edit write in @writes { write.excused.push_unique(rule_name) }
}

pub fn Draft.forget_excuses(edit self, rule_name: Str) {
  claim @has_same_rows(old self) and @keeps_places(old self)
  claim @lacks_only_excuse(old self, rule_name)

  for _, edit write in @writes { write.forget_excuse(rule_name) }
}

fn Write.forget_excuse(edit self, rule_name: Str) {
  claim @row == old @row
  claim every other: Text {
    @excused.has(other) == (other != rule_name and (old @excused).has(other))
  }

  @excused.retain(other => other != rule_name)
}

// Returns a twin that the name would clash with, if it were committed with this row and this draft.
pub fn Draft.clash_of(self, packages: Packages, audit: Audit, name: Str, row: Row) -> Text? {
  proved require audit.fits(packages)
  claim if result is some(twin) {
    @clashes(packages, audit.rule, name, row, twin)
  } else {
    every other: Text { not @clashes(packages, audit.rule, name, row, other) }
  }

  clashing_twin(self, packages, audit, name, audit.rule.scope.covers(row))
}

Draft is PendingWrites {
  fn has_write(self, name: Str) -> Bool { @writes.has(name) }
  fn has_delete(self, name: Str) -> Bool { @deleted.has(name) }
  fn kept_twin(self, name: Str) -> Text? { @kept.twin_of(name, _ => true) }

  fn covered_twin(self, scope: Scope, name: Str) -> Text? {
    // Finding the shortlist compares scopes, which may be long, and most names have no twin.
    if @kept.twin_of(name, _ => true) is none { return none }
    written = candidates(@watches.shortlist_for(scope), @kept, name)
    written.twin_of(name, other => watches.is_covered(@writes, scope, other))
  }
}

pub fn Draft.is_in_clash(self, packages: Packages, audit: Audit, name: Str) -> Bool {
  proved require audit.fits(packages), audit.rule.kind is :distinct_names
  claim result == @would_break(packages, audit.rule, name)

  @pending_row(packages, name) is some(row) and @clash_of(packages, audit, name, row) is not none
}

pub spec fn Draft.is_known_violator(self, packages: Packages, rule: Rule, name: Str) -> Bool {
  packages.breaks(rule, name) or @would_break(packages, rule, name)
}

// A write of this name or of a twin is older than the rule.
pub spec fn Draft.excuses_stem(self, rule_name: Str, name: Str) -> Bool {
  @is_excused(rule_name, name)
    or any twin: Text { are_twins(name, twin) and @is_excused(rule_name, twin) }
}

// Returns the stem of each write that's older than the rule.
pub fn Draft.excused_stems(self, rule_name: Str) -> Set<Text> {
  claim every name: Text { result.has(stem(name)) == @excuses_stem(rule_name, name) }

  var stems = Set<Text>()
  for name, write in @writes {
    invariant every key: Text {
      stems.has(key) == any other: Text {
        not _rest.has(other) and @is_excused(rule_name, other) and stem(other) == key
      }
    }

    if write.excused.has(rule_name) { stems.add(stem(name)) }
  }

  stems
}
