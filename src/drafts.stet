// The writes that a transaction has made but not committed, and whether one would add a violation.
import bytes { Bytes }
import ./audits { Audit }
import ./names { NameIndex, are_twins }
import ./packages { Packages, clash, twins_break_together }
import ./policy { Rule, stem }
import ./rows { Row }
import ./scopes { Scope }
import ./shortlists { Shortlist, candidates }

part proofs/drafts

pub data Write {
  row: Row?,                 // This is none for a delete.
  excused: List<Text> = [],  // The rules that were added after this write was made.
}

pub Write is Bytes

// Why a write breaks a rule.
pub type Breach = bad_row | worse_row | twin(Text)

// Which twin a refusal names depends on how its shortlist grew. So a few are kept after their rules
// are dropped, for a rule that's added again to go on naming the same one.
const max_spare_watches = 4

data Watch { scope: Scope, shortlist: Shortlist, is_spare: Bool = false }

// `kept` and `deleted` split the names in `writes`, so that finding a twin needs no search.
pub type Draft {
  pub readonly writes: Map<Text, Write>,
  kept: NameIndex,
  deleted: Set<Text>,
  watches: List<Watch> = [],
}
  claim every name: Text {
    @kept.has(name) == (@writes.get(name) is some(write) and write.row is not none)
  }
  claim every name: Text {
    @deleted.has(name) == (@writes.get(name) is some(write) and write.row is none)
  }
  claim every watch in @watches { watch.fits(@writes) }

spec fn Watch.fits(self, writes: Map<Text, Write>) -> Bool {
  every name: Text {
    if is_covered(writes, @scope, name) { not @shortlist.omits(name) }
  }
}

fn is_covered(writes: Map<Text, Write>, scope: Scope, name: Str) -> Bool {
  writes.get(name) is some(write) and scope.covers(write.row)
}

pub fn Draft.new() -> Draft {
  claim result.writes.is_empty()

  Draft { writes: Map(), kept: NameIndex.new(), deleted: Set() }
}

pub fn Draft.of(take writes: Map<Text, Write>) -> Draft {
  claim every name: Text { result.writes.get(name) == (old writes).get(name) }

  var draft = Draft.new()
  for (name, write) in writes.into_list() { draft.stage(name, write) }
  draft
}

pub spec fn Draft.keeps(self, name: Str) -> Bool {
  @writes.get(name) is some(write) and write.row is not none
}

pub fn Draft.deletes(self, name: Str) -> Bool {
  @writes.get(name) is some(write) and write.row is none
}

// The row that the table would have if this draft were committed.
pub spec fn Draft.outcome(self, packages: Packages, name: Str) -> Row? {
  if @writes.get(name) is some(write) { write.row } else { packages.rows.get(name) }
}

fn Draft.pending_row(self, packages: Packages, name: Str) -> read Row? {
  claim result == @outcome(packages, name)

  if @writes.get(name) is some(write) { write.row } else { packages.rows.get(name) }
}

// With this row, the name would clash with `other` if the draft were committed.
pub spec fn Draft.clashes(
  self,
  packages: Packages,
  rule: Rule,
  name: Str,
  row: Row,
  other: Str,
) -> Bool {
  are_twins(name, other) and clash(rule.scope, row, @outcome(packages, other))
}

// Whether the row would break the rule if this draft were committed.
pub spec fn Draft.would_break(self, packages: Packages, rule: Rule, name: Str) -> Bool {
  @outcome(packages, name) is some(row) and match rule.kind {
    :each_row(_) => not rule.accepts(row)
    :distinct_names => any other: Text { @clashes(packages, rule, name, row, other) }
  }
}

// This version is covered, or the rule is distinct-names and the name would have a covered twin.
pub spec fn Draft.is_in_reach(self, packages: Packages, rule: Rule, name: Str, row: Row) -> Bool {
  rule.scope.covers(row)
    or (rule.kind is :distinct_names and any twin: Text {
      are_twins(name, twin) and rule.scope.covers(@outcome(packages, twin))
    })
}

// Each row that would break the rule already breaks it, in the table or with the earlier draft.
pub spec fn Draft.is_no_worse(self, earlier: Draft, packages: Packages, rule: Rule) -> Bool {
  every name: Text {
    if @would_break(packages, rule, name) {
      packages.breaks(rule, name) or earlier.would_break(packages, rule, name)
    }
  }
}

pub spec fn Draft.is_after_put(self, earlier: Draft, name: Str, row: Row) -> Bool {
  @writes.get(name) is some(write) and write.row == row and every other: Text {
    other == name or @writes.get(other) == earlier.writes.get(other)
  }
}

// Both drafts write and delete the same rows, though their excuses may differ.
pub spec fn Draft.has_same_rows(self, other: Draft) -> Bool {
  every name: Text {
    @writes.has(name) == other.writes.has(name)
      and @writes.get(name)?.row == other.writes.get(name)?.row
  }
}

pub spec fn Draft.is_excused(self, rule_name: Str, name: Str) -> Bool {
  @writes.get(name) is some(write) and write.excused.has(rule_name)
}

pub spec fn Draft.keeps_excuses(self, earlier: Draft) -> Bool {
  every rule_name: Text {
    every name: Text {
      @is_excused(rule_name, name) or not earlier.is_excused(rule_name, name)
    }
  }
}

pub spec fn Draft.gains_only_excuse(self, earlier: Draft, rule_name: Str) -> Bool {
  every name, write in @writes {
    every excuse in write.excused { excuse == rule_name or earlier.is_excused(excuse, name) }
  }
}

pub spec fn Draft.lacks_only_excuse(self, earlier: Draft, rule_name: Str) -> Bool {
  every name, write in @writes {
    every other: Text {
      write.excused.has(other) == (other != rule_name and earlier.is_excused(other, name))
    }
  }
}

// Each name is still where it was among the writes, and any new ones come after them.
pub spec fn Draft.keeps_places(self, earlier: Draft) -> Bool {
  earlier.writes.size <= @writes.size and every name: Text {
    if earlier.writes.has(name) {
      @writes.position(name) == earlier.writes.position(name)
    } else if @writes.position(name) is some(at) {
      at >= earlier.writes.size
    }
  }
}

// Replaces any earlier write of the same name.
pub fn Draft.stage(edit self, name: Str, take write: Write) {
  claim @keeps_places(old self)
  claim @writes.get(name) == old write
  claim every other: Text {
    other == name or @writes.get(other) == (old @writes).get(other)
  }

  if write.row is none {
    @kept.remove(name)
    @deleted.add(name)
  } else {
    @kept.add(name)
    @deleted.swap_remove(name)
  }

  @writes[name] = write
  for edit watch in @watches {
    watch.shortlist.follow_write(@kept, name, other => is_covered(@writes, watch.scope, other))
  }
}

// Starts a shortlist of the writes that the rule covers, if it needs one. That only affects speed.
pub fn Draft.watch(edit self, rule: Rule) {
  claim identical(@writes, old @writes)

  if not rule.spares_twins() { return }
  if edit @watches.first_where(watch => watch.scope == rule.scope) is some(known) {
    known.is_spare = false
    return
  }

  shortlist = Shortlist.of(@kept, name => is_covered(@writes, rule.scope, name))
  @watches.push(Watch { scope: rule.scope, shortlist })
}

// Notes that no rule has this scope any more.
pub fn Draft.unwatch(edit self, scope: Scope) {
  claim identical(@writes, old @writes)

  if edit @watches.first_where(watch => watch.scope == scope) is some(known) {
    known.is_spare = true
  }

  if @watches.count(watch => watch.is_spare) > max_spare_watches
      and @watches.find_where(watch => watch.is_spare) is some(oldest) {
    _ = @watches.remove(oldest)
  }
}

fn Draft.shortlist_for(self, scope: Scope) -> read Shortlist? {
  claim every name: Text {
    if result is some(shortlist) and is_covered(@writes, scope, name) { not shortlist.omits(name) }
  }

  (try @watches.first_where(watch => watch.scope == scope)).shortlist
}

// Notes that the writes so far were made before this rule was added.
pub fn Draft.excuse_from(edit self, rule_name: Str) {
  claim @has_same_rows(old self) and @keeps_places(old self) and @keeps_excuses(old self)
  claim every _, write in @writes { write.excused.has(rule_name) }
  claim every name, write in @writes {
    (old @writes).get(name) is some(earlier)
      and write.row == earlier.row
      and every excuse in write.excused { excuse == rule_name or earlier.excused.has(excuse) }
  }

  for _, edit write in @writes { write.excused.push_unique(rule_name) }
}

pub fn Draft.forget_excuses(edit self, rule_name: Str) {
  claim @has_same_rows(old self) and @keeps_places(old self)
  claim @lacks_only_excuse(old self, rule_name)

  for _, edit write in @writes { write.forget_excuse(rule_name) }
}

fn Write.forget_excuse(edit self, rule_name: Str) {
  claim @row == old @row
  claim every other: Text {
    @excused.has(other) == (other != rule_name and (old @excused).has(other))
  }

  @excused.retain(other => other != rule_name)
}

// An edit of an old violator adds no violation, and nor does keeping a name that's already there.
// Bringing such a name into scope is judged separately.
pub spec fn Draft.adds_nothing(self, packages: Packages, rule: Rule, name: Str, row: Row) -> Bool {
  match rule.kind {
    :each_row(_) => rule.accepts(row) or packages.breaks(rule, name)
    :distinct_names => packages.rows.has(name)
      or every other: Text { not @clashes(packages, rule, name, row, other) }
  }
}

// Says why committing `row` under `name`, along with this draft, would add a violation of the rule.
pub fn Draft.breach(self, packages: Packages, audit: Audit, name: Str, row: Row) -> Breach? {
  proved require audit.fits(packages)
  claim (result is none) == @adds_nothing(packages, audit.rule, name, row)
  claim result != :worse_row
  claim if result is some(:twin(_)) { audit.rule.kind is :distinct_names }
  claim if audit.rule.kind is :distinct_names and result is some(breach) {
    not packages.rows.has(name)
      and breach is :twin(twin)
      and @clashes(packages, audit.rule, name, row, twin)
  }

  match audit.rule.kind {
    :each_row(_) => {
      if audit.rule.accepts(row) or audit.is_violator(packages, name) { none } else { :bad_row }
    }
    :distinct_names => {
      if packages.rows.has(name) { return none }
      :twin(try @clash_of(packages, audit, name, row))
    }
  }
}

// The row meets the rule, or is no worse than the committed version or this draft's own.
pub spec fn Draft.is_fair_edit(self, packages: Packages, rule: Rule, name: Str, row: Row) -> Bool {
  rule.accepts(row)
    or (packages.rows.get(name) is some(committed) and rule.is_no_worse(row, committed))
    or (@writes.get(name)?.row is some(written) and rule.is_no_worse(row, written))
}

pub fn Draft.would_worsen(self, packages: Packages, rule: Rule, name: Str, row: Row) -> Bool {
  claim result == not @is_fair_edit(packages, rule, name, row)

  if rule.accepts(row) { return false }
  if packages.rows.get(name) is some(committed) and rule.is_no_worse(row, committed) {
    return false
  }

  some(Write { row: some(written), .. }) = @writes.get(name) else return true
  not rule.is_no_worse(row, written)
}

// Returns a twin that the name would clash with, if it were committed with this row and this draft.
pub fn Draft.clash_of(self, packages: Packages, audit: Audit, name: Str, row: Row) -> Text? {
  proved require audit.fits(packages)
  claim if result is some(twin) {
    @clashes(packages, audit.rule, name, row, twin)
  } else {
    every other: Text { not @clashes(packages, audit.rule, name, row, other) }
  }

  scope = audit.rule.scope
  if scope.covers(row) {
    return @kept.twin_of(name, _ => true)
      else packages.names.twin_of(name, other => not @deleted.has(other))
  }

  // Finding the shortlist compares scopes, which may be long, and most names have no twin.
  if @kept.twin_of(name, _ => true) is not none {
    written = candidates(@shortlist_for(scope), @kept, name)
    if written.twin_of(name, other => is_covered(@writes, scope, other)) is some(twin) {
      return twin
    }
  }

  committed = candidates(audit.shortlist, packages.names, name)
  committed.twin_of(
    name,
    other => not @writes.has(other) and scope.covers(packages.rows.get(other)),
  )
}

pub fn Draft.is_in_clash(self, packages: Packages, audit: Audit, name: Str) -> Bool {
  proved require audit.fits(packages), audit.rule.kind is :distinct_names
  claim result == @would_break(packages, audit.rule, name)

  @pending_row(packages, name) is some(row) and @clash_of(packages, audit, name, row) is not none
}

// The row is covered, and would take the place of one that isn't. The first tests save a lookup.
fn Draft.enters_scope(self, packages: Packages, scope: Scope, name: Str, row: Row) -> Bool {
  scope.has_clause() and scope.covers(row) and scope.is_entry(@pending_row(packages, name), row)
}

// With this row, the name would clash with the twin, and one of the two isn't a violator yet, in
// the table or with this draft.
pub spec fn Draft.is_new_clash(
  self,
  packages: Packages,
  rule: Rule,
  name: Str,
  row: Row,
  twin: Str,
) -> Bool {
  @clashes(packages, rule, name, row, twin)
    and not (@is_known_violator(packages, rule, name) and @is_known_violator(packages, rule, twin))
}

pub spec fn Draft.is_known_violator(self, packages: Packages, rule: Rule, name: Str) -> Bool {
  packages.breaks(rule, name) or @would_break(packages, rule, name)
}

// If this row would make a new violator by putting back a deleted name, or by bringing one into
// scope, returns a twin that it would clash with.
pub fn Draft.new_clash(self, packages: Packages, audit: Audit, name: Str, row: Row) -> Text? {
  proved require audit.fits(packages), audit.rule.kind is :distinct_names
  claim if result is some(twin) {
    @is_new_clash(packages, audit.rule, name, row, twin)
  } else if @writes.has(name) or packages.rows.has(name) {
    every twin: Text { not @is_new_clash(packages, audit.rule, name, row, twin) }
  }

  if not (@deletes(name) or @enters_scope(packages, audit.rule.scope, name, row)) { return none }
  twin = try @clash_of(packages, audit, name, row)
  if @is_in_clash(packages, audit, name) { return none }
  if not audit.is_violator(packages, name) { return twin }

  // If one twin is in a clash, they all are. So only one that the table lacks can be new to it.
  proof twins_break_together(packages, audit.rule, name)
  proof twins_would_break_together(self, packages, audit.rule, twin)
  if @is_in_clash(packages, audit, twin) { return none }
  if not packages.rows.has(twin) { return twin }
  @kept.twin_of(name, other => not packages.rows.has(other))
}

// The draft brings this committed package into scope, where it would be a new violator.
pub spec fn Draft.enters_clash(self, packages: Packages, rule: Rule, name: Str) -> Bool {
  @outcome(packages, name) is some(row)
    and rule.scope.is_entry(packages.rows.get(name), row)
    and @would_break(packages, rule, name)
    and not packages.breaks(rule, name)
}

// A write of this name or of a twin is older than the rule.
pub spec fn Draft.excuses_stem(self, rule_name: Str, name: Str) -> Bool {
  @is_excused(rule_name, name)
    or any twin: Text { are_twins(name, twin) and @is_excused(rule_name, twin) }
}

// Returns the stem of each write that's older than the rule.
pub fn Draft.excused_stems(self, rule_name: Str) -> Set<Text> {
  claim every name: Text { result.has(stem(name)) == @excuses_stem(rule_name, name) }

  var stems = Set<Text>()
  for name, write in @writes {
    invariant every key: Text {
      stems.has(key) == any other: Text {
        not _rest.has(other) and @is_excused(rule_name, other) and stem(other) == key
      }
    }

    if write.excused.has(rule_name) { stems.add(stem(name)) }
  }

  stems
}
