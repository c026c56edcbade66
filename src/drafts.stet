// The writes that a transaction has made but not committed.
import bytes { Bytes }
import ./audits { Audit }
import ./names { NameIndex, are_twins }
import ./packages { Packages, clash }
import ./policy { Rule, stem }
import ./rows { Row }
import ./scopes { Scope }
import ./shortlists { candidates }
import ./twin_search { PendingWrites, clashing_twin }
import ./watches { Watches }

part drafts/excuses, drafts/violators

pub data Write {
  row: Row?,                 // This is none for a delete.
  excused: List<Text> = [],  // The rules that were added after this write was made.
}

pub Write is Bytes

// `kept` and `deleted` split the names in `writes`, so that finding a twin needs no search.
pub type Draft {
  pub readonly writes: Map<Text, Write>,
  pub readonly kept: NameIndex,
  deleted: Set<Text>,
  watches: Watches,
}
  claim every name: Text {
    @kept.has(name) == (@writes.get(name) is some(write) and write.row is not none)
  }
  claim every name: Text {
    @deleted.has(name) == (@writes.get(name) is some(write) and write.row is none)
  }
  claim @watches.fit(@writes)

pub fn Draft.new() -> Draft {
  claim result.writes.is_empty()

  Draft { writes: Map(), kept: NameIndex.new(), deleted: Set(), watches: Watches.new() }
}

pub fn Draft.of(take writes: Map<Text, Write>) -> Draft {
  claim every name: Text { result.writes.get(name) == (old writes).get(name) }

  var draft = Draft.new()
  for (name, write) in writes.into_list() { draft.stage(name, write) }
  draft
}

pub spec fn Draft.keeps(self, name: Str) -> Bool {
  @writes.get(name) is some(write) and write.row is not none
}

pub fn Draft.deletes(self, name: Str) -> Bool {
  @writes.get(name) is some(write) and write.row is none
}

// The row that the table would have if this draft were committed.
pub spec fn Draft.outcome(self, packages: Packages, name: Str) -> Row? {
  if @writes.get(name) is some(write) { write.row } else { packages.rows.get(name) }
}

pub fn Draft.pending_row(self, packages: Packages, name: Str) -> read Row? {
  claim result == @outcome(packages, name)

  if @writes.get(name) is some(write) { write.row } else { packages.rows.get(name) }
}

pub spec fn Draft.is_after_put(self, earlier: Draft, name: Str, row: Row) -> Bool {
  @writes.get(name) is some(write) and write.row == row and every other: Text {
    other == name or @writes.get(other) == earlier.writes.get(other)
  }
}

// Both drafts write and delete the same rows, though their excuses may differ.
pub spec fn Draft.has_same_rows(self, other: Draft) -> Bool {
  every name: Text {
    @writes.has(name) == other.writes.has(name)
      and @writes.get(name)?.row == other.writes.get(name)?.row
  }
}

// Each name is still where it was among the writes, and any new ones come after them.
pub spec fn Draft.keeps_places(self, earlier: Draft) -> Bool {
  earlier.writes.size <= @writes.size and every name: Text {
    if earlier.writes.has(name) {
      @writes.position(name) == earlier.writes.position(name)
    } else if @writes.position(name) is some(at) {
      at >= earlier.writes.size
    }
  }
}

// Replaces any earlier write of the same name.
pub fn Draft.stage(edit self, name: Str, take write: Write) {
  claim @keeps_places(old self)
  claim @writes.get(name) == old write
  claim every other: Text {
    other == name or @writes.get(other) == (old @writes).get(other)
  }

  if write.row is none {
    @kept.remove(name)
    @deleted.add(name)
  } else {
    @kept.add(name)
    @deleted.swap_remove(name)
  }

  @writes[name] = write
  @watches.follow_write(@writes, @kept, name)
}

// Starts a shortlist of the writes that the rule covers, if it needs one. That only affects speed,
// and which of many twins a refusal names.
pub fn Draft.watch(edit self, rule: Rule) {
  claim identical(@writes, old @writes)

  if rule.spares_twins() { @watches.start(@writes, @kept, rule.scope) }
}

// Notes that no rule has this scope any more.
pub fn Draft.unwatch(edit self, scope: Scope) {
  claim identical(@writes, old @writes)

  @watches.retire(scope)
}
