// What a distinct-names rule needs to know of a draft as it was when the rule was added.
import ./audits { Audit }
import ./drafts { Draft, Write }
import ./names { NameIndex }
import ./packages { Packages }
import ./scopes { Scope }
import ./twin_search { PendingWrites, clashing_twin }

type Mark = deleted | uncovered | covered

// It takes a byte for each write. The names aren't kept, since a draft never loses or moves one.
pub type Outline { marks: List<Mark> = [] }

fn mark_of(write: Write, scope: Scope) -> Mark {
  if write.row is none { :deleted } else if scope.covers(write.row) { :covered } else { :uncovered }
}

// This is the outline of `earlier`, which has since grown into `draft`.
pub spec fn Outline.describes(self, earlier: Draft, scope: Scope, draft: Draft) -> Bool {
  @marks.size <= draft.writes.size and every name: Text {
    @mark(draft, name) == earlier.writes.get(name).map(write => mark_of(write, scope))
  }
}

fn Outline.mark(self, draft: Draft, name: Str) -> Mark? {
  @marks.get(try draft.writes.position(name))
}

pub fn Outline.empty() -> Outline { Outline {} }

pub fn Outline.of(draft: Draft, scope: Scope) -> Outline {
  claim result.describes(draft, scope, draft)

  Outline { marks: draft.writes.map((_, write) => mark_of(write, scope)) }
}

// The earlier draft's names, indexed again. That's about as large as the draft, so it isn't kept.
pub type EarlierNames { kept: NameIndex, covered: NameIndex, deleted: Set<Text> }

pub spec fn EarlierNames.are_of(self, earlier: Draft, scope: Scope) -> Bool {
  every name: Text {
    @kept.has(name) == earlier.keeps(name)
      and @covered.has(name) == scope.covers(earlier.writes.get(name)?.row)
      and @deleted.has(name) == earlier.deletes(name)
  }
}

pub fn Outline.names(self, draft: Draft) -> EarlierNames {
  claim every earlier: Draft {
    every scope: Scope {
      if @describes(earlier, scope, draft) { result.are_of(earlier, scope) }
    }
  }

  var kept = NameIndex.new(), covered = NameIndex.new(), deleted = Set<Text>()
  for name, _ in draft.writes {
    invariant every other: Text {
      kept.has(other)
          == (not _rest.has(other) and @mark(draft, other) is some(:covered | :uncovered))
        and covered.has(other) == (not _rest.has(other) and @mark(draft, other) == :covered)
        and deleted.has(other) == (not _rest.has(other) and @mark(draft, other) == :deleted)
    }

    mark = @mark(draft, name) else continue
    if mark is :deleted { deleted.add(name) } else { kept.add(name) }
    if mark is :covered { covered.add(name) }
  }

  EarlierNames { kept, covered, deleted }
}

pub fn EarlierNames.deletes(self, name: Str) -> Bool { @deleted.has(name) }

EarlierNames is PendingWrites {
  fn has_write(self, name: Str) -> Bool { @kept.has(name) or @deleted.has(name) }
  fn has_delete(self, name: Str) -> Bool { @deleted.has(name) }
  fn kept_twin(self, name: Str) -> Text? { @kept.twin_of(name, _ => true) }

  // An outline is only ever asked about the scope that it was made for.
  fn covered_twin(self, _scope: Scope, name: Str) -> Text? { @covered.twin_of(name, _ => true) }
}

// Whether the name would be in a clash if the earlier draft were committed now.
pub fn EarlierNames.is_in_clash(self, packages: Packages, audit: Audit, name: Str) -> Bool {
  proved require audit.fits(packages), audit.rule.kind is :distinct_names
  claim every earlier: Draft {
    if @are_of(earlier, audit.rule.scope) {
      result == earlier.would_break(packages, audit.rule, name)
    }
  }

  if @deleted.has(name) { return false }
  is_covered = if @kept.has(name) {
    @covered.has(name)
  } else {
    audit.rule.scope.covers(packages.rows.get(name) else return false)
  }

  clashing_twin(self, packages, audit, name, is_covered) is not none
}
