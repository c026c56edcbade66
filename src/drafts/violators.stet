// Which rows would break a rule if the draft were committed. checks.stet decides what's refused.
part of drafts

// With this row, the name would clash with `other` if the draft were committed.
pub spec fn Draft.clashes(
  self,
  packages: Packages,
  rule: Rule,
  name: Str,
  row: Row,
  other: Str,
) -> Bool {
  are_twins(name, other) and clash(rule.scope, row, @outcome(packages, other))
}

// Whether the row would break the rule if this draft were committed.
pub spec fn Draft.would_break(self, packages: Packages, rule: Rule, name: Str) -> Bool {
  @outcome(packages, name) is some(row) and match rule.kind {
    :each_row(_) => not rule.accepts(row)
    :distinct_names => any other: Text { @clashes(packages, rule, name, row, other) }
  }
}

pub spec fn Draft.is_known_violator(self, packages: Packages, rule: Rule, name: Str) -> Bool {
  packages.breaks(rule, name) or @would_break(packages, rule, name)
}

// Each row that would break the rule already breaks it, in the table or with the earlier draft.
pub spec fn Draft.adds_no_violator(self, earlier: Draft, packages: Packages, rule: Rule) -> Bool {
  every name: Text {
    if @would_break(packages, rule, name) {
      packages.breaks(rule, name) or earlier.would_break(packages, rule, name)
    }
  }
}

pub fn Draft.is_in_clash(self, packages: Packages, audit: Audit, name: Str) -> Bool {
  proved require audit.fits(packages), audit.rule.kind is :distinct_names
  claim result == @would_break(packages, audit.rule, name)

  @pending_row(packages, name) is some(row) and @clash_of(packages, audit, name, row) is not none
}

// Returns a twin that the name would clash with, if it were committed with this row and this draft.
pub fn Draft.clash_of(self, packages: Packages, audit: Audit, name: Str, row: Row) -> Text? {
  proved require audit.fits(packages)
  claim if result is some(twin) {
    @clashes(packages, audit.rule, name, row, twin)
  } else {
    every other: Text { not @clashes(packages, audit.rule, name, row, other) }
  }

  clashing_twin(self, packages, audit, name, audit.rule.scope.covers(row))
}

Draft is PendingWrites {
  // These two run for each twin, and a search of very many is a fifth slower unless they're inline.
  inline fn has_write(self, name: Str) -> Bool { @writes.has(name) }
  inline fn has_delete(self, name: Str) -> Bool { @deleted.has(name) }

  fn kept_twin(self, name: Str) -> Text? { @kept.twin_of(name, _ => true) }

  fn covered_twin(self, scope: Scope, name: Str) -> Text? {
    // Finding the shortlist compares scopes, which may be long, and most names have no twin.
    if @kept.twin_of(name, _ => true) is none { return none }
    written = candidates(@watches.shortlist_for(scope), @kept, name)
    written.twin_of(name, other => watches.is_covered(@writes, scope, other))
  }
}

// If one twin would be in a clash, they all would.
pub proof fn twins_would_break_together(draft: Draft, packages: Packages, rule: Rule, name: Text) {
  require rule.kind is :distinct_names
  claim every twin: Text {
    if are_twins(name, twin)
        and draft.outcome(packages, name) is not none
        and draft.outcome(packages, twin) is not none {
      draft.would_break(packages, rule, twin) == draft.would_break(packages, rule, name)
    }
  }
}
