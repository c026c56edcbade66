// Why it's enough to look at the twins that a write would clash with.
part of drafts

pub proof fn twins_would_break_together(draft: Draft, packages: Packages, rule: Rule, name: Text) {
  require rule.kind is :distinct_names
  claim every twin: Text {
    if are_twins(name, twin)
        and draft.outcome(packages, name) is not none
        and draft.outcome(packages, twin) is not none {
      draft.would_break(packages, rule, twin) == draft.would_break(packages, rule, name)
    }
  }
}

pub proof fn only_new_clashes_add_violators(
  draft: Draft,
  staged: Draft,
  packages: Packages,
  rule: Rule,
  name: Text,
  row: Row,
) {
  require rule.kind is :distinct_names, staged.is_after_put(draft, name, row)
  claim staged.is_no_worse(draft, packages, rule)
    == every twin: Text { not draft.is_new_clash(packages, rule, name, row, twin) }

  prove every other: Text {
    staged.outcome(packages, other)
      == if other == name { some(row) } else { draft.outcome(packages, other) }
  }
}
