// Why it's enough to look at the twins that a write would clash with.
part of drafts

pub proof fn twins_would_break_together(draft: Draft, packages: Packages, rule: Rule, name: Text) {
  require rule.kind is :distinct_names
  claim every twin: Text {
    if are_twins(name, twin)
        and draft.outcome(packages, name) is not none
        and draft.outcome(packages, twin) is not none {
      draft.would_break(packages, rule, twin) == draft.would_break(packages, rule, name)
    }
  }
}
