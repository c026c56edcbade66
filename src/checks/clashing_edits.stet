// Catches a write that puts back a deleted name, or brings one into scope, and so makes a violator.
part of checks

// Returns a rule that would gain a violator if the draft put back a name that it has deleted, or
// brought one into scope. The check for new violators sees only an edit of a known name there.
fn clashing_edit_at_write(registry: Registry, draft: Draft, name: Str, row: Row) -> Blocked? {
  claim if result is some(blocked) { is_within_scope(registry, draft, row, blocked) }
  claim if result is none and (draft.writes.has(name) or registry.packages.rows.has(name)) {
    every _, audit in registry.audits {
      every twin: Text {
        audit.rule.kind is not :distinct_names
          or not is_new_clash(draft, registry.packages, audit.rule, name, row, twin)
      }
    }
  }

  claim if result is some(blocked) {
    blocked.breach is :twin(_)
      and registry.audits.get(blocked.rule_name)?.rule.kind == :distinct_names
      and justifies(registry, draft, name, row, blocked)
  }

  for rule_name, audit in registry.audits {
    if audit.rule.kind is :distinct_names
        and twin_of_clashing_edit(draft, registry.packages, audit, name, row) is some(twin) {
      prove every staged: Draft {
        if staged.is_after_put(draft, name, row) {
          not staged.adds_no_violator(draft, registry.packages, audit.rule)
        }
      } by {
        only_new_clashes_add_violators(draft, staged, registry.packages, audit.rule, name, row)
      }

      return Blocked { name, rule_name, breach: :twin(twin) }
    }
  }

  none
}

// If this row would make a new violator by putting back a deleted name, or by bringing one into
// scope, returns a twin that it would clash with.
fn twin_of_clashing_edit(
  draft: Draft,
  packages: Packages,
  audit: Audit,
  name: Str,
  row: Row,
) -> Text? {
  proved require audit.fits(packages), audit.rule.kind is :distinct_names
  claim if result is some(twin) {
    is_new_clash(draft, packages, audit.rule, name, row, twin)
  } else if draft.writes.has(name) or packages.rows.has(name) {
    every twin: Text {
      not is_new_clash(draft, packages, audit.rule, name, row, twin)
    }
  }

  if not (draft.deletes(name) or enters_scope(draft, packages, audit.rule.scope, name, row)) {
    return none
  }

  twin = try draft.clash_of(packages, audit, name, row)
  if draft.is_in_clash(packages, audit, name) { return none }
  if not audit.is_violator(packages, name) { return twin }

  // If one twin is in a clash, they all are. So only one that the table lacks can be new to it.
  proof twins_break_together(packages, audit.rule, name)
  proof drafts.twins_would_break_together(draft, packages, audit.rule, twin)
  if draft.is_in_clash(packages, audit, twin) { return none }
  if not packages.rows.has(twin) { return twin }
  draft.kept.twin_of(name, other => not packages.rows.has(other))
}

// The row is covered, and would take the place of one that isn't. The first tests save a lookup.
fn enters_scope(draft: Draft, packages: Packages, scope: Scope, name: Str, row: Row) -> Bool {
  scope.has_clause()
    and scope.covers(row)
    and scope.is_entry(draft.pending_row(packages, name), row)
}

// With this row, the name would clash with the twin, and one of the two isn't a violator yet, in
// the table or with this draft.
pub spec fn is_new_clash(
  draft: Draft,
  packages: Packages,
  rule: Rule,
  name: Str,
  row: Row,
  twin: Str,
) -> Bool {
  draft.clashes(packages, rule, name, row, twin)
    and not (draft.is_known_violator(packages, rule, name)
      and draft.is_known_violator(packages, rule, twin))
}
