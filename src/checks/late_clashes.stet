// Catches a commit that makes a new clash which the writes from before the rule wouldn't have made.
part of checks

// Returns a name that would become a violator of distinct-names only through writes that are newer
// than the rule. A name that was put back may have added no violator at the time, thanks to a third
// twin that another transaction has since deleted.
pub fn late_clash_at_commit(transaction: Transaction, registry: Registry) -> Blocked? {
  proved require transaction.has_all_outlines(registry)
  claim if result is some(blocked) {
    is_new_violation(registry, transaction.draft, blocked)
      and is_within_scope(
        registry,
        transaction.draft,
        transaction.draft.writes.get(blocked.name)?.row,
        blocked,
      )
      and registry.audits.get(blocked.rule_name)?.rule is some(rule)
      and rule.kind is :distinct_names
      and transaction.drafts_before.get(blocked.rule_name) is some(earlier)
      and not earlier.would_break(registry.packages, rule, blocked.name)
  } else {
    has_no_late_clash(transaction, registry)
  }

  for rule_name, outline in transaction.outlines {
    audit = registry.audits.get(rule_name) else continue
    if audit.rule.kind is :distinct_names
        and first_late_clash(transaction.draft, outline, registry.packages, audit)
          is some((name, twin)) {
      return Blocked { name, rule_name, breach: :twin(twin) }
    }
  }

  none
}

// Returns such a name for one rule, and a twin that it would clash with.
fn first_late_clash(
  draft: Draft,
  outline: Outline,
  packages: Packages,
  audit: Audit,
) -> (Text, Text)? {
  proved require audit.fits(packages), audit.rule.kind is :distinct_names
  claim if result is some((name, twin)) {
    draft.writes.get(name)?.row is some(row)
      and draft.clashes(packages, audit.rule, name, row, twin)
  }

  claim every earlier: Draft {
    if outline.describes(earlier, audit.rule.scope, draft) {
      if result is some((name, _)) {
        is_in_late_clash(draft, earlier, packages, audit.rule, name)
      } else {
        every name, _ in draft.writes {
          not is_in_late_clash(draft, earlier, packages, audit.rule, name)
        }
      }
    }
  }

  // Most commits make no new violator, and so don't need the earlier names.
  if not draft.writes.any(
    (name, _) => twin_of_new_violator(draft, packages, audit, name) is not none
  ) {
    return none
  }

  earlier_names = outline.names(draft)
  for name, write in draft.writes {
    invariant every earlier: Draft {
      every other: Text {
        if outline.describes(earlier, audit.rule.scope, draft) and not _rest.has(other) {
          not is_in_late_clash(draft, earlier, packages, audit.rule, other)
        }
      }
    }

    twin = twin_of_new_violator(draft, packages, audit, name) else continue

    // If a package was there all along and isn't covered, a twin's write is to blame for any clash.
    was_there = not audit.rule.scope.covers(write.row)
      and packages.rows.has(name)
      and not earlier_names.deletes(name)
    if not was_there and not earlier_names.is_in_clash(packages, audit, name) {
      return (name, twin)
    }
  }

  none
}

// If the draft writes this name and makes it a new violator, returns a twin that it would clash
// with.
fn twin_of_new_violator(draft: Draft, packages: Packages, audit: Audit, name: Str) -> Text? {
  proved require audit.fits(packages), audit.rule.kind is :distinct_names
  claim (result is not none)
    == (draft.keeps(name)
      and draft.would_break(packages, audit.rule, name)
      and not packages.breaks(audit.rule, name))
  claim if result is some(twin) {
    draft.writes.get(name)?.row is some(row)
      and draft.clashes(packages, audit.rule, name, row, twin)
  }

  some(Write { row: some(row), .. }) = draft.writes.get(name) else return none
  if audit.is_violator(packages, name) { return none }
  draft.clash_of(packages, audit, name, row)
}

spec fn is_bystander(packages: Packages, earlier: Draft, rule: Rule, name: Str, row: Row) -> Bool {
  not rule.scope.covers(row) and packages.rows.has(name) and not earlier.deletes(name)
}

spec fn is_in_late_clash(
  draft: Draft,
  earlier: Draft,
  packages: Packages,
  rule: Rule,
  name: Str,
) -> Bool {
  draft.writes.get(name)?.row is some(row)
    and not is_bystander(packages, earlier, rule, name, row)
    and draft.would_break(packages, rule, name)
    and not earlier.is_known_violator(packages, rule, name)
}

pub spec fn has_no_late_clash(transaction: Transaction, registry: Registry) -> Bool {
  every rule_name, _ in transaction.outlines {
    if registry.audits.get(rule_name)?.rule is some(rule)
        and rule.kind is :distinct_names
        and transaction.drafts_before.get(rule_name) is some(earlier) {
      every name, _ in transaction.draft.writes {
        not is_in_late_clash(transaction.draft, earlier, registry.packages, rule, name)
      }
    }
  }
}
