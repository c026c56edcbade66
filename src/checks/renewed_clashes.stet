// Catches a write that puts back a deleted name, or brings one into scope, and so makes a violator.
part of checks

// Returns a rule that would gain a violator if the draft put back a name that it has deleted, or
// brought one into scope. `blocker` can't find that, since it sees only an edit of a known name.
pub fn clash_blocker(registry: Registry, draft: Draft, name: Str, row: Row) -> Blocked? {
  claim if result is some(blocked) { is_within_scope(registry, draft, row, blocked) }
  claim if result is none and (draft.writes.has(name) or registry.packages.rows.has(name)) {
    every _, audit in registry.audits {
      every twin: Text {
        audit.rule.kind is not :distinct_names
          or not draft.is_new_clash(registry.packages, audit.rule, name, row, twin)
      }
    }
  }

  claim if result is some(blocked) {
    blocked.breach is :twin(_)
      and registry.audits.get(blocked.rule_name)?.rule.kind == :distinct_names
      and justifies(registry, draft, name, row, blocked)
  }

  for rule_name, audit in registry.audits {
    if audit.rule.kind is :distinct_names
        and draft.new_clash(registry.packages, audit, name, row) is some(twin) {
      prove every staged: Draft {
        if staged.is_after_put(draft, name, row) {
          not staged.is_no_worse(draft, registry.packages, audit.rule)
        }
      } by {
        drafts.only_new_clashes_add_violators(
          draft, staged, registry.packages, audit.rule, name, row,
        )
      }

      return Blocked { name, rule_name, breach: :twin(twin) }
    }
  }

  none
}
