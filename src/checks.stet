// The checks that refuse a write or a commit for breaking a rule.
import ./audits { Audit }
import ./drafts { Breach, Draft, Write }
import ./names { are_twins }
import ./packages { twins_break_together }
import ./policy { stem }
import ./registry { Registry }
import ./rows { Row }

part checks/new_violators, checks/renewed_clashes, checks/worse_edits, checks/scope_entries
part proofs/checks

// A write that would have added a violation, or made one worse.
pub data Blocked { name: Text, rule_name: Text, breach: Breach }

pub spec fn permits_all(registry: Registry, draft: Draft) -> Bool {
  every name, write in draft.writes {
    permits(registry, draft, name, write) and permits_entry(registry, draft, name)
  }
}

pub spec fn is_new_violation(registry: Registry, draft: Draft, blocked: Blocked) -> Bool {
  registry.audits.get(blocked.rule_name) is some(audit)
    and draft.would_break(registry.packages, audit.rule, blocked.name)
    and not registry.packages.breaks(audit.rule, blocked.name)
}

// Under the rule that the refusal names, this row would be a violator that the table doesn't have,
// or writing it would make one of another row.
pub spec fn justifies(
  registry: Registry,
  draft: Draft,
  name: Str,
  row: Row,
  blocked: Blocked,
) -> Bool {
  audit = registry.audits.get(blocked.rule_name) else return false
  blocked.name == name and every staged: Draft {
    if staged.is_after_put(draft, name, row) {
      is_new_violation(registry, staged, blocked)
        or not staged.is_no_worse(draft, registry.packages, audit.rule)
    }
  }
}

// The rule that the refusal names reaches this row, which would clash with any twin that it names.
pub spec fn is_within_scope(registry: Registry, draft: Draft, row: Row?, blocked: Blocked) -> Bool {
  opaque
  rule = registry.audits.get(blocked.rule_name)?.rule else return false
  row is some(refused)
    and draft.is_in_reach(registry.packages, rule, blocked.name, refused)
    and if blocked.breach is :twin(twin) {
      draft.clashes(registry.packages, rule, blocked.name, refused, twin)
    }
}
