// The checks that refuse a write or a commit for breaking a rule.
import ./audits { Audit }
import ./drafts { Draft, Write }
import ./names { are_twins }
import ./outlines { Outline }
import ./packages { Packages, twins_break_together }
import ./policy { Rule, stem }
import ./registry { Registry }
import ./rows { Row }
import ./scopes { Scope }
import ./transactions { Transaction }

part checks/new_violators, checks/renewed_clashes, checks/worse_edits
part checks/late_clashes, checks/scope_entries
part proofs/checks

// Why a write breaks a rule.
pub type Breach = bad_row | worse_row | twin(Text)

// A write that would have added a violation, or made one worse.
pub data Blocked { name: Text, rule_name: Text, breach: Breach }

pub spec fn permits_all(registry: Registry, draft: Draft) -> Bool {
  every name, write in draft.writes {
    permits(registry, draft, name, write) and permits_entry(registry, draft, name)
  }
}

pub spec fn is_new_violation(registry: Registry, draft: Draft, blocked: Blocked) -> Bool {
  registry.audits.get(blocked.rule_name) is some(audit)
    and draft.would_break(registry.packages, audit.rule, blocked.name)
    and not registry.packages.breaks(audit.rule, blocked.name)
}

// Under the rule that the refusal names, this row would be a violator that the table doesn't have,
// or writing it would make one of another row.
pub spec fn justifies(
  registry: Registry,
  draft: Draft,
  name: Str,
  row: Row,
  blocked: Blocked,
) -> Bool {
  audit = registry.audits.get(blocked.rule_name) else return false
  blocked.name == name and every staged: Draft {
    if staged.is_after_put(draft, name, row) {
      is_new_violation(registry, staged, blocked)
        or not staged.is_no_worse(draft, registry.packages, audit.rule)
    }
  }
}

// This version is covered, or the rule is distinct-names and the name would have a covered twin.
spec fn is_in_reach(draft: Draft, packages: Packages, rule: Rule, name: Str, row: Row) -> Bool {
  rule.scope.covers(row)
    or (rule.kind is :distinct_names and any twin: Text {
      are_twins(name, twin) and rule.scope.covers(draft.outcome(packages, twin))
    })
}

// The rule that the refusal names reaches this row, which would clash with any twin that it names.
pub spec fn is_within_scope(registry: Registry, draft: Draft, row: Row?, blocked: Blocked) -> Bool {
  opaque
  rule = registry.audits.get(blocked.rule_name)?.rule else return false
  row is some(refused)
    and is_in_reach(draft, registry.packages, rule, blocked.name, refused)
    and if blocked.breach is :twin(twin) {
      draft.clashes(registry.packages, rule, blocked.name, refused, twin)
    }
}
