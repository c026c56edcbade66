// The checks that refuse a write or a commit for breaking a rule. They run in this order, and the
// first to find something gives the refusal. Database looks for a conflict before any of them.
//
// At a write (`at_write`):
// 1. `new_violator_at_any_stage`: its row would be a violator that the table doesn't have.
// 2. `clashing_edit_at_write`: it makes a violator by putting back a name that the transaction has
//    deleted, or by bringing one into scope.
// 3. `worse_edit_at_write`: it makes an old violator of `at-least` or `only` worse.
//
// At a commit, since other commits may have come in between:
// 4. `late_clash_at_commit`: it makes a clash that its writes from before the rule wouldn't have.
//
// Then, and whenever that commit is replayed, for each write in turn (`at_commit_and_replay`):
// 5. `new_violator_at_any_stage` again.
// 6. `clashing_entries_at_commit_and_replay`: it brings a committed package into scope, where that
//    would be a new violator.
//
// A replay can't run 2, 3 or 4. They look at the transaction's earlier writes, and a record has
// only the last write of each name. An earlier build may also have saved what they'd refuse.
import ./audits { Audit }
import ./drafts { Draft, Write }
import ./names { are_twins }
import ./outlines { Outline }
import ./packages { Packages, twins_break_together }
import ./policy { Rule, stem }
import ./registry { Registry }
import ./rows { Row }
import ./scopes { Scope }
import ./transactions { Transaction }

part checks/new_violators, checks/clashing_edits, checks/worse_edits
part checks/late_clashes, checks/clashing_entries
part proofs/checks

// Why a write breaks a rule.
pub type Breach = bad_row | worse_row | twin(Text)

// A write that would have added a violation, or made one worse.
pub data Blocked { name: Text, rule_name: Text, breach: Breach }

// Judges a write that's about to join the draft. Database.write has the claims about why it may be
// refused.
pub fn at_write(registry: Registry, draft: Draft, name: Str, write: Write) -> Blocked? {
  claim if result is none { permits(registry, draft, name, write) }
  claim if result is none
      and write.row is some(row)
      and (draft.writes.has(name) or registry.packages.rows.has(name)) {
    every _, audit in registry.audits {
      every twin: Text {
        audit.rule.kind is not :distinct_names
          or not is_new_clash(draft, registry.packages, audit.rule, name, row, twin)
      }
    }
  }

  claim if result is none and write.row is some(row) {
    every rule_name: Text { not worsens(registry, draft, name, row, rule_name) }
  }

  row = try write.row
  new_violator_at_any_stage(registry, draft, name, write)
    else clashing_edit_at_write(registry, draft, name, row)
    else worse_edit_at_write(registry, draft, name, row)
}

// Judges a whole draft against the table as it is now.
pub fn at_commit_and_replay(registry: Registry, draft: Draft) -> Blocked? {
  claim (result is none) == permits_all(registry, draft)
  claim if result is some(blocked) { is_new_violation(registry, draft, blocked) }

  // Entries are found a rule at a time, so that each rule's excuses are only gathered once. But a
  // refusal names the first bad write, whichever check finds it, so an entry waits for its turn.
  entries = clashing_entries_at_commit_and_replay(registry, draft)
  for name, write in draft.writes {
    invariant every entry in entries { _rest.has(entry.name) }

    if new_violator_at_any_stage(registry, draft, name, write) is some(blocked) { return blocked }
    if entries.first_where(entry => entry.name == name) is some(blocked) { return blocked }
  }

  prove entries.first() is none
  none
}

pub spec fn permits_all(registry: Registry, draft: Draft) -> Bool {
  every name, write in draft.writes {
    permits(registry, draft, name, write) and permits_entry(registry, draft, name)
  }
}

pub spec fn is_new_violation(registry: Registry, draft: Draft, blocked: Blocked) -> Bool {
  registry.audits.get(blocked.rule_name) is some(audit)
    and draft.would_break(registry.packages, audit.rule, blocked.name)
    and not registry.packages.breaks(audit.rule, blocked.name)
}

// Under the rule that the refusal names, this row would be a violator that the table doesn't have,
// or writing it would make one of another row.
pub spec fn justifies(
  registry: Registry,
  draft: Draft,
  name: Str,
  row: Row,
  blocked: Blocked,
) -> Bool {
  audit = registry.audits.get(blocked.rule_name) else return false
  blocked.name == name and every staged: Draft {
    if staged.is_after_put(draft, name, row) {
      is_new_violation(registry, staged, blocked)
        or not staged.adds_no_violator(draft, registry.packages, audit.rule)
    }
  }
}

// This version is covered, or the rule is distinct-names and the name would have a covered twin.
spec fn is_in_reach(draft: Draft, packages: Packages, rule: Rule, name: Str, row: Row) -> Bool {
  rule.scope.covers(row)
    or (rule.kind is :distinct_names and any twin: Text {
      are_twins(name, twin) and rule.scope.covers(draft.outcome(packages, twin))
    })
}

// The rule that the refusal names reaches this row, which would clash with any twin that it names.
pub spec fn is_within_scope(registry: Registry, draft: Draft, row: Row?, blocked: Blocked) -> Bool {
  opaque
  rule = registry.audits.get(blocked.rule_name)?.rule else return false
  row is some(refused)
    and is_in_reach(draft, registry.packages, rule, blocked.name, refused)
    and if blocked.breach is :twin(twin) {
      draft.clashes(registry.packages, rule, blocked.name, refused, twin)
    }
}
