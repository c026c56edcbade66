// Catches a commit that brings a committed package into scope, where it would be in a new clash.
part of checks

// Returns the first such package for each rule that has one. Its write passed when it was made, but
// another commit may have added a twin since, or fixed a clash.
fn clashing_entries_at_commit_and_replay(registry: Registry, draft: Draft) -> List<Blocked> {
  claim every blocked in result { is_bad_entry(registry, draft, blocked) }
  claim if result.is_empty() {
    every name: Text { permits_entry(registry, draft, name) }
  }

  registry.audits.filter_map((rule_name, _) => first_clashing_entry(registry, draft, rule_name))
}

fn first_clashing_entry(registry: Registry, draft: Draft, rule_name: Str) -> Blocked? {
  require registry.audits.has(rule_name)
  claim if result is some(blocked) {
    is_bad_entry(registry, draft, blocked)
  } else {
    every name: Text { not forbids_entry(registry, draft, name, rule_name) }
  }

  audit = registry.audits[rule_name]
  if not audit.rule.spares_twins() { return none }

  excused = if audit.progress is :unstarted { draft.excused_stems(rule_name) } else { Set<Text>() }
  for name, write in draft.writes {
    row = write.row else continue
    if audit.rule.scope.covers(row)  // This saves a lookup.
        and audit.rule.scope.is_entry(registry.packages.rows.get(name), row)
        and not excused.has(stem(name))
        and not audit.is_violator(registry.packages, name)
        and draft.clash_of(registry.packages, audit, name, row) is some(twin) {
      return Blocked { name, rule_name, breach: :twin(twin) }
    }
  }

  none
}

spec fn is_bad_entry(registry: Registry, draft: Draft, blocked: Blocked) -> Bool {
  draft.writes.get(blocked.name) is some(write)
    and is_within_scope(registry, draft, write.row, blocked)
    and is_new_violation(registry, draft, blocked)
    and forbids_entry(registry, draft, blocked.name, blocked.rule_name)
}

pub spec fn permits_entry(registry: Registry, draft: Draft, name: Str) -> Bool {
  opaque
  every rule_name, _ in registry.audits { not forbids_entry(registry, draft, name, rule_name) }
}

pub spec fn forbids_entry(registry: Registry, draft: Draft, name: Str, rule_name: Str) -> Bool {
  registry.audits.get(rule_name) is some(audit)
    and audit.rule.kind is :distinct_names
    and enters_clash(draft, registry.packages, audit.rule, name)
    and not (audit.progress is :unstarted and draft.excuses_stem(rule_name, name))
}

// The draft brings this committed package into scope, where it would be a new violator.
pub spec fn enters_clash(draft: Draft, packages: Packages, rule: Rule, name: Str) -> Bool {
  draft.outcome(packages, name) is some(row)
    and rule.scope.is_entry(packages.rows.get(name), row)
    and draft.would_break(packages, rule, name)
    and not packages.breaks(rule, name)
}
