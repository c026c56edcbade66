// Why a change does the same to any two registries that match.
part of changes

proof fn fits_a_copy(change: Change, was: Registry, now: Registry, before: Registry) {
  require change.leads(was, now), before.matches(was)
  claim change.fits(before)

  if change is :committed(writes) {
    prove every draft: Draft {
      every original: Draft {
        if draft.writes == writes
            and original.writes == writes
            and checks.permits_all(was, original) {
          checks.permits_all(before, draft)
        }
      }
    } by {
      permits_a_copy(was, original, before, draft)
    }
  }

  if change is :scanned(rule_name, _, _) {
    // The same rows have the same violators, so the scan finds the same ones.
    matching_violators(before, was, was.audits[rule_name].rule)
  }
}

proof fn permits_a_copy(was: Registry, original: Draft, before: Registry, draft: Draft) {
  require before.matches(was), checks.permits_all(was, original)
  require every name: Text { draft.writes.get(name) == original.writes.get(name) }
  claim checks.permits_all(before, draft)

  prove every name: Text {
    draft.outcome(before.packages, name) == original.outcome(was.packages, name)
  }

  prove every name, write in draft.writes { checks.permits(before, draft, name, write) } by {
    prove checks.permits(was, original, name, write)
  }

  prove every name, _ in draft.writes { checks.permits_entry(before, draft, name) } by {
    prove checks.permits_entry(was, original, name)
    prove every rule: Rule {
      checks.enters_clash(draft, before.packages, rule, name)
        == checks.enters_clash(original, was.packages, rule, name)
    }
  }
}

proof fn leads_to_a_copy(
  change: Change,
  was: Registry,
  now: Registry,
  before: Registry,
  after: Registry,
) {
  require change.leads(was, now), change.leads(before, after), before.matches(was)
  claim after.matches(now)
}
