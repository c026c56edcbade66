// The records of the log. Replaying them in order rebuilds a Registry.
import bytes { Bytes }
import ./audits { Progress }
import ./checks
import ./drafts { Draft, Write }
import ./policy { Rule }
import ./registry { Registry, has_same_scans, matching_violators }

part proofs/changes

const rows_per_checkpoint_record = 1000

pub type Change =
  | committed(writes: Map<Text, Write>)
  | rule_added(rule_name: Text, rule: Rule)
  | rule_dropped(rule_name: Text)
  | scanned(rule_name: Text, goal: Progress, found: List<Text>)

pub Change is Bytes { is_saved = true }

// This change can be made to `was`, and is all that sets `now` apart from it. The lists aren't
// mentioned, since they follow from the rows and the scans' places.
pub spec fn Change.leads(self, was: Registry, now: Registry) -> Bool {
  match self {
    :committed(writes) => any draft: Draft { draft.writes == writes and is_commit(draft, was, now) }
    :rule_added(rule_name, rule) => changes_only_rule(rule_name, was, now)
      and not was.audits.has(rule_name)
      and now.audits.get(rule_name)?.rule == rule
      and now.audits.get(rule_name)?.progress == :unstarted
    :rule_dropped(rule_name) => changes_only_rule(rule_name, was, now)
      and was.audits.has(rule_name)
      and not now.audits.has(rule_name)
    :scanned(rule_name, goal, found) => changes_only_rule(rule_name, was, now)
      and was.audits.get(rule_name) is some(audit)
      and audit.progress.is_before(goal)
      and audit.finds(was.packages, goal, found)
      and now.audits.get(rule_name)?.rule == audit.rule
      and now.audits.get(rule_name)?.progress == goal
  }
}

pub spec fn is_commit(draft: Draft, was: Registry, now: Registry) -> Bool {
  checks.permits_all(was, draft) and has_same_scans(now.audits, was.audits) and every name: Text {
    now.packages.rows.get(name) == draft.outcome(was.packages, name)
  }
}

spec fn changes_only_rule(rule_name: Str, was: Registry, now: Registry) -> Bool {
  identical(now.packages, was.packages) and now.keeps_other_rules(was, rule_name)
}

// There's nothing to save but this change, or nothing at all if there's none.
pub spec fn is_whole_change(change: Change?, was: Registry, now: Registry) -> Bool {
  if change is some(made) { made.leads(was, now) } else { identical(now, was) }
}

// Applies one record, and returns false if it can't have followed the ones before it. It goes
// through the same methods as the change did at first, so a saved list is never taken on trust.
pub fn replay(edit registry: Registry, record: [u8]) -> Bool {
  // A change that's been saved does the same to a copy of the registry as it did to the original.
  claim every saved: Change {
    every was: Registry {
      every now: Registry {
        if bytes.spells(record, saved) and saved.leads(was, now) and (old registry).matches(was) {
          result and registry.matches(now)
        }
      }
    }
  }

  change = bytes.try_decode<Change>(record) else return false
  spec before = registry
  spec decoded = change
  is_applied = apply(edit registry, change)
  prove every was: Registry {
    every now: Registry {
      if decoded.leads(was, now) and before.matches(was) { is_applied and registry.matches(now) }
    }
  } by {
    fits_a_copy(decoded, was, now, before)
    leads_to_a_copy(decoded, was, now, before, registry)
  }

  is_applied
}

fn apply(edit registry: Registry, take change: Change) -> Bool {
  claim if (old change).fits(old registry) { result }
  claim if result { (old change).leads(old registry, registry) }

  match take change {
    :committed(writes) => {
      draft = registry.watched(Draft.of(writes))
      prove old change is :committed(saved) and draft.writes == saved
      registry.commit(draft) catch _ { return false }
    }
    :rule_added(rule_name, rule) => {
      if registry.audits.has(rule_name) { return false }
      registry.add_rule(rule_name, rule)
    }
    :rule_dropped(rule_name) => {
      if not registry.audits.has(rule_name) { return false }
      registry.drop_rule(rule_name)
    }
    :scanned(rule_name, goal, found) => {
      audit = registry.audits.get(rule_name) else return false
      if not audit.progress.is_before(goal) { return false }
      violators = registry.scan(rule_name, goal)
      prove if (old change).fits(old registry) { violators == found } by {
        prove every name: Text { violators.has(name) == found.has(name) }
        same_members_sorted(violators, found, (a, b) => a < b)
      }

      return violators == found
    }
  }

  true
}

spec fn Change.fits(self, registry: Registry) -> Bool {
  match self {
    :committed(writes) => every draft: Draft {
      draft.writes != writes or checks.permits_all(registry, draft)
    }
    :rule_added(rule_name, _) => not registry.audits.has(rule_name)
    :rule_dropped(rule_name) => registry.audits.has(rule_name)
    :scanned(rule_name, goal, found) => registry.audits.get(rule_name) is some(audit)
      and audit.progress.is_before(goal)
      and audit.finds(registry.packages, goal, found)
  }
}

// Gives `put` a short history that ends in this registry. The rows come first, since the rules
// would refuse the old violators.
pub fn write_checkpoint(registry: Registry, put: fn([u8])) {
  var writes = Map<Text, Write>()
  for (name, row) in registry.packages.rows.pairs() {
    writes[name] = Write { row }
    if writes.size == rows_per_checkpoint_record {
      put(bytes.encode(Change.committed(replace(edit writes, Map()))))
    }
  }

  if not writes.is_empty() { put(bytes.encode(Change.committed(writes))) }

  for rule_name, audit in registry.audits {
    put(bytes.encode(Change.rule_added(rule_name, audit.rule)))
    if audit.progress is :unstarted { continue }
    put(bytes.encode(Change.scanned(rule_name, audit.progress, audit.violators.keys().sorted())))
  }
}
