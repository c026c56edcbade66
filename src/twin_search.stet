// Finds the twin that a name would clash with, if some writes were committed. The writes may be a
// draft, or what an outline says of an earlier one. Each caller claims what the answer means.
import ./audits { Audit }
import ./packages { Packages }
import ./scopes { Scope }
import ./shortlists { candidates }

pub trait PendingWrites {
  has_write(self, name: Str) -> Bool
  has_delete(self, name: Str) -> Bool

  // A twin of the name that they write, and don't delete.
  kept_twin(self, name: Str) -> Text?

  // One of those whose row is covered.
  covered_twin(self, scope: Scope, name: Str) -> Text?
}

// `is_covered` is about the name's own row. A twin among the writes is given before a committed
// one.
pub fn clashing_twin(
  pending: any PendingWrites,
  packages: Packages,
  audit: Audit,
  name: Str,
  is_covered: Bool,
) -> Text? {
  if is_covered {
    return pending.kept_twin(name)
      else packages.names.twin_of(name, other => not pending.has_delete(other))
  }

  scope = audit.rule.scope
  if pending.covered_twin(scope, name) is some(twin) { return twin }
  committed = candidates(audit.shortlist, packages.names, name)
  committed.twin_of(
    name,
    other => not pending.has_write(other) and scope.covers(packages.rows.get(other)),
  )
}
