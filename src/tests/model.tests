// A slow and obvious engine, written from the rules in README.md and NOTES.md. It calls nothing of
// the real one. Each transaction copies the whole table, and violations are worked out afresh.

pub table Name | text: Str | letters: Str {
  dash         | "a-b"     | "ab"
  dot          | "a.b"     | "ab"
  underscore   | "a_b"     | "ab"
  bare         | "cd"      | "cd"
  marked       | "cd!"     | "cd"
  alone        | "e"       | "e"
}

pub table Maintainers | values: Str {
  nobody              | ""
  ann                 | "ann"
  bob                 | "bob"
  both                | "ann,bob"
}

pub table License | values: Str {
  missing         | ""
  mit             | "MIT"
  dual            | "GPL,MIT"
  sspl            | "SSPL"
  copyleft        | "GPL,SSPL"
}

pub table Tags | values: Str {
  untagged     | ""
  core         | "core"
  legacy       | "legacy"
  both         | "core,legacy"
}

pub table Scope | clauses: Str {
  everything    | ""
  core          | "where tags=core,top"
  current       | "unless tags=legacy"
  current_core  | "where tags=core unless tags=gone,legacy"
}

pub table Kind | definition: Str {
  names        | "distinct-names"
  two          | "at-least 2 maintainers"
  licensed     | "at-least 1 license"
  permissive   | "only license BSD,MIT"
}

pub type RuleName = first | second
pub type Session = ann | bob | cy
pub type Batch = Int where 1 <= it <= 3
pub data Package { maintainers: Maintainers, license: License, tags: Tags = :untagged }
pub data Policy { kind: Kind, scope: Scope = :everything }
pub type Table = Map<Name, Package>

pub type Write =
  | put(Package)
  | set_maintainers(Maintainers)
  | set_license(License)
  | set_tags(Tags)
  | delete

pub type Step =
  | begin(Session)
  | commit(Session)
  | rollback(Session)
  | write(Session, Name, Write)
  | rename(Session, Name, Name)
  | add_rule(RuleName, Policy)
  | drop_rule(RuleName)
  | scan(RuleName, Batch)
  | finish(RuleName, Batch)
  | restart

pub data Transaction {
  view: Table,
  written: Set<Name> = Set(),
  written_by_others: Set<Name> = Set(),
  older_than: Set<RuleName> = Set(),
  old_writes: Set<(RuleName, Name)> = Set(),  // The writes that count as older than a rule.

  // What it had written when each rule was added. A delete has no package.
  written_before: Map<RuleName, List<(Name, Package?)>> = Map(),
}

pub data Rule { policy: Policy, passed: Set<Name> = Set(), is_scanned: Bool = false }

pub data Model {
  rows: Table = Map(),
  rules: Map<RuleName, Rule> = Map(),
  open: Map<Session, Transaction> = Map(),
  aborted: Set<Session> = Set(),
}

fn are_twins(a: Name, b: Name) -> Bool { a != b and a.letters == b.letters }

table covers(scope: Scope, tags: Tags) -> Bool {
  :everything   | _                  => true
  :core         | :core or :both     => true
  :current      | :untagged or :core => true
  :current_core | :core              => true
  _             | _                  => false
}

fn enters(scope: Scope, was: Package?, now: Package?) -> Bool {
  was is some(before)
    and now is some(after)
    and covers(scope, after.tags)
    and not covers(scope, before.tags)
}

pub fn violators(rows: Table, policy: Policy) -> List<Name> {
  Name.all.filter(name => {
    package = rows.get(name) else return false
    is_covered = covers(policy.scope, package.tags)
    match policy.kind {
      :names => rows.any((other, twin) => {
        are_twins(name, other) and (is_covered or covers(policy.scope, twin.tags))
      })
      :two => is_covered and package.maintainers is not :both
      :licensed => is_covered and package.license is :missing
      :permissive => is_covered and package.license is :dual | :sspl | :copyleft
    }
  })
}

fn listed_values(values: Str) -> List<Str> { values.split(',').filter(value => value != "") }

fn is_no_worse(policy: Policy, package: Package, than: Package?) -> Bool {
  other = than else return false
  if not covers(policy.scope, other.tags) { return false }
  licenses = listed_values(package.license.values)
  other_licenses = listed_values(other.license.values)
  match policy.kind {
    :names => true
    :two =>
      listed_values(package.maintainers.values).size >= listed_values(other.maintainers.values).size
    :licensed => licenses.size >= other_licenses.size
    :permissive => licenses.all(license => license == "MIT" or other_licenses.has(license))
  }
}

// The violators that the engine should have listed.
pub fn Model.listed(self, rule: Rule) -> List<Name> {
  violators(@rows, rule.policy).filter(name => rule.is_scanned or rule.passed.has(name))
}

// The table as it would be if this session's writes were committed.
pub fn Model.pending_rows(self, session: Session) -> Table {
  if @open.get(session) is some(transaction) { @rows_after(transaction.writes()) } else { @rows }
}

// Returns false if the step is refused.
pub fn Model.take_step(edit self, step: Step) -> Bool {
  match step {
    :begin(session) => {
      if @open.has(session) or @aborted.has(session) { return false }
      @open[session] = Transaction { view: @rows }
    }
    :commit(session) => {
      @aborted.swap_remove(session)
      return @commit(@open.swap_remove(session) else return false)
    }
    :rollback(session) =>
      return @open.swap_remove(session) is not none or @aborted.swap_remove(session)
    :write(session, name, write) => return @write(session, name, write)
    :rename(session, old_name, new_name) => return @rename(session, old_name, new_name)
    :add_rule(rule_name, policy) => {
      if @rules.has(rule_name) { return false }
      @rules[rule_name] = Rule { policy }
      for _, edit transaction in @open {
        transaction.older_than.add(rule_name)
        transaction.written_before[rule_name] = transaction.writes()
        for name in transaction.written { transaction.old_writes.add((rule_name, name)) }
      }
    }
    :drop_rule(rule_name) => {
      for _, edit transaction in @open {
        transaction.older_than.swap_remove(rule_name)
        transaction.old_writes.retain(((other, _)) => other != rule_name)
      }

      return @rules.swap_remove(rule_name) is not none
    }
    :scan(rule_name, batch) => return @scan(rule_name, batch)
    :finish(rule_name, _) => return @scan(rule_name, Name.all.size)
    :restart => self = Model { rows: @rows, rules: @rules }
  }

  true
}

// What --auto-scan does after each command.
pub fn Model.scan_all(edit self, batch: Batch) {
  for rule_name in RuleName.all { _ = @scan(rule_name, batch) }
}

fn Model.scan(edit self, rule_name: RuleName, size: Int) -> Bool {
  edit rule = @rules.get(rule_name) else return false
  if @open.any((_, transaction) => transaction.older_than.has(rule_name)) { return true }
  var left = size
  for name in Name.all {
    if rule.passed.add(name) and @rows.has(name) { left -= 1 }
    if left == 0 { break }
  }

  if @rows.all((name, _) => rule.passed.has(name)) { rule.is_scanned = true }
  true
}

fn Model.write(edit self, session: Session, name: Name, write: Write) -> Bool {
  if @aborted.has(session) { return false }
  is_open = @open.has(session)
  var transaction = @open.swap_remove(session) else Transaction { view: @rows }
  was = copy transaction.view.get(name)
  last_written = if transaction.written.has(name) { was } else { none }
  rows_before = @rows_after(transaction.writes())

  // An old write stays old through an edit if it's a name that's kept, or a row that's still bad.
  // A name that's brought into scope has to be in a clash already.
  for rule_name, rule in @rules {
    stays_old = if rule.policy.kind is :names {
      is_entry = enters(rule.policy.scope, was, written_row(was, write))
      was is not none and (not is_entry or violators(rows_before, rule.policy).has(name))
    } else {
      violators(transaction.view, rule.policy).has(name)
    }

    if not stays_old { transaction.old_writes.swap_remove((rule_name, name)) }
  }

  set_row(edit transaction.view, name, written_row(was, write))
  transaction.written.add(name)

  is_missing = was is none and write is not :put(_)
  is_worse = @rules.any((_, rule) => @adds_violator(transaction, rule.policy, rows_before))
  breaks_further = @breaks_further(transaction, name, last_written)

  if is_missing or is_worse or breaks_further or not @allows(transaction, name) {
    if is_open { @aborted.add(session) }
    return false
  }

  if not is_open { return @commit(transaction) }
  @open[session] = transaction
  true
}

// Once the old name is gone, the new one has to meet every rule as a `put` of it would.
fn Model.rename(edit self, session: Session, old_name: Name, new_name: Name) -> Bool {
  if @aborted.has(session) { return false }
  is_open = @open.has(session)
  var transaction = @open.swap_remove(session) else Transaction { view: @rows }
  is_possible = transaction.view.has(old_name) and not transaction.view.has(new_name)

  package = transaction.view.swap_remove(old_name)
  transaction.written.add(old_name)
  rows_before = @rows_after(transaction.writes())
  set_row(edit transaction.view, new_name, package)
  transaction.written.add(new_name)
  transaction.old_writes.retain(((_, name)) => name != new_name)

  if not is_possible
      or @rules.any((_, rule) => @adds_violator(transaction, rule.policy, rows_before))
      or @breaks_further(transaction, new_name, none)
      or not (@allows(transaction, old_name) and @allows(transaction, new_name)) {
    if is_open { @aborted.add(session) }
    return false
  }

  if not is_open { return @commit(transaction) }
  @open[session] = transaction
  true
}

fn Model.breaks_further(
  self,
  transaction: Transaction,
  name: Name,
  last_written: Package?,
) -> Bool {
  transaction.view.get(name) is some(package) and @rules.any((_, rule) => {
    rule.policy.kind is not :names
      and violators(transaction.view, rule.policy).has(name)
      and not is_no_worse(rule.policy, package, @rows.get(name))
      and not is_no_worse(rule.policy, package, last_written)
  })
}

fn written_row(was: Package?, write: Write) -> Package? {
  match write {
    :put(package) => package
    :set_maintainers(maintainers) => Package { ..try was, maintainers }
    :set_license(license) => Package { ..try was, license }
    :set_tags(tags) => Package { ..try was, tags }
    :delete => none
  }
}

fn set_row(edit rows: Table, name: Name, row: Package?) {
  if row is some(package) { rows[name] = package } else { rows.swap_remove(name) }
}

fn Transaction.writes(self) -> List<(Name, Package?)> {
  @written.map(name => (name, copy @view.get(name)))
}

fn Model.rows_after(self, writes: [(Name, Package?)]) -> Table {
  var rows = copy @rows
  for (name, row) in writes { set_row(edit rows, name, row) }
  rows
}

// The transaction's writes make a violator that neither the table nor `earlier` has.
fn Model.adds_violator(self, transaction: Transaction, policy: Policy, earlier: Table) -> Bool {
  known = violators(@rows, policy) + violators(earlier, policy)
  violators(@rows_after(transaction.writes()), policy).any(name => not known.has(name))
}

fn Model.allows(self, transaction: Transaction, name: Name) -> Bool {
  not transaction.written_by_others.has(name) and @rules.all((rule_name, rule) => {
    transaction.old_writes.has((rule_name, name))
      or (rule.policy.kind is :names and @rows.has(name))  // An edit doesn't change a name.
      or violators(@rows, rule.policy).has(name)
      or not violators(@rows_after(transaction.writes()), rule.policy).has(name)
  })
}

// The transaction makes a package a violator by bringing it into scope, with no old write to blame.
fn Model.has_unexcused_entry(
  self,
  transaction: Transaction,
  rule_name: RuleName,
  policy: Policy,
) -> Bool {
  after = @rows_after(transaction.writes())
  violators(after, policy).any(name => {
    enters(policy.scope, @rows.get(name), after.get(name))
      and not violators(@rows, policy).has(name)
      and not transaction.old_writes.any(
        ((rule, other)) => rule == rule_name and other.letters == name.letters
      )
  })
}

fn Model.commit(edit self, transaction: Transaction) -> Bool {
  if not transaction.written.all(name => @allows(transaction, name)) { return false }
  for rule_name, rule in @rules {
    old_writes = transaction.written_before.get(rule_name) else []
    if @adds_violator(transaction, rule.policy, @rows_after(old_writes)) { return false }
    if @has_unexcused_entry(transaction, rule_name, rule.policy) { return false }
  }

  @rows = @rows_after(transaction.writes())
  for _, edit other in @open { other.written_by_others.add_all(transaction.written) }
  true
}
