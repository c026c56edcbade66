// A slow and obvious engine, written from the rules in NOTES.md. It calls nothing of the real one.
// Each transaction copies the whole table, and violations are always worked out afresh.

pub table Name | text: Str | letters: Str {
  dash         | "a-b"     | "ab"
  dot          | "a.b"     | "ab"
  underscore   | "a_b"     | "ab"
  bare         | "cd"      | "cd"
  marked       | "cd!"     | "cd"
  alone        | "e"       | "e"
}

pub table Policy | definition: Str {
  names          | "distinct-names"
  two            | "at-least 2 maintainers"
}

pub type Session = ann | bob | cy
pub type Maintainers = Int where 0 <= it <= 2
pub type Batch = Int where 1 <= it <= 3
pub type Table = Map<Name, Maintainers>

pub type Step =
  | begin(Session)
  | commit(Session)
  | rollback(Session)
  | put(Session, Name, Maintainers)
  | delete(Session, Name)
  | add_rule(Policy)
  | drop_rule(Policy)
  | scan(Policy, Batch)
  | restart

pub data Transaction {
  view: Table,
  written: Set<Name> = Set(),
  written_by_others: Set<Name> = Set(),
  older_than: Set<Policy> = Set(),
  old_writes: Set<(Policy, Name)> = Set(),  // The writes that count as older than a rule.
}

pub data Scan { passed: Set<Name> = Set(), is_complete: Bool = false }

pub data Model {
  rows: Table = Map(),
  scans: Map<Policy, Scan> = Map(),
  open: Map<Session, Transaction> = Map(),
  aborted: Set<Session> = Set(),
}

pub fn violators(rows: Table, policy: Policy) -> List<Name> {
  Name.all.filter(
    name => rows.has(name) and match policy {
      :two => rows[name] < 2
      :names => rows.any((other, _) => other != name and other.letters == name.letters)
    }
  )
}

// The violators that the engine should have listed.
pub fn Model.listed(self, policy: Policy) -> List<Name> {
  scan = @scans[policy]
  violators(@rows, policy).filter(name => scan.is_complete or scan.passed.has(name))
}

// Returns false if the step is refused.
pub fn Model.take_step(edit self, step: Step) -> Bool {
  match step {
    :begin(session) => {
      if @open.has(session) or @aborted.has(session) { return false }
      @open[session] = Transaction { view: @rows }
    }
    :commit(session) => {
      @aborted.swap_remove(session)
      return @commit(@open.swap_remove(session) else return false)
    }
    :rollback(session) =>
      return @open.swap_remove(session) is not none or @aborted.swap_remove(session)
    :put(session, name, maintainers) => return @write(session, name, maintainers)
    :delete(session, name) => return @write(session, name, none)
    :add_rule(policy) => {
      if @scans.has(policy) { return false }
      @scans[policy] = Scan {}
      for _, edit transaction in @open {
        transaction.older_than.add(policy)
        for name in transaction.written {
          if transaction.view.has(name) { transaction.old_writes.add((policy, name)) }
        }
      }
    }
    :drop_rule(policy) => return @scans.swap_remove(policy) is not none
    :scan(policy, batch) => {
      edit scan = @scans.get(policy) else return false
      if @open.any((_, transaction) => transaction.older_than.has(policy)) { return true }
      var left = Int(batch)
      for name in Name.all {
        if scan.passed.add(name) and @rows.has(name) { left -= 1 }
        if left == 0 { break }
      }

      if @rows.all((name, _) => scan.passed.has(name)) { scan.is_complete = true }
    }
    :restart => self = Model { rows: @rows, scans: @scans }
  }

  true
}

fn Model.write(edit self, session: Session, name: Name, maintainers: Maintainers?) -> Bool {
  if @aborted.has(session) { return false }
  is_open = @open.has(session)
  var transaction = @open.swap_remove(session) else Transaction { view: @rows }
  was = copy transaction.view.get(name)
  if was == 2 or maintainers is none { transaction.old_writes.swap_remove((:two, name)) }
  if maintainers is none { transaction.old_writes.swap_remove((:names, name)) }
  set_row(edit transaction.view, name, maintainers)
  transaction.written.add(name)

  is_pointless = was is none and maintainers is none
  has_been_replaced = was is none and @adds_twin(transaction, name)
  if is_pointless or has_been_replaced or not @allows(transaction, name) {
    if is_open { @aborted.add(session) }
    return false
  }

  if not is_open { return @commit(transaction) }
  @open[session] = transaction
  true
}

fn set_row(edit rows: Table, name: Name, maintainers: Maintainers?) {
  if maintainers is some(count) { rows[name] = count } else { rows.swap_remove(name) }
}

fn Model.rows_after(self, transaction: Transaction) -> Table {
  var rows = copy @rows
  for name in transaction.written { set_row(edit rows, name, transaction.view.get(name)) }
  rows
}

fn Model.adds_twin(self, transaction: Transaction, name: Name) -> Bool {
  @scans.has(:names) and transaction.written.any(other => {
    other != name
      and other.letters == name.letters
      and transaction.view.has(other)
      and not @rows.has(other)
  })
}

fn Model.allows(self, transaction: Transaction, name: Name) -> Bool {
  not transaction.written_by_others.has(name) and @scans.all((policy, _) => {
    transaction.old_writes.has((policy, name))
      or (policy is :names and @rows.has(name))  // An edit doesn't change a name.
      or violators(@rows, policy).has(name)
      or not violators(@rows_after(transaction), policy).has(name)
  })
}

fn Model.commit(edit self, transaction: Transaction) -> Bool {
  if not transaction.written.all(name => @allows(transaction, name)) { return false }
  @rows = @rows_after(transaction)
  for _, edit other in @open { other.written_by_others.add_all(transaction.written) }
  true
}
