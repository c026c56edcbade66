// Transactions over the registry, and the wait between adding a rule and scanning for it.
//
// Each session has at most one open transaction, which goes by the session's name. A method that
// changes what's durable returns that Change, for the caller to save before it tells anyone.
import ./audits { BatchSize }
import ./changes { Change, is_whole_change }
import ./checks { Blocked }
import ./drafts { Draft, Write }
import ./history { History, Snapshot }
import ./packages { Packages }
import ./policy { Rule }
import ./registry { Registry }
import ./rows { Row }
import ./transactions { Transaction }

part proofs/database

pub type Refusal =
  | blocked(Blocked)
  | conflict(name: Text)  // Another transaction has written this row since this one began.
  | no_such_row(name: Text)
  | row_exists(name: Text)
  | rule_exists(Text)
  | no_such_rule(Text)

pub type Database {
  pub readonly registry: Registry,
  pub readonly transactions: Map<Text, Transaction>,
  history: History,
}
  // No rule's scan has started while a transaction that's older than the rule is open.
  claim every _, transaction in @transactions {
    every rule_name in transaction.newer_rules {
      if @registry.audits.get(rule_name) is some(audit) { audit.progress is :unstarted }
    }
  }

  // Only a transaction that's older than a rule has writes that are excused from it.
  claim every _, transaction in @transactions { transaction.has_fair_excuses() }

  // And the excuses cover nothing that it has done since the rule was added.
  claim every _, transaction in @transactions {
    every rule_name, audit in @registry.audits {
      if transaction.newer_rules.has(rule_name) {
        transaction.excuses_only_old_writes(rule_name, audit.rule)
      }
    }
  }

  // No write carries an excuse from a rule that's gone, so dropped rules don't add up.
  claim every _, transaction in @transactions { transaction.has_live_excuses(@registry) }

  // For each distinct-names rule that's newer than a transaction, it has an outline of what it had
  // written when the rule was added.
  claim every _, transaction in @transactions { transaction.has_all_outlines(@registry) }

  // No write that can still commit has made its package worse since a rule was added.
  claim every _, transaction in @transactions {
    every name: Text {
      if @history.seen(transaction.snapshot, name) is none {
        transaction.worsens_no_rule(@registry, name)
      }
    }
  }

  // What it had written when a rule was added is never revised.
  claim every pub method except [add_rule] {
    every session, now in @transactions {
      not (old @transactions).has(session)
        or identical(now.drafts_before, (old @transactions)[session].drafts_before)
    }
  }

  // A transaction begins with no newer rules, and only adding a rule changes them.
  claim every pub method except [add_rule] {
    every session, transaction in @transactions {
      every rule_name: Text {
        transaction.newer_rules.has(rule_name) == (old self).is_older(session, rule_name)
      }
    }
  }

  // Only a commit changes the committed rows.
  claim every pub method except [commit] { identical(@registry.packages, old @registry.packages) }

  // The registry only changes in a method that returns the change.
  claim every pub method except [commit, add_rule, drop_rule, scan] {
    identical(@registry, old @registry)
  }

  // The history knows of every open transaction's snapshot.
  claim every snapshot: Int {
    @history.uses_of(snapshot) == uses_of(@transactions, snapshot)
  }

  // Nothing that anyone does changes the table that an open transaction reads.
  claim every pub method {
    every session, _ in @transactions {
      every name: Text {
        not (old @transactions).has(session)
          or @snapshot_row(session, name) == (old self).snapshot_row(session, name)
      }
    }
  }

  // A transaction begins having missed nothing, and only a commit changes that.
  claim every pub method except [commit] {
    every session, _ in @transactions {
      every name: Text {
        @has_missed(session, name) == (old self).has_missed(session, name)
      }
    }
  }

spec fn uses_of(transactions: Map<Text, Transaction>, snapshot: Snapshot) -> Int {
  transactions.values().count(transaction => transaction.snapshot == snapshot)
}

// The row in the table that the session's transaction reads, under its own writes.
spec fn Database.snapshot_row(self, session: Str, name: Str) -> Row? {
  transaction = try @transactions.get(session)
  version = @history.seen(transaction.snapshot, name) else return @registry.packages.rows.get(name)
  version.row
}

// Another transaction has committed a write of this row since the session's began.
pub spec fn Database.has_missed(self, session: Str, name: Str) -> Bool {
  @transactions.get(session) is some(transaction)
    and @history.seen(transaction.snapshot, name) is not none
}

pub spec fn Database.visible_row(self, session: Str, name: Str) -> Row? {
  if @staged(session, name) is some(write) { write.row } else { @snapshot_row(session, name) }
}

pub spec fn Database.keeps_other_sessions(self, was: Database, session: Str) -> Bool {
  every other: Text {
    other == session or identical(@transactions.get(other), was.transactions.get(other))
  }
}

spec fn Database.staged(self, session: Str, name: Str) -> Write? {
  (try @transactions.get(session)).draft.writes.get(name)
}

spec fn Database.is_older(self, session: Str, rule_name: Str) -> Bool {
  @transactions.get(session) is some(transaction) and transaction.newer_rules.has(rule_name)
}

pub fn Database.new(take registry: Registry) -> Database {
  claim identical(result.registry, old registry) and result.transactions.is_empty()

  Database { registry, transactions: Map(), history: History.new() }
}

pub fn Database.begin(edit self, session: Str) {
  require not @transactions.has(session)
  claim @transactions.get(session) is some(transaction) and transaction.draft.writes.is_empty()
  claim every name: Text {
    @snapshot_row(session, name) == @registry.packages.rows.get(name)
  }

  claim @keeps_other_sessions(old self, session)

  draft = @registry.watched(Draft.new())
  @transactions[session] = Transaction { snapshot: @history.open(), draft }
}

pub fn Database.roll_back(edit self, session: Str) {
  claim not @transactions.has(session)
  claim @keeps_other_sessions(old self, session)

  _ = @end(session)
}

fn Database.end(edit self, session: Str) -> Transaction {
  claim identical(some(result), (old @transactions).get(session))
  claim not @transactions.has(session) and @keeps_other_sessions(old self, session)
  claim identical(@registry, old @registry)
  claim every _, other in @transactions {
    every name: Text {
      @history.seen(other.snapshot, name) == (old @history).seen(other.snapshot, name)
    }
  }

  transaction = @transactions.swap_remove(session) else panic("the session is in a transaction")
  @history.close(transaction.snapshot)
  prove every _, other in @transactions { @history.uses_of(other.snapshot) > 0 }
  prove every _, other in @transactions {
    every name: Text {
      @history.seen(other.snapshot, name) == (old @history).seen(other.snapshot, name)
    }
  }

  transaction
}

// Returns the row as this session's transaction sees it.
pub fn Database.get(self, session: Str, name: Str) -> Row? {
  claim result == @visible_row(session, name)

  transaction = @transactions[session]
  if transaction.draft.writes.get(name) is some(write) { return write.row }
  if @history.version_at(transaction.snapshot, name) is some(version) { return version.row }
  @registry.packages.rows.get(name)
}

// Returns every row that this session's transaction sees, in order of name.
pub fn Database.list(self, session: Str) -> List<(Text, Row)> {
  claim every entry in result { @visible_row(session, entry.0) == entry.1 }
  claim every name: Text {
    @visible_row(session, name) is none or any entry in result { entry.0 == name }
  }

  var names = @registry.packages.rows.keys() + @history.names()
  names.append(@transactions[session].draft.writes.keys())
  prove every name: Text { not @registry.packages.rows.has(name) or names.has(name) }
  prove every name: Text { @visible_row(session, name) is none or names.has(name) }
  names.sort()
  names.dedup()
  prove every name: Text { @visible_row(session, name) is none or names.has(name) }
  names.filter_map(name => (copy name, try @get(session, name)))
}

// Adds a write to the session's transaction, or a delete if `row` is none. It's checked now, so
// that the session hears early, and again at the commit.
pub fn Database.write(edit self, session: Str, name: Str, take row: Row?) {
  require @transactions.has(session)
  claim if fails { identical(self, old self) }
  claim @keeps_other_sessions(old self, session)

  claim if (old self).has_missed(session, name) { fails Refusal.conflict(_) }
  claim if fails Refusal.conflict(_) { (old self).has_missed(session, name) }

  // An accepted write gets into the draft, and leaves the draft's other writes alone.
  claim if succeeds {
    @staged(session, name) is some(staged) and staged.row == old row
  }

  claim every other: Text {
    other == name or @staged(session, other) == (old self).staged(session, other)
  }

  // However old the transaction is, the write makes no row a violator that wasn't one already,
  // either in the table or among the transaction's writes.
  claim @transactions.get(session) is some(now) and every _, audit in @registry.audits {
    now.draft.adds_no_violator((old @transactions)[session].draft, @registry.packages, audit.rule)
  }

  // Nor does it make its package worse for any rule.
  claim if succeeds and old row is some(accepted) {
    every rule_name: Text {
      not checks.worsens(@registry, (old @transactions)[session].draft, name, accepted, rule_name)
    }
  }

  // Apart from conflicts, a write is only refused if it adds a violation or makes one worse. So a
  // delete never is.
  claim succeeds or fails Refusal.conflict(_) or fails Refusal.blocked(_)
  claim if fails Refusal.blocked(blocked) {
    old row is some(refused)
      and if blocked.breach is :worse_row {
        checks.is_first_worsened(
          @registry,
          (old @transactions)[session].draft,
          name,
          refused,
          blocked,
        )
      } else {
        checks.justifies(@registry, (old @transactions)[session].draft, name, refused, blocked)
      }
  }

  // No rule refuses a version that it doesn't cover, unless it's as the twin of one that it does.
  claim if fails Refusal.blocked(blocked) {
    checks.is_within_scope(@registry, (old @transactions)[session].draft, old row, blocked)
  }

  // `at-least` and `only` never refuse an edit that's no worse.
  claim if fails Refusal.blocked(blocked) and old row is some(refused) {
    @registry.audits.get(blocked.rule_name)?.rule.kind == :distinct_names
      or checks.worsens(
        @registry,
        (old @transactions)[session].draft,
        name,
        refused,
        blocked.rule_name,
      )
  }

  edit transaction = @transactions[session]
  if @history.version_at(transaction.snapshot, name) is not none { fail Refusal.conflict(name) }

  excused = transactions.lasting_excuses(@registry, transaction.draft, name, row)
  write = Write { row, excused }
  if checks.at_write(@registry, transaction.draft, name, write) is some(blocked) {
    proof row_rules_only_block_worse_edits(old self, session, name, write, blocked.rule_name)
    fail Refusal.blocked(blocked)
  }

  spec was = transaction
  transaction.draft.stage(name, write)
  prove if was.has_all_outlines(@registry) { transaction.has_all_outlines(@registry) }
  prove every other: Text {
    if was.worsens_no_rule(@registry, other) { transaction.worsens_no_rule(@registry, other) }
  } by {
    transactions.fair_edits_add_up(was, transaction, @registry, name, other)
  }
}

// Ends the transaction, even if it's refused. Returns none if it wrote nothing.
pub fn Database.commit(edit self, session: Str) -> Change? {
  claim not @transactions.has(session)
  claim @keeps_other_sessions(old self, session)
  claim if fails { identical(@registry, old @registry) }
  claim if succeeds { is_whole_change(result, old @registry, @registry) }
  claim if succeeds and (old @transactions).get(session) is some(transaction) {
    every name: Text {
      @registry.packages.rows.get(name) == transaction.draft.outcome(old @registry.packages, name)
    }
  }

  // No update is lost: each row that it writes is still as it was when the transaction began.
  claim every name: Text {
    if succeeds and (old self).staged(session, name) is not none {
      not (old self).has_missed(session, name)
        and (old @registry).packages.rows.get(name) == (old self).snapshot_row(session, name)
    }
  }

  claim succeeds or fails Refusal.conflict(_) or fails Refusal.blocked(_)
  claim if fails Refusal.blocked(blocked) {
    (old @transactions).get(session) is some(transaction)
      and checks.is_new_violation(old @registry, transaction.draft, blocked)
      and checks.is_within_scope(
        old @registry,
        transaction.draft,
        transaction.draft.writes.get(blocked.name)?.row,
        blocked,
      )
  }

  // `at-least` and `only` never refuse a commit, and no commit makes a package worse for one.
  claim if fails Refusal.blocked(blocked) {
    (old @registry).audits.get(blocked.rule_name)?.rule.kind == :distinct_names
  }

  claim if succeeds and (old @transactions).get(session) is some(transaction) {
    every name: Text { transaction.worsens_no_rule(old @registry, name) }
  }

  // Every conflict is a real one.
  claim if fails Refusal.conflict(name) {
    (old self).staged(session, name) is not none and (old self).has_missed(session, name)
  }

  // The other transactions miss just the rows that this one writes.
  claim every other, _ in @transactions {
    every name: Text {
      @has_missed(other, name)
        == ((old self).has_missed(other, name)
          or (succeeds and (old self).staged(session, name) is not none))
    }
  }

  // Nothing that it wrote after a rule was added makes a new violator of that rule.
  claim (old self).accounts_for_new_violators(session, @registry.packages)

  conflict = first_conflict(@history, @transactions[session])
  late_clash = checks.late_clash_at_commit(@transactions[session], @registry)
  Transaction { draft, .. } = @end(session)
  if conflict is some(name) { fail Refusal.conflict(name) }
  if late_clash is some(blocked) { fail Refusal.blocked(blocked) }
  if draft.writes.is_empty() { return none }

  replaced = if @history.has_readers() { some(replaced_rows(@registry, draft)) } else { none }
  prove replaced is not none or every other: Text { not @transactions.has(other) }
  @registry.commit(draft) catch blocked {
    proof row_rules_block_no_commit(old self, session, blocked.name, blocked.rule_name)
    fail Refusal.blocked(blocked)
  }

  prove changes.is_commit(draft, old @registry, @registry)
  proof commit_adds_only_old_violators(old self, session, @registry.packages)
  if replaced is some(rows) { @history.record(rows) }
  prove every _, other in @transactions {
    every name: Text {
      if draft.writes.has(name) and (old @history).seen(other.snapshot, name) is none {
        @history.seen(other.snapshot, name) is some(version)
          and version.row == (old @registry).packages.rows.get(name)
      } else {
        @history.seen(other.snapshot, name) == (old @history).seen(other.snapshot, name)
      }
    }
  }

  prove every name: Text {
    draft.writes.has(name)
      or @registry.packages.rows.has(name) == (old @registry).packages.rows.has(name)
  }

  prove every _, other in @transactions {
    every name: Text {
      if not draft.writes.has(name) and other.worsens_no_rule(old @registry, name) {
        other.worsens_no_rule(@registry, name)
      }
    }
  }

  :committed(draft.writes)
}

// A row only becomes a violator if the session's transaction is older than the rule, and the writes
// that it had made when the rule was added would have been enough to make that row one.
spec fn Database.accounts_for_new_violators(self, session: Str, after: Packages) -> Bool {
  every rule_name, audit in @registry.audits {
    every name: Text {
      if after.breaks(audit.rule, name) and not @registry.packages.breaks(audit.rule, name) {
        @transactions.get(session) is some(transaction)
          and transaction.broke_it_earlier(@registry.packages, rule_name, audit.rule, name)
      }
    }
  }
}

fn first_conflict(history: History, transaction: Transaction) -> Text? {
  claim if result is some(name) {
    transaction.draft.writes.has(name) and history.seen(transaction.snapshot, name) is not none
  } else {
    every name, _ in transaction.draft.writes { history.seen(transaction.snapshot, name) is none }
  }

  for name, _ in transaction.draft.writes {
    if history.version_at(transaction.snapshot, name) is not none { return name }
  }

  none
}

fn replaced_rows(registry: Registry, draft: Draft) -> List<(Text, Row?)> {
  claim every entry in result {
    draft.writes.has(entry.0) and entry.1 == registry.packages.rows.get(entry.0)
  }

  claim every name, _ in draft.writes {
    any entry in result { entry.0 == name }
  }

  draft.writes.map((name, _) => (copy name, copy registry.packages.rows.get(name)))
}

// The rule is enforced on every write from now on.
pub fn Database.add_rule(edit self, rule_name: Str, rule: Rule) -> Change {
  claim fails == (old @registry).audits.has(rule_name)
  claim if succeeds { result == :rule_added(rule_name, rule) }
  claim if succeeds { result.leads(old @registry, @registry) }
  claim if fails { identical(self, old self) }

  claim every session, was in old @transactions {
    if succeeds {
      @transactions.get(session) is some(now)
        and identical(now.drafts_before, was.drafts_before.with_entry(rule_name, was.draft))
    }
  }

  // Every write so far is let off the new rule.
  claim every _, transaction in @transactions {
    every _, write in transaction.draft.writes { fails or write.excused.has(rule_name) }
  }

  // The same transactions are open, with the same writes.
  claim every session: Text {
    @transactions.has(session) == (old @transactions).has(session)
  }

  claim every session, was in old @transactions {
    @transactions.get(session) is some(now) and now.draft.has_same_rows(was.draft)
  }

  claim every session, transaction in @transactions {
    every other: Text {
      transaction.newer_rules.has(other)
        == ((succeeds and other == rule_name) or (old self).is_older(session, other))
    }
  }

  if @registry.audits.has(rule_name) { fail Refusal.rule_exists(rule_name) }
  @registry.add_rule(rule_name, rule)
  for _, edit transaction in @transactions {
    invariant every session, done in @transactions {
      _rest.has(session) or every _, write in done.draft.writes { write.excused.has(rule_name) }
    }

    spec was = transaction
    transaction.predate(rule_name, rule)
    prove if was.has_live_excuses(old @registry) { transaction.has_live_excuses(@registry) }
    prove if was.has_all_outlines(old @registry) { transaction.has_all_outlines(@registry) }
    proof transactions.new_rules_find_nothing_worse(
      was,
      transaction,
      old @registry,
      @registry,
      rule_name,
    )
  }

  :rule_added(rule_name, rule)
}

// Transactions may go on counting the rule as newer. That's harmless, since another rule of the
// same name would be newer than all of them too.
pub fn Database.drop_rule(edit self, rule_name: Str) -> Change {
  claim succeeds == (old @registry).audits.has(rule_name)
  claim if succeeds { result == :rule_dropped(rule_name) }
  claim if succeeds { result.leads(old @registry, @registry) }
  claim if fails { identical(self, old self) }

  // Each write keeps its excuses from every other rule, and gains none.
  claim every session, was in old @transactions {
    if succeeds {
      @transactions.get(session) is some(now) and now.draft.lacks_only_excuse(was.draft, rule_name)
    }
  }

  // The same transactions are open, with the same writes.
  claim every session: Text {
    @transactions.has(session) == (old @transactions).has(session)
  }

  claim every session, was in old @transactions {
    @transactions.get(session) is some(now) and now.draft.has_same_rows(was.draft)
  }

  if not @registry.audits.has(rule_name) { fail Refusal.no_such_rule(rule_name) }
  scope = @registry.audits[rule_name].rule.scope
  @registry.drop_rule(rule_name)
  unused_scope = if @registry.is_watching(scope) { none } else { some(scope) }
  for _, edit transaction in @transactions {
    spec was = transaction
    transaction.forget(rule_name, unused_scope)
    proof transactions.dropped_rules_leave_the_rest(
      was,
      transaction,
      old @registry,
      @registry,
      rule_name,
    )
  }

  :rule_dropped(rule_name)
}

// Returns the sessions whose transactions the rule's scan has to wait for.
pub fn Database.older_sessions(self, rule_name: Str) -> List<Text> {
  @transactions
    .filter_map((session, transaction) => {
      if transaction.newer_rules.has(rule_name) { copy session } else { none }
    })
    .sorted()
}

// Checks the next batch of rows. Returns none if the scan has to wait, or is already complete.
pub fn Database.scan(edit self, rule_name: Str, size: BatchSize) -> Change? {
  claim succeeds == (old @registry).audits.has(rule_name)
  claim if succeeds { is_whole_change(result, old @registry, @registry) }
  claim if fails { identical(@registry, old @registry) }
  claim identical(@transactions, old @transactions)

  // Nothing but an older transaction holds a scan up.
  claim if succeeds and result is none {
    @registry.audits[rule_name].progress is :complete
      or any _, transaction in @transactions { transaction.newer_rules.has(rule_name) }
  }

  audit = @registry.audits.get(rule_name) else fail Refusal.no_such_rule(rule_name)
  if audit.progress is :complete { return none }
  if @transactions.any((_, transaction) => transaction.newer_rules.has(rule_name)) { return none }

  goal = audit.progress.after_batch(@registry.packages, size)
  found = @registry.scan(rule_name, goal)
  :scanned(rule_name, goal, found)
}
