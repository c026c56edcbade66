// Runs a script's commands for its sessions, and says what to save and what to print for each.
import ./audits { BatchSize }
import ./changes { Change, is_whole_change }
import ./database { Database, Refusal }
import ./registry { Registry }
import ./reports
import ./script { Command, Line, PolicyCommand, Statement }
import ./rows { Row }

// `change` has to be durable before `lines` are shown.
pub data Reply { change: Change? = none, lines: List<Text>, is_refusal: Bool = false }

pub type Sessions {
  pub readonly database: Database,

  // A script can't react to a refusal, and the rest of its transaction may do harm without the
  // refused write. So the transaction is rolled back, and its session is kept here until it ends
  // it.
  aborted: Set<Text> = Set(),
}

pub fn Sessions.new(take registry: Registry) -> Sessions {
  claim identical(result.database.registry, old registry)

  Sessions { database: Database(registry) }
}

// Passes each reply to `deliver`. Only `finish` has more than one, a batch at a time.
pub fn Sessions.run<E>(edit self, line: Line, deliver: fn(Reply) fails E) {
  loop {
    reply = @step(line)
    deliver(reply)
    has_more = reply.change is some(:scanned(_, :through(_), _))
    if not (has_more and line.command is :policy(:finish(_, _))) { return }
  }
}

fn Sessions.step(edit self, line: Line) -> Reply {
  claim is_whole_change(result.change, old @database.registry, @database.registry)

  unproven = @unproven_rules()
  var reply = @answer(line.session, line.command) catch e { refusal(reports.refusal_reason(e)) }
  label(line.session, edit reply.lines)

  // A scan's own reply says if the rule has become valid, but a commit's doesn't.
  if reply.change is some(:committed(_)) {
    for rule_name in unproven {
      if @database.registry.audits[rule_name].is_valid() {
        reply.lines.push(reports.standing_line(@database, rule_name))
      }
    }
  }

  reply
}

// Takes every scan that's free to go one batch further. Only a scan's end is announced.
pub fn Sessions.advance_scans<E>(edit self, size: BatchSize, deliver: fn(Reply) fails E) {
  for rule_name in @unproven_rules() { deliver(@advance_scan(rule_name, size)) }
}

fn Sessions.advance_scan(edit self, rule_name: Str, size: BatchSize) -> Reply {
  claim is_whole_change(result.change, old @database.registry, @database.registry)

  change = @database.scan(rule_name, size) catch _ { panic("the rule was just listed") }
  var reply = Reply { change, lines: [] }
  if reply.change is some(:scanned(_, :complete, _)) {
    reply.lines.push(reports.standing_line(@database, rule_name))
  }

  reply
}

// Rolls back the transactions that the script left open, and returns a line about each.
pub fn Sessions.close(edit self) -> Reply {
  claim result.change is none and identical(@database.registry, old @database.registry)

  var reply = Reply { lines: [] }
  for session in @database.transactions.keys().sorted() {
    @database.roll_back(session)
    var lines: List<Text> = ["rolled back at the end of the script"]
    label(session, edit lines)
    reply.lines.append(lines)
  }

  reply
}

fn label(session: Str, edit lines: List<Text>) {
  if session.is_empty() { return }
  for edit line in lines { line.insert(0, "{session}: ") }
}

fn say(take line: Text) -> Reply { Reply { lines: [line] } }

fn refusal(reason: Str) -> Reply { Reply { lines: ["refused: {reason}"], is_refusal: true } }

fn Sessions.unproven_rules(self) -> List<Text> {
  audits = @database.registry.audits
  audits.filter_map((name, audit) => if audit.is_valid() { none } else { copy name }).sorted()
}

fn Sessions.answer(edit self, session: Str, command: Command) -> Reply {
  claim if succeeds {
    is_whole_change(result.change, old @database.registry, @database.registry)
  }

  claim if fails { identical(@database.registry, old @database.registry) }

  // A session's own commands leave the other sessions' transactions alone.
  claim command is :policy(_) or @database.keeps_other_sessions(old @database, session)

  spec before = old @database.registry.packages
  spec is_alone = not (old @database).transactions.has(session)

  // The rows are only changed by a commit, or by a statement that's outside any transaction.
  claim identical(@database.registry.packages, before)
    or (succeeds
      and not result.is_refusal
      and (command is :commit or (command is :statement(_) and is_alone)))

  // Unless it's refused, each of those has made all of its writes by the time that it's answered.
  claim if succeeds and not result.is_refusal and command is :statement(statement) and is_alone {
    every name: Text {
      turns(
        statement,
        name,
        other => before.rows.get(other),
        @database.registry.packages.rows.get(name),
      )
    }
  }

  claim if succeeds and not result.is_refusal and command is :commit {
    (old @database).transactions.get(session) is some(transaction) and every name: Text {
      @database.registry.packages.rows.get(name) == transaction.draft.outcome(before, name)
    }
  }

  // In a transaction, it's what the transaction sees that a statement changes.
  claim if succeeds
      and not result.is_refusal
      and command is :statement(statement)
      and not is_alone {
    every name: Text {
      turns(
        statement,
        name,
        other => (old @database).visible_row(session, other),
        @database.visible_row(session, name),
      )
    }
  }

  // A statement that fails takes its transaction with it, so nobody sees half of a rename.
  claim if fails and command is :statement(_) { not @database.transactions.has(session) }

  is_open = @database.transactions.has(session)
  is_aborted = @aborted.has(session)
  match command {
    :policy(policy_command) => @run_policy_command(policy_command)
    :rollback if is_aborted => {
      @aborted.swap_remove(session)
      say("rolled back")
    }
    :commit if is_aborted => {
      @aborted.swap_remove(session)
      refusal("this transaction was aborted, so nothing was committed")
    }
    :begin | :statement(_) if is_aborted => refusal("this transaction was aborted, so roll it back")
    :begin if is_open => refusal("a transaction is already open")
    :commit | :rollback if not is_open => refusal("no transaction is open")
    :begin => {
      @database.begin(session)
      say("began")
    }
    :commit => Reply { change: @database.commit(session), lines: ["committed"] }
    :rollback => {
      @database.roll_back(session)
      say("rolled back")
    }
    :statement(statement) => {
      if not is_open { @database.begin(session) }
      lines = run_statement(edit @database, session, statement) catch e {
        @database.roll_back(session)
        if is_open { @aborted.add(session) }
        fail e
      }

      Reply { change: if is_open { none } else { @database.commit(session) }, lines }
    }
  }
}

// What the statement does to the row that has this name.
spec fn turns(statement: Statement, name: Text, row_before: fn(Text) -> Row?, now: Row?) -> Bool {
  was = row_before(name)
  match statement {
    :put(written, row) if written == name => now == row
    :set(written, fields, facts) if written == name =>
      was is some(before) and now is some(after) and after.is_edit_of(before, fields, facts)
    :delete(deleted) if deleted == name => now is none
    :rename(old_name, new_name) if new_name == name =>
      was is none and now == row_before(old_name) and now is not none
    :rename(old_name, _) if old_name == name => now is none
    else => now == was
  }
}

fn run_statement(edit database: Database, session: Str, statement: Statement) -> List<Text> {
  claim identical(database.registry, old database.registry)
  claim database.keeps_other_sessions(old database, session)
  claim if succeeds {
    every name: Text {
      turns(
        statement,
        name,
        other => (old database).visible_row(session, other),
        database.visible_row(session, name),
      )
    }
  }

  match statement {
    :put(name, row) => {
      database.write(session, name, row)
      ["wrote {name}"]
    }
    :set(name, fields, facts) => {
      row = database.get(session, name) else fail Refusal.no_such_row(name)
      database.write(session, name, row.edited(fields, facts))
      ["wrote {name}"]
    }
    :delete(name) => {
      if database.get(session, name) is none { fail Refusal.no_such_row(name) }
      database.write(session, name, none)
      ["deleted {name}"]
    }
    :rename(old_name, new_name) => {
      rename(edit database, session, old_name, new_name)
      ["renamed {old_name} to {new_name}"]
    }
    :get(name) => {
      row = database.get(session, name) else return ["there's no package {name}"]
      [reports.row_line(name, row)]
    }
    :list => database.list(session).map(((name, row)) => reports.row_line(name, row))
  }
}

// The delete comes first, so that the package isn't a twin of its old name. If the new name is then
// refused, the transaction holds half of a rename, and the caller has to roll it back.
fn rename(edit database: Database, session: Str, old_name: Str, new_name: Str) {
  spec was = old database
  spec moved = was.visible_row(session, old_name)
  spec is_taken = was.visible_row(session, new_name) is not none

  // If the names are in order, only a conflict or a rule refuses it.
  claim if moved is none {
    fails Refusal.no_such_row(missing) and missing == old_name
  } else if is_taken {
    fails Refusal.row_exists(taken) and taken == new_name
  } else if was.has_missed(session, old_name) or was.has_missed(session, new_name) {
    fails Refusal.conflict(_)
  } else {
    succeeds or fails Refusal.blocked(_)
  }

  claim if fails Refusal.blocked(blocked) {
    blocked.name == new_name and blocked.breach != :twin(old_name)
  }

  // It's no way around a rule: taken as a whole, it makes no new violator.
  claim database.transactions.get(session) is some(now)
    and was.transactions.get(session) is some(earlier)
    and every _, audit in was.registry.audits {
      now.draft.adds_no_violator(earlier.draft, was.registry.packages, audit.rule)
    }

  row = database.get(session, old_name) else fail Refusal.no_such_row(old_name)
  if database.get(session, new_name) is not none { fail Refusal.row_exists(new_name) }
  database.write(session, old_name, none)
  database.write(session, new_name, row)
}

fn Sessions.run_policy_command(edit self, command: PolicyCommand) -> Reply {
  claim if succeeds {
    is_whole_change(result.change, old @database.registry, @database.registry)
  }

  claim if fails { identical(@database.registry, old @database.registry) }

  // Every transaction stays open, with the same writes.
  claim every session, was in (old @database).transactions {
    @database.transactions.get(session) is some(now) and now.draft.has_same_rows(was.draft)
  }

  // A rule is added or dropped just as the command says, and no other rule is.
  claim if succeeds {
    every rule_name: Text {
      @database.registry.audits.get(rule_name)?.rule == match command {
        :add_rule(added, rule) if added == rule_name => some(rule)
        :drop_rule(dropped) if dropped == rule_name => none
        else => (old @database).registry.audits.get(rule_name)?.rule
      }
    }
  }

  match command {
    :add_rule(rule_name, rule) => {
      change = @database.add_rule(rule_name, rule)
      standing = reports.standing(@database, rule_name)
      Reply { change, lines: ["rule {rule_name}: enforced, {standing}"] }
    }
    :drop_rule(rule_name) => {
      Reply { change: @database.drop_rule(rule_name), lines: ["rule {rule_name}: dropped"] }
    }
    :scan(rule_name, size) | :finish(rule_name, size) => {
      change = @database.scan(rule_name, size)
      Reply { change, lines: [reports.standing_line(@database, rule_name)] }
    }
    :violations(rule_name) => Reply { lines: reports.violation_lines(@database, rule_name) }
    :check(rule_name) => Reply { lines: reports.check_lines(@database, rule_name) }
    :status => Reply { lines: reports.status_lines(@database) }
  }
}
