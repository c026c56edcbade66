// The words in which the engine reports on rules, rows and refusals.
import ./database { Database, Refusal }
import ./names { are_twins }
import ./policy { Rule, stem }
import ./packages { Packages }
import ./rows { Row }
import ./scopes { Scope }

pub fn row_line(name: Str, row: Row) -> Text { ([copy name] + row.words()).join(" ") }

pub fn refusal_reason(refusal: Refusal) -> Text {
  match refusal {
    :blocked(blocked) => {
      reason = "{blocked.name} would break rule {blocked.rule_name}"
      match blocked.breach {
        :bad_row => reason
        :worse_row => "{reason} further"
        :twin(twin) => "{reason}, as a twin of {twin}"
      }
    }
    :conflict(name) => "{name} was changed after this transaction began"
    :no_such_row(name) => "there's no package {name}"
    :row_exists(name) => "there's already a package {name}"
    :rule_exists(rule_name) => "there's already a rule {rule_name}"
    :no_such_rule(rule_name) => "there's no rule {rule_name}"
  }
}

// Says where a rule stands. The rule has to exist.
pub fn standing(database: Database, rule_name: Str) -> Text {
  claim database.registry.audits.get(rule_name) is some(known)
    and (result == "valid") == known.is_valid()

  audit = database.registry.audits[rule_name]
  if audit.is_valid() { return "valid" }

  count = audit.violators.size.with_noun("violation", "violations")
  match audit.progress {
    :unstarted => {
      older = database.older_sessions(rule_name)
      if older.is_empty() { return "ready to scan" }
      "waiting for {older.map(session => session_name(session)).join(", ")}"
    }
    :through(last) => "scanned through {last}, {count} so far"
    :complete => "scan complete, {count} to fix"
  }
}

pub fn standing_line(database: Database, rule_name: Str) -> Text {
  "rule {rule_name}: {standing(database, rule_name)}"
}

fn session_name(session: Str) -> Text {
  if session.is_empty() { "the unnamed session" } else { session }
}

pub fn status_lines(database: Database) -> List<Text> {
  audits = database.registry.audits
  size = database.registry.packages.rows.size.with_noun("package", "packages")
  var lines: List<Text> = ["{size}, {audits.size.with_noun("rule", "rules")}"]
  for rule_name in audits.keys().sorted() {
    lines.push(
      "rule {rule_name} ({audits[rule_name].rule.describe()}): {standing(database, rule_name)}"
    )
  }

  lines
}

pub fn violation_lines(database: Database, rule_name: Str) -> List<Text> {
  audit = database.registry.audits.get(rule_name) else fail Refusal.no_such_rule(rule_name)
  listing(standing_line(database, rule_name), audit.violators.keys().sorted())
}

pub fn check_lines(database: Database, rule_name: Str) -> List<Text> {
  audit = database.registry.audits.get(rule_name) else fail Refusal.no_such_rule(rule_name)
  names = fresh_check(database.registry.packages, audit.rule)
  count = names.size.with_noun("violation", "violations")
  var heading = "rule {rule_name}: a fresh check finds {count}"
  if audit.rule.scope.has_clause() {
    covered = count_covered(database.registry.packages, audit.rule.scope)
    heading.add(" and {covered.with_noun("covered package", "covered packages")}")
  }

  listing(heading, names)
}

fn count_covered(packages: Packages, scope: Scope) -> Int {
  spec all = packages.rows.entries()
  claim result == all.count(entry => scope.covers(entry.value))

  var count = 0
  for entry in packages.rows.iter() {
    if scope.covers(entry.value) { count += 1 }
  }

  count
}

fn listing(take heading: Text, names: [Text]) -> List<Text> {
  [heading] + names.map(name => "  {name}")
}

// Returns a rule's violators in order. It's a second opinion on the list, so it reads only the
// rows, and not the index of twins.
fn fresh_check(packages: Packages, rule: Rule) -> List<Text> {
  claim every name: Text { result.has(name) == packages.breaks(rule, name) }

  match rule.kind {
    :each_row(_) => names_of_bad_rows(packages, rule)
    :distinct_names => {
      names = packages.rows.keys()
      prove every name: Text { names.has(name) == packages.rows.has(name) }
      names_in_clashes(packages, rule.scope, names_with_twins(names))
    }
  }
}

fn names_of_bad_rows(packages: Packages, rule: Rule) -> List<Text> {
  claim every name: Text {
    result.has(name) == (packages.rows.get(name) is some(row) and not rule.accepts(row))
  }

  var names = List<Text>()
  spec all = packages.rows.entries()
  for done, entry in packages.rows.iter() {
    invariant 0 <= done <= all.size and _rest.entries() == all[done..]

    if not rule.accepts(entry.value) { names.push(entry.key) }
  }

  names
}

fn names_with_twins(names: [Text]) -> List<Text> {
  proved require names.all_distinct(name => name)
  claim every name: Text {
    result.has(name) == (names.has(name) and any other in names { are_twins(name, other) })
  }

  var seen = Set<Text>(), repeated = Set<Text>()
  for at, name in names {
    invariant every key: Text {
      seen.has(key) == any i in 0..at { stem(names[i]) == key }
    }

    invariant every key: Text {
      repeated.has(key) == any j in 0..at {
        stem(names[j]) == key and any i in 0..j { stem(names[i]) == key }
      }
    }

    if not seen.add(stem(name)) { repeated.add(stem(name)) }
  }

  names.filter(name => repeated.has(stem(name)))
}

// If one name with a stem is covered, it clashes with all of the others.
fn names_in_clashes(packages: Packages, scope: Scope, take twins: List<Text>) -> List<Text> {
  proved require every name in twins { packages.rows.has(name) }
  claim every name: Text {
    result.has(name)
      == ((old twins).has(name) and any other in old twins {
        stem(other) == stem(name) and scope.covers(packages.rows.get(other))
      })
  }

  if not scope.has_clause() { return twins }

  var guarded = Set<Text>()
  for at, name in twins {
    invariant every key: Text {
      guarded.has(key) == any i in 0..at {
        stem(twins[i]) == key and scope.covers(packages.rows.get(twins[i]))
      }
    }

    if scope.covers(packages.rows.get(name)) { guarded.add(stem(name)) }
  }

  twins.filter(name => guarded.has(stem(name)))
}
