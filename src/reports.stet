// The words in which the engine reports on rules, rows and refusals.
import ./database { Database, Refusal }
import ./policy { Rule, stem }
import ./packages { Packages }
import ./rows { Row }

pub fn row_line(name: Str, row: Row) -> Text { ([copy name] + row.words()).join(" ") }

pub fn refusal_reason(refusal: Refusal) -> Text {
  match refusal {
    :blocked(blocked) => {
      reason = "{blocked.name} would break rule {blocked.rule_name}"
      if blocked.breach is :twin(twin) { "{reason}, as a twin of {twin}" } else { reason }
    }
    :conflict(name) => "{name} was changed after this transaction began"
    :no_such_row(name) => "there's no package {name}"
    :rule_exists(rule_name) => "there's already a rule {rule_name}"
    :no_such_rule(rule_name) => "there's no rule {rule_name}"
  }
}

// Says where a rule stands. The rule has to exist.
pub fn standing(database: Database, rule_name: Str) -> Text {
  audit = database.registry.audits[rule_name]
  if audit.is_valid() { return "valid" }

  count = audit.violators.size.with_noun("violation", "violations")
  match audit.progress {
    :unstarted => {
      older = database.older_sessions(rule_name)
      if older.is_empty() { return "ready to scan" }
      "waiting for {older.map(session => session_name(session)).join(", ")}"
    }
    :through(last) => "scanned through {last}, {count} so far"
    :complete => "scan complete, {count} to fix"
  }
}

pub fn standing_line(database: Database, rule_name: Str) -> Text {
  "rule {rule_name}: {standing(database, rule_name)}"
}

fn session_name(session: Str) -> Text {
  if session.is_empty() { "the unnamed session" } else { session }
}

pub fn status_lines(database: Database) -> List<Text> {
  audits = database.registry.audits
  size = database.registry.packages.rows.size.with_noun("package", "packages")
  var lines: List<Text> = ["{size}, {audits.size.with_noun("rule", "rules")}"]
  for rule_name in audits.keys().sorted() {
    lines.push(
      "rule {rule_name} ({audits[rule_name].rule.describe()}): {standing(database, rule_name)}"
    )
  }

  lines
}

pub fn violation_lines(database: Database, rule_name: Str) -> List<Text> {
  audit = database.registry.audits.get(rule_name) else fail Refusal.no_such_rule(rule_name)
  listing(standing_line(database, rule_name), audit.violators.keys().sorted())
}

pub fn check_lines(database: Database, rule_name: Str) -> List<Text> {
  audit = database.registry.audits.get(rule_name) else fail Refusal.no_such_rule(rule_name)
  names = fresh_check(database.registry.packages, audit.rule)
  count = names.size.with_noun("violation", "violations")
  listing("rule {rule_name}: a fresh check finds {count}", names)
}

fn listing(take heading: Text, names: [Text]) -> List<Text> {
  [heading] + names.map(name => "  {name}")
}

// Returns a rule's violators in order. It's a second opinion on the list, so it reads only the
// rows, and not the index of twins.
fn fresh_check(packages: Packages, rule: Rule) -> List<Text> {
  match rule {
    :each_row(row_rule) => packages.rows.iter().filter_map((name, row) => {
      if row_rule.accepts(row) { none } else { copy name }
    })
    :distinct_names => {
      names = packages.rows.keys()
      var uses = Map<Text, Int>()
      for name in names { uses.increment(stem(name)) }
      names.filter(name => uses[stem(name)] > 1)
    }
  }
}
