// Which packages a rule covers.
import ./rows { Row }
import ./value_sets { ValueSet }

// The values are shared, so a scope is cheap to copy however long its lists are.
pub data Clause { field: Text, values: Frozen<ValueSet> }

pub data Scope {
  included: Clause? = none,  // The `where` clause.
  excluded: Clause? = none,  // The `unless` clause.
}

fn Clause.matches(self, row: Row) -> Bool {
  row.facts.any(fact => fact.field == @field and @values.has(fact.value))
}

pub fn Scope.covers(self, version: read Row?) -> Bool {
  row = version else return false
  if @included is some(clause) and not clause.matches(row) { return false }
  if @excluded is some(clause) and clause.matches(row) { return false }
  true
}

// A row is covered just if it has a value that the `where` lists, and none that the `unless` does.
pub proof fn covers_what_the_clauses_say(scope: Scope, row: Row) {
  spec is_included = if scope.included is some(clause) {
    any value in clause.values.values { row.has(clause.field, value) }
  } else {
    true
  }

  spec is_excluded = scope.excluded is some(clause)
    and any value in clause.values.values { row.has(clause.field, value) }

  claim scope.covers(row) == (is_included and not is_excluded)
}

// Replacing `was` with `now` brings a package that already exists into scope.
pub fn Scope.is_entry(self, was: read Row?, now: Row) -> Bool {
  was is not none and not @covers(was) and @covers(now)
}

pub fn Scope.has_clause(self) -> Bool { @included is not none or @excluded is not none }

// Returns the clauses as a script writes them.
pub fn Scope.words(self) -> List<Text> {
  var words = List<Text>()
  if @included is some(clause) { words.append(["where", clause.word()]) }
  if @excluded is some(clause) { words.append(["unless", clause.word()]) }
  words
}

fn Clause.word(self) -> Text { "{@field}={@values.values.join(",")}" }
