// Which packages a rule covers.
import ./rows { Row }
import ./value_sets { ValueSet }

// The values are shared, so a scope is cheap to copy however long its lists are.
pub data Clause { field: Text, values: Frozen<ValueSet> }

pub data Scope {
  included: Clause? = none,  // The `where` clause.
  excluded: Clause? = none,  // The `unless` clause.
}

fn Clause.matches(self, row: Row) -> Bool {
  row.facts.any(fact => fact.field == @field and @values.has(fact.value))
}

pub fn Scope.covers(self, version: read Row?) -> Bool {
  row = version else return false
  if @included is some(clause) and not clause.matches(row) { return false }
  if @excluded is some(clause) and clause.matches(row) { return false }
  true
}

// Replacing `was` with `now` brings a package that already exists into scope.
pub fn Scope.is_entry(self, was: read Row?, now: Row) -> Bool {
  was is not none and not @covers(was) and @covers(now)
}

pub fn Scope.has_clause(self) -> Bool { @included is not none or @excluded is not none }

// Returns the clauses as a script writes them.
pub fn Scope.words(self) -> List<Text> {
  var words = List<Text>()
  if @included is some(clause) { words.append(["where", clause.word()]) }
  if @excluded is some(clause) { words.append(["unless", clause.word()]) }
  words
}

fn Clause.word(self) -> Text { "{@field}={@values.values.join(",")}" }
