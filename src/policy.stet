// What each kind of rule asks of a package.
import bytes { Bytes }
import unicode
import ./rows { Row }
import ./scopes { Scope }
import ./value_sets { ValueSet }

pub data Rule { kind: Kind, scope: Scope = Scope {} }

pub type Kind =
  | each_row(RowRule)
  | distinct_names  // No two names differ only in punctuation.

// A rule that one row can be judged by, without looking at the others.
pub type RowRule = at_least(count: Size, field: Text) | only(field: Text, allowed: ValueSet)

pub Kind is Bytes

// Before there were scopes, a rule was saved as just its kind.
pub Rule is Bytes {
  version = 2

  fn upgrade(take old: Kind) -> Rule { Rule { kind: old } }
}

// It's a distinct-names rule that lets some twins stay.
pub fn Rule.spares_twins(self) -> Bool { @kind is :distinct_names and @scope.has_clause() }

// Judges a row by itself, so distinct-names accepts any.
pub fn Rule.accepts(self, row: Row) -> Bool {
  :each_row(rule) = @kind else return true
  not @scope.covers(row) or rule.accepts(row)
}

// A version that breaks the rule is always worse than one that isn't covered.
pub fn Rule.is_no_worse(self, row: Row, other: Row) -> Bool {
  :each_row(rule) = @kind else return true
  @accepts(row) or (@scope.covers(other) and rule.is_no_worse(row, other))
}

pub fn RowRule.accepts(self, row: Row) -> Bool {
  match self {
    :at_least(count, field) => row.count_values(field) >= count
    :only(field, allowed) => row.facts.all(fact => fact.field != field or allowed.has(fact.value))
  }
}

// Compares two versions of a package.
pub fn RowRule.is_no_worse(self, row: Row, other: Row) -> Bool {
  match self {
    :at_least(_, field) => row.count_values(field) >= other.count_values(field)
    :only(field, allowed) => row.facts.all(fact => {
      fact.field != field or allowed.has(fact.value) or other.has_fact(fact)
    })
  }
}

// `at-least` accepts a row just if that many different values can be picked from the field.
pub proof fn at_least_counts_different_values(count: Size, field: Text, row: Row) {
  claim RowRule.at_least(count, field).accepts(row)
    == any values: List<Text> { values.size >= count and row.has_different(field, values) }

  spec all = row.facts.filter(fact => fact.field == field).map(fact => fact.value)
  prove row.has_different(field, all)
  prove every values: List<Text> {
    if row.has_different(field, values) { values.size <= all.size }
  } by {
    pigeonhole(values, value => value, all)
  }
}

// `only` accepts a row just if the field has no value that isn't allowed.
pub proof fn only_forbids_other_values(field: Text, allowed: List<Text>, row: Row) {
  claim RowRule.only(field, ValueSet.of(allowed)).accepts(row)
    == not any value: Text { row.has(field, value) and not allowed.has(value) }
}

// For `at-least`, a version is no worse just if it meets every minimum that the other does.
pub proof fn no_worse_keeps_every_minimum(count: Size, field: Text, row: Row, other: Row) {
  claim RowRule.at_least(count, field).is_no_worse(row, other) == every minimum: Size {
    RowRule.at_least(minimum, field).accepts(row)
      or not RowRule.at_least(minimum, field).accepts(other)
  }
}

// For `only`, a version is no worse just if the other has each forbidden value that it has.
pub proof fn no_worse_gains_no_forbidden_value(
  field: Text,
  allowed: List<Text>,
  row: Row,
  other: Row,
) {
  claim RowRule.only(field, ValueSet.of(allowed)).is_no_worse(row, other) == every value: Text {
    if row.has(field, value) and not allowed.has(value) { other.has(field, value) }
  }
}

// A row that isn't covered meets the rule, and beats any that breaks it. Rows that are covered are
// judged as if there were no scope.
pub proof fn scopes_only_let_rows_off(unscoped: RowRule, scope: Scope, row: Row, other: Row) {
  spec rule = Rule { kind: :each_row(unscoped), scope }

  claim rule.accepts(row) == (unscoped.accepts(row) or not scope.covers(row))
  claim if not rule.accepts(row) {
    rule.is_no_worse(row, other) == (scope.covers(other) and unscoped.is_no_worse(row, other))
  }
}

// A version that's no worse than another meets the rule if that does, and beats all that it beats.
pub proof fn no_worse_carries_over(rule: Rule) {
  claim every row: Row {
    every other: Row {
      if rule.is_no_worse(row, other) {
        (rule.accepts(row) or not rule.accepts(other)) and every third: Row {
          rule.is_no_worse(row, third) or not rule.is_no_worse(other, third)
        }
      }
    }
  }
}

// Returns the name without its punctuation. Two names that have the same stem are twins.
pub fn stem(name: Str) -> Text {
  claim never panics
  claim terminates

  var kept = ""
  for char in name.chars {
    invariant kept.size + _rest.size <= name.size

    if not is_punctuation(char) { kept.push_char(char) }
  }

  kept
}

// Unicode counts some of ASCII's punctuation, such as + and ~, as symbols. Other symbols, such as
// emoji, do tell names apart.
fn is_punctuation(char: Char) -> Bool {
  if Int(char) < 128 { return char is '!'..='/' | ':'..='@' | '['..='`' | '{'..='~' }
  unicode.category(char).label.starts_with("P")
}

// Returns the rule as a script writes it.
pub fn Rule.describe(self) -> Text { ([@kind.describe()] + @scope.words()).join(" ") }

fn Kind.describe(self) -> Text {
  match self {
    :each_row(:at_least(count, field)) => "at-least {count} {field}"
    :each_row(:only(field, allowed)) => "only {field} {allowed.values.join(",")}"
    :distinct_names => "distinct-names"
  }
}
