// Guesses how long the parts of a start take, in nanoseconds. They only decide when to make a
// checkpoint, so it's just their proportions that matter. test/many-scans.sh tries them out.
import ./audits { Audit }
import ./packages { Packages }
import ./policy { Rule, stem }
import ./rows { Row }
import ./scopes { Clause }
import ./shortlists { max_searched_twins }
import ./value_sets { ValueSet }

// Replaying any record, apart from its rows.
pub const record = 800

const row_lookup = 350

// Reading a row from a checkpoint.
pub fn loading(name: Str, version: read Row?) -> Int {
  row = version else return 0
  900 + 8 * name.size + row.facts.sum(fact => 100 + fact.field.size + fact.value.size)
}

// Replaying a rule, and its scan as far as that has come.
pub fn replaying(audit: Audit, packages: Packages) -> Int {
  rule = audit.rule
  var total = record
  if audit.shortlist is some(list) {
    total += 10 * packages.rows.size + row_lookup * list.count_names(packages.names)
  }

  for (name, row) in packages.rows.pairs() {
    if not audit.progress.covers(name) { break }
    var lookups = 2
    if rule.spares_twins() {
      lookups += min(packages.names.count_with_stem(stem(name)), max_searched_twins)
    }

    total += lookups * (row_lookup + judging_a_fact(rule) * row.facts.size)
    if rule.kind is :distinct_names { total += 8 * name.size }
  }

  total
}

fn judging_a_fact(rule: Rule) -> Int {
  own_cost = match rule.kind {
    :each_row(:at_least(_, _)) => 2
    :each_row(:only(_, allowed)) => searching(allowed)
    :distinct_names => 0
  }

  own_cost + matching(rule.scope.included) + matching(rule.scope.excluded)
}

fn matching(clause: Clause?) -> Int { searching((clause else return 0).values) }

fn searching(list: ValueSet) -> Int { 4 * list.values.size.bit_width() }
