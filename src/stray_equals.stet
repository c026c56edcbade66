// An = is stray if it's in a list of several values, as in `maintainers=ann,license=GPL`. That's
// likely to be a comma typed for a space.
import ./policy { Rule }
import ./rows { Fact }
import ./script { Command }

// Returns the first value that has a stray =. The words have to be a command that parses. They're
// searched in place of that command, since its values have been sorted, and don't repeat.
pub fn first_in_command(words: [Str]) -> Text? {
  match words {
    ["add-rule", _, "only", _, values, ..] => first_in_list(values) else first_in_fields(words[5..])
    ["put" | "set" | "add-rule", _, ..] => first_in_fields(words[2..])
    else => none
  }
}

// Searches each word that has the form FIELD=VALUE,... and skips the others.
pub fn first_in_fields(words: [Str]) -> Text? {
  claim if result is none {
    every word in words { first_in_field(word) is none }
  }

  for word in words {
    if first_in_field(word) is some(value) { return value }
  }

  none
}

pub fn first_in_field(word: Str) -> Text? { first_in_list(try word.cut('=').1) }

pub fn first_in_list(text: Str) -> Text? {
  spec values = text.split(',').remaining()

  claim (result is not none) == (values.size > 1 and any value in values { value.has('=') })

  found = try text.split(',').first_where(value => value.has('='))
  if text.split(',').count() > 1 { found } else { none }
}

// What the search ensures, in terms of the parsed command and its parts.
pub spec fn none_in_command(command: Command) -> Bool {
  match command {
    :statement(:put(_, row)) => none_in_facts(row.facts)
    :statement(:set(_, _, facts)) => none_in_facts(facts)
    :policy(:add_rule(_, rule)) => none_in_rule(rule)
    else => true
  }
}

pub spec fn none_in_rule(rule: Rule) -> Bool {
  (if rule.kind is :each_row(:only(_, allowed)) { none_in_values(allowed.values) })
    and (if rule.scope.included is some(clause) { none_in_values(clause.values.values) })
    and (if rule.scope.excluded is some(clause) { none_in_values(clause.values.values) })
}

pub spec fn none_in_facts(facts: [Fact]) -> Bool {
  every fact in facts {
    every other in facts {
      other.field != fact.field or other == fact or not fact.value.has('=')
    }
  }
}

pub spec fn none_in_values(values: [Text]) -> Bool {
  every value in values {
    every other in values { other == value or not value.has('=') }
  }
}
