// Reads one line of a script. README.md lists the commands.
import unicode
import ./audits { BatchSize }
import ./policy { Kind, Rule }
import ./rows { Fact, Row }
import ./scopes { Clause, Scope }
import ./stray_equals
import ./value_sets { ValueSet }

const default_batch_size = 1000
const scope_usage = "[where FIELD=VALUE,...] [unless FIELD=VALUE,...]"

// `session` is empty if the line names none.
pub data Line { session: Text, command: Command }

pub type Command = begin | commit | rollback | statement(Statement) | policy(PolicyCommand)

// These run in the session's transaction, or else in one of their own.
pub type Statement =
  | put(name: Text, row: Row)
  | set(name: Text, fields: List<Text>, facts: List<Fact>)
  | delete(name: Text)
  | rename(old_name: Text, new_name: Text)
  | get(name: Text)
  | list

// These are never part of a transaction.
pub type PolicyCommand =
  | add_rule(rule_name: Text, rule: Rule)
  | drop_rule(rule_name: Text)
  | scan(rule_name: Text, size: BatchSize)
  | finish(rule_name: Text, size: BatchSize)
  | violations(rule_name: Text)
  | check(rule_name: Text)
  | status

pub data SyntaxError { message: Text }

// Parses a line as it was read. If it has no newline, it may be the start of some other command.
// Returns none for a blank line or a comment.
pub fn parse_whole(bytes: [u8], has_newline: Bool) -> Line? {
  claim if succeeds and result is some(parsed) {
    has_newline and stores_nothing_unseen(parsed.command)
  }

  claim if succeeds and result is some(parsed) { stray_equals.none_in_command(parsed.command) }

  text = bytes.utf8() else fail SyntaxError { message: "the line isn't UTF-8" }
  words = text.words().list()
  first = try words.first()
  if first.starts_with("#") { return none }
  if words.any(word => word.chars.any(char => char.is_unsafe_to_print())) {
    fail SyntaxError { message: "the line has a control character" }
  }

  session = first.strip_suffix(":") else ""
  command_words = if session.is_empty() { words[..] } else { words[1..] }
  command = parse_command(command_words)

  // These two are only reported if the line has no other mistake.
  if not has_newline {
    fail SyntaxError { message: "the line has no newline, so it may have been cut short" }
  }

  if stray_equals.first_in_command(command_words) is some(value) {
    fail SyntaxError { message: "{value} has an =, so it can't be one of a list of values" }
  }

  Line { session, command }
}

spec fn stores_nothing_unseen(command: Command) -> Bool {
  match command {
    :statement(:put(name, row)) => is_all_seen(name) and are_all_seen(row.facts)
    :statement(:set(_, _, facts)) => are_all_seen(facts)
    :statement(:rename(_, new_name)) => is_all_seen(new_name)
    else => true
  }
}

spec fn are_all_seen(facts: [Fact]) -> Bool {
  every fact in facts { is_all_seen(fact.field) and is_all_seen(fact.value) }
}

spec fn is_all_seen(text: Str) -> Bool {
  every char in text.chars.remaining() { not is_unseen(char) }
}

fn parse_command(words: [Str]) -> Command {
  claim if succeeds { stores_nothing_unseen(result) }
  claim if succeeds and stray_equals.first_in_command(words) is none {
    stray_equals.none_in_command(result)
  }

  match words {
    ["begin"] => :begin
    ["commit"] => :commit
    ["rollback"] => :rollback
    ["put", word, ..] => {
      (_, facts) = parse_fields(words[2..])
      name = parse_name(word)
      refuse_unseen(name)
      refuse_unseen_facts(facts)
      :statement(:put(name, Row.of(facts)))
    }
    ["set", word, _, ..] => {
      (fields, facts) = parse_fields(words[2..])
      name = parse_name(word)
      refuse_unseen_facts(facts)
      :statement(:set(name, fields, facts))
    }
    ["delete", name] => :statement(:delete(parse_name(name)))
    ["rename", old_word, new_word] => {
      old_name = parse_name(old_word)
      new_name = parse_name(new_word)
      refuse_unseen(new_name)
      :statement(:rename(old_name, new_name))
    }
    ["get", name] => :statement(:get(parse_name(name)))
    ["list"] => :statement(:list)
    ["add-rule", rule_name, ..] => :policy(:add_rule(rule_name, parse_rule(words[2..])))
    ["drop-rule", rule_name] => :policy(:drop_rule(rule_name))
    ["scan", rule_name] => :policy(:scan(rule_name, default_batch_size))
    ["scan", rule_name, size] => :policy(:scan(rule_name, parse_batch_size(size)))
    ["finish", rule_name] => :policy(:finish(rule_name, default_batch_size))
    ["finish", rule_name, size] => :policy(:finish(rule_name, parse_batch_size(size)))
    ["violations", rule_name] => :policy(:violations(rule_name))
    ["check", rule_name] => :policy(:check(rule_name))
    ["status"] => :policy(:status)
    [verb, ..] => fail misuse(verb)
    [] => fail SyntaxError { message: "expected a command after the session's name" }
  }
}

fn misuse(verb: Str) -> SyntaxError {
  operands = match verb {
    "begin" | "commit" | "rollback" | "list" | "status" => ""
    "put" => " NAME [FIELD=VALUE,...]..."
    "set" => " NAME FIELD=VALUE,..."
    "delete" | "get" => " NAME"
    "rename" => " OLD NEW"
    "add-rule" =>
      " RULE (at-least COUNT FIELD | only FIELD VALUE,... | distinct-names) {scope_usage}"
    "drop-rule" | "violations" | "check" => " RULE"
    "scan" | "finish" => " RULE [ROWS]"
    else => return SyntaxError { message: "unknown command {verb}" }
  }

  SyntaxError { message: "expected {verb}{operands}" }
}

fn parse_rule(words: [Str]) -> Rule {
  (kind, size) = parse_kind(words)
  Rule { kind, scope: parse_scope(words[size..]) }
}

// Also returns how many words it took. Any of them may be `where` or `unless`, as a field can be.
fn parse_kind(words: [Str]) -> (Kind, Size) {
  match words {
    ["at-least", digits, field, ..] => {
      count = whole_number(digits) else fail SyntaxError { message: "{digits} isn't a count" }
      (:each_row(:at_least(count, parse_name(field))), 3)
    }
    ["only", field, values, ..] =>
      (:each_row(:only(parse_name(field), ValueSet.of(parse_values(values)))), 3)
    ["distinct-names", ..] => (:distinct_names, 1)
    else => fail misuse("add-rule")
  }
}

fn parse_scope(words: [Str]) -> Scope {
  match words {
    [] => Scope {}
    ["where", included] => Scope { included: parse_clause(included) }
    ["unless", excluded] => Scope { excluded: parse_clause(excluded) }
    ["where", included, "unless", excluded] => Scope {
      included: parse_clause(included),
      excluded: parse_clause(excluded),
    }
    else => fail misuse("add-rule")
  }
}

fn parse_clause(word: Str) -> Clause {
  claim if succeeds and stray_equals.first_in_field(word) is none {
    stray_equals.none_in_values(result.values.values)
  }

  (_, facts) = parse_fields([word])
  first = facts.first() else fail SyntaxError { message: "{word} has no values" }
  refuse_unseen_facts(facts)
  Clause { field: first.field, values: Frozen.of(ValueSet.of(facts.map(fact => copy fact.value))) }
}

fn whole_number(digits: Str) -> Size? { Size.of(try digits.parse_digits(10)) }

fn parse_batch_size(digits: Str) -> BatchSize {
  BatchSize.of(whole_number(digits) else 0)
    else fail SyntaxError { message: "{digits} isn't a number of rows, from 1 up" }
}

// A word with = in it is a field and its values, so finding one here means that a name is missing.
fn parse_name(word: Str) -> Text {
  if word.has('=') {
    fail SyntaxError { message: "expected a name, but found {word}" }
  }

  word
}

// Returns the fields that the words name, and their values. `FIELD=` has none.
fn parse_fields(words: [Str]) -> (List<Text>, List<Fact>) {
  spec is_clean = every word in words { stray_equals.first_in_field(word) is none }

  claim if succeeds and is_clean { stray_equals.none_in_facts(result.1) }
  claim if succeeds and words.size == 1 {
    every fact in result.1 { fact.field == words[0].cut('=').0 }
  }

  var fields = Set<Text>(), facts = List<Fact>()
  for word in words {
    invariant every fact in facts { fields.has(fact.field) }
    invariant every fact in facts { words.size != 1 or fact.field == words[0].cut('=').0 }
    invariant if is_clean { stray_equals.none_in_facts(facts) }

    (field, rest) = word.cut('=')
    if field.is_empty() { fail SyntaxError { message: "{word} names no field" } }
    values = rest else fail SyntaxError { message: "expected FIELD=VALUE, but found {word}" }
    if not fields.add(field) { fail SyntaxError { message: "{field} is given twice" } }
    if values.is_empty() { continue }
    for value in parse_values(values) { facts.push(Fact { field, value }) }
  }

  (fields.into_list(), facts)
}

fn parse_values(text: Str) -> List<Text> {
  claim if succeeds and stray_equals.first_in_list(text) is none {
    stray_equals.none_in_values(result)
  }

  values: List<Text> = text.split(',').map(value => copy value)
  if values.has("") { fail SyntaxError { message: "{text} has an empty value" } }
  values
}

// Only what a line would store is checked, so that what's already saved can be named to clean it
// up.
fn refuse_unseen_facts(facts: [Fact]) {
  claim succeeds == are_all_seen(facts)

  for fact in facts {
    refuse_unseen(fact.field)
    refuse_unseen(fact.value)
  }
}

fn refuse_unseen(text: Str) {
  claim succeeds == is_all_seen(text)

  for char in text.chars {
    invariant is_all_seen(text) == is_all_seen(_rest)

    if is_unseen(char) {
      code = Int(char).hex(4).upper_ascii()
      fail SyntaxError { message: "the line has U+{code}, a character that can't be seen" }
    }
  }
}

fn is_unseen(char: Char) -> Bool {
  if Int(char) < 128 { return char == ' ' }  // This saves a lookup for most text.
  unicode.category(char) is :format | :space_separator | :line_separator | :paragraph_separator
}
