// A package's record, apart from its name: fields that each hold a set of values.
import bytes { Bytes }

// One value of one field, such as `maintainers=ann`.
pub data Fact { field: Text, value: Text }

Fact is Ordered

// The facts are in order and never repeat, so a maintainer who's listed twice counts once.
pub type Row { pub readonly facts: List<Fact> }
  where every i in 1..facts.size { facts[i - 1] < facts[i] }

pub Row is Bytes

pub spec fn Row.has(self, field: Text, value: Text) -> Bool { @facts.has(Fact { field, value }) }

// The field has each of these values, and no two of them are the same.
pub spec fn Row.has_different(self, field: Text, values: [Text]) -> Bool {
  values.all_distinct(value => value) and every value in values { @has(field, value) }
}

pub fn Row.of(take facts: List<Fact>) -> Row {
  claim every fact: Fact { result.facts.has(fact) == (old facts).has(fact) }

  facts.sort()
  facts.dedup()
  Row { facts }
}

pub fn Row.has_fact(self, fact: Fact) -> Bool {
  claim result == @facts.has(fact)

  @facts.get(@facts.partition_point(other => other < fact)) == fact
}

pub fn Row.count_values(self, field: Str) -> Int { @facts.count(fact => fact.field == field) }

// Returns this row with each of `fields` emptied, and then `facts` added.
pub fn Row.edited(self, fields: [Text], facts: [Fact]) -> Row {
  claim result.is_edit_of(self, fields, facts)

  replaced = Set.of(fields)
  Row.of(@facts.filter(fact => not replaced.has(fact.field)) + facts)
}

pub spec fn Row.is_edit_of(self, was: Row, fields: [Text], added: [Fact]) -> Bool {
  every fact: Fact {
    @facts.has(fact) == (added.has(fact) or (was.facts.has(fact) and not fields.has(fact.field)))
  }
}

// Returns the row as a script writes it, as in `license=MIT maintainers=ann,bob`.
pub fn Row.words(self) -> List<Text> {
  @facts.chunks_by(fact => fact.field[..]).map(group => {
    "{group[0].field}={group.map(fact => fact.value[..]).join(",")}"
  })
}
