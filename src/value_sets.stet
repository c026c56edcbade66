// The values that a rule lists. They're kept in order, so a long list is quick to search.

pub type ValueSet { pub readonly values: List<Text> }
  claim @values.strictly_sorted((a, b) => a < b)

// A saved rule may list its values in any order, and more than once.
pub ValueSet is StandIn {
  is_lossless = true

  fn stand_in(self) -> List<Text> { @values }
  fn from_stand_in(take values: List<Text>) -> ValueSet? { ValueSet.of(values) }
}

pub fn ValueSet.of(take values: List<Text>) -> ValueSet {
  claim every value: Text { result.values.has(value) == (old values).has(value) }
  claim if (old values).strictly_sorted((a, b) => a < b) { result.values == old values } by {
    same_members_sorted(result.values, old values, (a, b) => a < b)
  }

  values.sort()
  values.dedup()
  ValueSet { values }
}

pub fn ValueSet.has(self, value: Str) -> Bool {
  claim result == @values.has(value)

  @values.get(@values.partition_point(other => other < value)) == value
}
