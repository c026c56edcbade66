// The values that an `only` rule allows. They're kept in order, so a long list is quick to search.

pub type Allowed { pub readonly values: List<Text> }
  claim @values.strictly_sorted((a, b) => a < b)

// A saved rule may list its values in any order, and more than once.
pub Allowed is StandIn {
  is_lossless = true

  fn stand_in(self) -> List<Text> { @values }
  fn from_stand_in(take values: List<Text>) -> Allowed? { Allowed.of(values) }
}

pub fn Allowed.of(take values: List<Text>) -> Allowed {
  claim every value: Text { result.values.has(value) == (old values).has(value) }
  claim if (old values).strictly_sorted((a, b) => a < b) { result.values == old values } by {
    same_members_sorted(result.values, old values, (a, b) => a < b)
  }

  values.sort()
  values.dedup()
  Allowed { values }
}

pub fn Allowed.has(self, value: Str) -> Bool {
  claim result == @values.has(value)

  @values.get(@values.partition_point(other => other < value)) == value
}
