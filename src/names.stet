// An index that finds a name's twins: the other names that differ from it only in punctuation.
import ./policy { stem }

pub spec fn are_twins(a: Str, b: Str) -> Bool { a != b and stem(a) == stem(b) }

pub type NameIndex { by_stem: Map<Text, Set<Text>> = Map() }
  claim every key, group in @by_stem {
    every name in group { stem(name) == key }
  }

pub fn NameIndex.has(self, name: Str) -> Bool {
  @by_stem.get(stem(name)) is some(group) and group.has(name)
}

pub fn NameIndex.new() -> NameIndex {
  claim every name: Text { not result.has(name) }

  NameIndex {}
}

pub fn NameIndex.add(edit self, name: Str) {
  claim every other: Text { @has(other) == (other == name or (old self).has(other)) }

  @by_stem.get_or_insert(stem(name), Set()).add(name)
}

pub fn NameIndex.remove(edit self, name: Str) {
  claim every other: Text { @has(other) == (other != name and (old self).has(other)) }

  key = stem(name)
  edit group = @by_stem.get(key) else return
  group.swap_remove(name)
  if group.is_empty() { @by_stem.swap_remove(key) }
}

// Returns a twin of `name` that's wanted. The name itself needn't be in the index.
pub fn NameIndex.twin_of(self, name: Str, is_wanted: fn(Str) -> Bool) -> Text? {
  claim if result is some(twin) { @has(twin) and are_twins(name, twin) and is_wanted(twin) }

  claim if result is none {
    every other: Text {
      if @has(other) and are_twins(name, other) { not is_wanted(other) }
    }
  }

  group = try @by_stem.get(stem(name))
  for other in group {
    if other != name and is_wanted(other) { return other }
  }

  none
}

pub fn NameIndex.with_stem(self, key: Str) -> List<Text> {
  claim every name: Text { result.has(name) == (@has(name) and stem(name) == key) }

  group = @by_stem.get(key) else return []
  group.keys()
}

pub fn NameIndex.count_with_stem(self, key: Str) -> Size { @by_stem.get(key)?.size else 0 }

pub fn NameIndex.stems_with_more_than(self, count: Size) -> List<Text> {
  @by_stem.filter_map((key, group) => if group.size > count { copy key } else { none })
}
