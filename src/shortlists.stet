// A scope lets any number of twins stay, so long as none is covered. To spare each of them a search
// of all the others, a shortlist keeps the covered names of each stem that has many.
import ./names { NameIndex }
import ./policy { stem }

pub const max_searched_twins = 8

pub type Shortlist { crowded_stems: Set<Text>, covered: NameIndex }

// Whoever keeps a shortlist claims that it omits no covered name.
pub spec fn Shortlist.omits(self, name: Str) -> Bool {
  @crowded_stems.has(stem(name)) and not @covered.has(name)
}

pub fn Shortlist.of(names: NameIndex, is_covered: fn(Str) -> Bool) -> Shortlist {
  claim every name: Text {
    if names.has(name) and is_covered(name) { not result.omits(name) }
  }

  var shortlist = Shortlist { crowded_stems: Set(), covered: NameIndex.new() }
  for key in names.stems_with_more_than(max_searched_twins) {
    shortlist.add_stem(names, key, is_covered)
  }

  shortlist
}

pub fn Shortlist.follow_write(
  edit self,
  names: NameIndex,
  written: Str,
  is_covered: fn(Str) -> Bool,
) {
  claim every name: Text {
    if names.has(name) and is_covered(name) and @omits(name) {
      name != written and (old self).omits(name)
    }
  }

  key = stem(written)
  if @crowded_stems.has(key) {
    if is_covered(written) { @covered.add(written) } else { @covered.remove(written) }
  } else if names.count_with_stem(key) > max_searched_twins {
    @add_stem(names, key, is_covered)
  }
}

fn Shortlist.add_stem(edit self, names: NameIndex, key: Str, is_covered: fn(Str) -> Bool) {
  claim every name: Text {
    if names.has(name) and is_covered(name) and @omits(name) { (old self).omits(name) }
  }

  group = names.with_stem(key)
  for at, name in group {
    invariant every i in 0..at { @covered.has(group[i]) or not is_covered(group[i]) }

    if is_covered(name) { @covered.add(name) }
  }

  @crowded_stems.add(key)
}

// Counts the names that have a crowded stem, covered or not.
pub fn Shortlist.count_names(self, names: NameIndex) -> Int {
  @crowded_stems.map(key => names.count_with_stem(key)).sum()
}

// Returns the index to search for this name's covered twins.
pub fn candidates(shortlist: read Shortlist?, names: NameIndex, name: Str) -> read NameIndex {
  if shortlist is some(list)
      and not list.crowded_stems.is_empty()
      and list.crowded_stems.has(stem(name)) {
    return list.covered
  }

  names
}
