// The table of committed rows, and what it means for one of them to break a rule.
import sorted
import ./names { NameIndex, are_twins }
import ./policy { Rule }
import ./rows { Row }

pub type Packages { pub readonly rows: sorted.SortedMap<Text, Row>, pub readonly names: NameIndex }
  claim @rows.is_valid()
  claim every name: Text { @names.has(name) == @rows.has(name) }

// The definition of a violation, which every other claim rests on. It doesn't use the index.
pub spec fn Packages.breaks(self, rule: Rule, name: Str) -> Bool {
  match rule.kind {
    :each_row(_) => @rows.get(name) is some(row) and not rule.accepts(row)
    :distinct_names => @rows.has(name)
      and any other: Text { @rows.has(other) and are_twins(name, other) }
  }
}

pub fn Packages.new() -> Packages {
  claim every name: Text { not result.rows.has(name) }

  Packages { rows: sorted.SortedMap.new(), names: NameIndex.new() }
}

pub fn Packages.is_violator(self, rule: Rule, name: Str) -> Bool {
  claim result == @breaks(rule, name)

  row = @rows.get(name) else return false
  match rule.kind {
    :each_row(_) => not rule.accepts(row)
    :distinct_names => @names.twin_of(name, Set()) is not none
  }
}

// Sets a row, or deletes it if `row` is none. Returns the one other row whose standing under a rule
// may have changed. If the name has several twins, they're violators with it or without it.
pub fn Packages.write(edit self, name: Str, row: Row?) -> Text? {
  claim @rows.get(name) == row
  claim every other: Text { other == name or @rows.get(other) == (old @rows).get(other) }
  claim every rule: Rule {
    every other: Text {
      other == name or other == result or @breaks(rule, other) == (old self).breaks(rule, other)
    }
  }

  twin = @names.twin_of(name, Set())
  if row is some(new_row) {
    _ = @rows.put(name, new_row)
    @names.add(name)
  } else {
    _ = @rows.remove(name)
    @names.remove(name)
  }

  twin
}
