// The table of committed rows, and what it means for one of them to break a rule.
import sorted
import ./names { NameIndex, are_twins }
import ./policy { Rule, stem }
import ./rows { Row }
import ./scopes { Scope }
import ./shortlists { Shortlist, candidates }

pub type Packages { pub readonly rows: sorted.SortedMap<Text, Row>, pub readonly names: NameIndex }
  claim @rows.is_valid()
  claim every name: Text { @names.has(name) == @rows.has(name) }

// The definition of a violation, which every other claim rests on. It doesn't use the index.
pub spec fn Packages.breaks(self, rule: Rule, name: Str) -> Bool {
  @rows.get(name) is some(row) and match rule.kind {
    :each_row(_) => not rule.accepts(row)
    :distinct_names => any other: Text {
      are_twins(name, other) and clash(rule.scope, row, @rows.get(other))
    }
  }
}

// Two twins clash if they both exist, and either is covered.
pub spec fn clash(scope: Scope, row: Row, twin_row: Row?) -> Bool {
  twin_row is not none and (scope.covers(row) or scope.covers(twin_row))
}

// If one twin is in a clash, they all are.
pub proof fn twins_break_together(packages: Packages, rule: Rule, name: Text) {
  require rule.kind is :distinct_names
  claim every twin: Text {
    if are_twins(name, twin) and packages.rows.has(name) and packages.rows.has(twin) {
      packages.breaks(rule, twin) == packages.breaks(rule, name)
    }
  }
}

pub fn Packages.new() -> Packages {
  claim every name: Text { not result.rows.has(name) }

  Packages { rows: sorted.SortedMap.new(), names: NameIndex.new() }
}

// The shortlist omits no covered name.
pub spec fn Packages.fits(self, scope: Scope, shortlist: Shortlist?) -> Bool {
  every name: Text {
    if shortlist is some(list) and scope.covers(@rows.get(name)) { not list.omits(name) }
  }
}

pub fn Packages.is_violator(self, rule: Rule, name: Str, shortlist: read Shortlist?) -> Bool {
  proved require @fits(rule.scope, shortlist)
  claim result == @breaks(rule, name)

  row = @rows.get(name) else return false
  match rule.kind {
    :each_row(_) => not rule.accepts(row)
    :distinct_names if rule.scope.covers(row) => @names.twin_of(name, _ => true) is not none
    :distinct_names => @covered_twin(rule.scope, name, shortlist) is not none
  }
}

fn Packages.covered_twin(self, scope: Scope, name: Str, shortlist: read Shortlist?) -> Text? {
  proved require @fits(scope, shortlist)
  claim if result is some(twin) {
    are_twins(name, twin) and scope.covers(@rows.get(twin))
  } else {
    every other: Text {
      not (are_twins(name, other) and scope.covers(@rows.get(other)))
    }
  }

  candidates(shortlist, @names, name).twin_of(name, other => scope.covers(@rows.get(other)))
}

// Sets a row, or deletes it if `row` is none. Returns the row that was there.
pub fn Packages.write(edit self, name: Str, row: Row?) -> Row? {
  claim @rows.get(name) == row and result == (old @rows).get(name)
  claim every other: Text { other == name or @rows.get(other) == (old @rows).get(other) }
  claim every rule: Rule {
    every other: Text {
      @may_affect(rule, name, result, other)
        or @breaks(rule, other) == (old self).breaks(rule, other)
    }
  }

  if row is some(new_row) {
    @names.add(name)
    @rows.put(name, new_row)
  } else {
    @names.remove(name)
    @rows.remove(name)
  }
}

// The write of `name` that has just replaced this row may have changed whether `other` breaks the
// rule. It can't have if `other` clashes with a third twin.
pub spec fn Packages.may_affect(self, rule: Rule, name: Str, replaced: Row?, other: Str) -> Bool {
  if other == name { return true }
  row = @rows.get(other) else return false
  rule.kind is :distinct_names
    and are_twins(name, other)
    and clash(rule.scope, row, replaced) != clash(rule.scope, row, @rows.get(name))
    and not any third: Text {
      third != name and are_twins(other, third) and clash(rule.scope, row, @rows.get(third))
    }
}

// Returns the twins whose standing under the rule may have changed with that write.
pub fn Packages.affected_twins(
  self,
  rule: Rule,
  name: Str,
  replaced: Row?,
  shortlist: read Shortlist?,
) -> List<Text> {
  proved require @fits(rule.scope, shortlist)
  claim every other: Text {
    if other != name and @may_affect(rule, name, replaced, other) { result.has(other) }
  }

  if rule.kind is not :distinct_names or @names.twin_of(name, _ => true) is none { return [] }

  // The rest clash with it.
  if @covered_twin(rule.scope, name, shortlist) is some(twin) { return [twin] }
  if rule.scope.covers(replaced) == rule.scope.covers(@rows.get(name)) { return [] }
  @names.with_stem(stem(name))
}
