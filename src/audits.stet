// How far a rule's scan has come, and the violations that it knows of.
import bytes { Bytes }
import ./packages { Packages }
import ./policy { Rule }
import ./rows { Row }
import ./shortlists { Shortlist }

// The scan goes in order of name. Its place is a name and not a position, so it stays put while
// rows come and go, and needn't be the name of a row that still exists.
pub type Progress = unstarted | through(Text) | complete

pub Progress is Bytes

pub type BatchSize = Int where it >= 1

pub fn Progress.covers(self, name: Str) -> Bool {
  match self {
    :unstarted => false
    :through(last) => name <= last
    :complete => true
  }
}

pub fn Progress.is_before(self, other: Progress) -> Bool {
  match self {
    :unstarted => other is not :unstarted
    :through(last) => other is :complete or (other is :through(later) and last < later)
    :complete => false
  }
}

// Returns the first name that the scan hasn't passed.
fn Progress.next_row(self, packages: Packages) -> Text? {
  claim if result is some(next) { packages.rows.has(next) and not @covers(next) }
  claim every name: Text {
    if packages.rows.has(name) and not @covers(name) { result is some(next) and next <= name }
  }

  match self {
    :unstarted => packages.rows.first()?.key
    :through(last) => {
      var rest = packages.rows.iter().greater_than(last)
      rest.next()?.key
    }
    :complete => none
  }
}

// Returns where the scan will be once it has checked `size` more rows.
pub fn Progress.after_batch(self, packages: Packages, size: BatchSize) -> Progress {
  claim self is :complete or @is_before(result)

  rest = match self {
    :unstarted => packages.rows.iter()
    :through(last) => packages.rows.iter().greater_than(last)
    :complete => return :complete
  }

  for done, entry in rest {
    if done + 1 == size {
      place = Progress.through(entry.key)
      return if place.next_row(packages) is none { :complete } else { place }
    }
  }

  :complete
}

pub data Audit {
  rule: Rule,
  progress: Progress = :unstarted,
  violators: Set<Text> = Set(),
  shortlist: Shortlist? = none,
}

pub fn Audit.new(rule: Rule, packages: Packages) -> Audit {
  claim result.rule == rule and result.progress is :unstarted and result.is_exact(packages)

  if not rule.spares_twins() { return Audit { rule } }
  shortlist = Shortlist.of(packages.names, name => rule.scope.covers(packages.rows.get(name)))
  Audit { rule, shortlist }
}

pub spec fn Audit.fits(self, packages: Packages) -> Bool { packages.fits(@rule.scope, @shortlist) }

// The list has every violator that the scan has passed, and nothing else.
pub spec fn Audit.is_exact(self, packages: Packages) -> Bool {
  @fits(packages) and every name: Text { @is_exact_at(packages, name) }
}

pub spec fn Audit.is_exact_at(self, packages: Packages, name: Str) -> Bool {
  @violators.has(name) == (@progress.covers(name) and packages.breaks(@rule, name))
}

// The list is exact, except perhaps at a name that has just been written and at its twins.
pub spec fn Audit.is_exact_except(self, packages: Packages, name: Str, replaced: Row?) -> Bool {
  @fits_except(packages, name) and every other: Text {
    packages.may_affect(@rule, name, replaced, other) or @is_exact_at(packages, other)
  }
}

spec fn Audit.fits_except(self, packages: Packages, name: Str) -> Bool {
  every other: Text {
    if @shortlist is some(list) and other != name and @rule.scope.covers(packages.rows.get(other)) {
      not list.omits(other)
    }
  }
}

pub fn Audit.is_valid(self) -> Bool { @progress is :complete and @violators.is_empty() }

pub fn Audit.is_violator(self, packages: Packages, name: Str) -> Bool {
  proved require @fits(packages)
  claim result == packages.breaks(@rule, name)

  packages.is_violator(@rule, name, @shortlist)
}

// Brings the list up to date after a write.
pub fn Audit.follow_write(edit self, packages: Packages, name: Str, replaced: Row?) {
  proved require @is_exact_except(packages, name, replaced)
  claim @rule == old @rule and @progress == old @progress
  claim @is_exact(packages)

  if edit @shortlist is some(list) {
    list.follow_write(packages.names, name, other => @rule.scope.covers(packages.rows.get(other)))
  }

  @recheck(packages, name)
  twins = packages.affected_twins(@rule, name, replaced, @shortlist)
  for at, twin in twins {
    invariant every other: Text {
      @is_exact_at(packages, other) or any i in at..twins.size { twins[i] == other }
    }

    @recheck(packages, twin)
  }
}

fn Audit.recheck(edit self, packages: Packages, name: Str) {
  proved require @fits(packages)
  claim identical(self, Audit { ..old self, violators: @violators })
  claim @is_exact_at(packages, name)
  claim every other: Text {
    other == name or @violators.has(other) == (old @violators).has(other)
  }

  if @progress.covers(name) and @is_violator(packages, name) {
    @violators.add(name)
  } else {
    @violators.swap_remove(name)
  }
}

// `found` has the violators from the scan's place up to `goal`, in order.
pub spec fn Audit.finds(self, packages: Packages, goal: Progress, found: [Text]) -> Bool {
  found.strictly_sorted((a, b) => a < b) and every name: Text {
    found.has(name)
      == (goal.covers(name) and not @progress.covers(name) and packages.breaks(@rule, name))
  }
}

// Checks the rows from the scan's place up to `goal`, and returns the violators among them.
pub fn Audit.advance(edit self, packages: Packages, take goal: Progress) -> List<Text> {
  require @progress.is_before(goal)
  proved require @is_exact(packages)
  claim @rule == old @rule and @progress == old goal
  claim @is_exact(packages)
  claim (old self).finds(packages, old goal, result)

  var found = List<Text>()
  loop {
    invariant @is_exact(packages) and @rule == old @rule
    invariant @progress == old @progress or (old @progress).is_before(@progress)
    invariant (old self).finds(packages, @progress, found)
    invariant every name: Text {
      if @progress.covers(name) { goal.covers(name) }
    }

    next = @progress.next_row(packages) else break
    if not goal.covers(next) { break }
    @progress = :through(next)
    if @is_violator(packages, next) {
      @violators.add(next)
      found.push(next)
    }
  }

  @progress = goal
  found
}
