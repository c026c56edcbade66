// The rows that commits have replaced, kept for as long as an open snapshot may read them.
import sorted
import ./rows { Row }

// The number of commits that had been recorded when the snapshot was opened.
pub type Snapshot = Int

// A row as it was until a commit replaced it. `row` is none if that commit created it.
pub data Version { row: Row?, replaced_by: Int }

pub type History {
  commits: Int = 0,
  readers: sorted.SortedMap<Snapshot, Int>,     // How many times each snapshot is open.
  versions: Map<Text, Deque<Version>> = Map(),  // Each name's are oldest first.
  order: Deque<Text> = Deque(),                 // The name of every version, oldest first.
}
  claim @readers.is_valid()
  claim every snapshot: Int {
    if @readers.get(snapshot) is some(count) { count > 0 and snapshot <= @commits }
  }
  claim every _, kept in @versions { are_in_order(kept.items(), @commits) }

spec fn are_in_order(versions: [Version], commits: Int) -> Bool {
  every j in 0..versions.size {
    versions[j].replaced_by <= commits
      and every i in 0..j { versions[i].replaced_by <= versions[j].replaced_by }
  }
}

// How many times the snapshot is open.
pub spec fn History.uses_of(self, snapshot: Snapshot) -> Int { @readers.get(snapshot) else 0 }

// The version that was replaced by the first commit to write this row since the snapshot.
pub spec fn History.seen(self, snapshot: Snapshot, name: Str) -> Version? {
  first_after((try @versions.get(name)).items(), snapshot)
}

spec fn first_after(versions: [Version], snapshot: Snapshot) -> Version? {
  versions.get(try versions.find_where(version => version.replaced_by > snapshot))
}

pub fn History.new() -> History {
  claim every snapshot: Int { result.uses_of(snapshot) == 0 }

  History { readers: sorted.SortedMap.new() }
}

pub fn History.has_readers(self) -> Bool {
  claim every snapshot: Int { result or @uses_of(snapshot) == 0 }

  not @readers.is_empty()
}

pub fn History.open(edit self) -> Snapshot {
  claim @uses_of(result) == (old self).uses_of(result) + 1
  claim every other: Int {
    other == result or @uses_of(other) == (old self).uses_of(other)
  }

  claim every name: Text { @seen(result, name) is none }
  claim identical(@versions, old @versions)

  @readers.get_or_insert(@commits, 0) += 1
  @commits
}

pub fn History.close(edit self, snapshot: Snapshot) {
  claim @uses_of(snapshot) == (old self).uses_of(snapshot) - 1
  claim every other: Int {
    other == snapshot or @uses_of(other) == (old self).uses_of(other)
  }

  // Nothing is forgotten that an open snapshot sees.
  claim every other: Int {
    every name: Text {
      if @uses_of(other) > 0 { @seen(other, name) == (old self).seen(other, name) }
    }
  }

  edit count = @readers.get(snapshot) else panic("only an open snapshot is closed")
  count -= 1
  if count == 0 { _ = @readers.remove(snapshot) }
  @forget_through(@readers.first()?.key else @commits)
}

fn History.forget_through(edit self, commit: Int) {
  claim identical(@readers, old @readers)
  claim @agrees_from(commit, old self)

  while not @order.is_empty() {
    invariant @agrees_from(commit, old self)

    name = copy @order[0]
    edit versions = @versions[name]
    if versions[0].replaced_by > commit { return }
    _ = versions.pop_front()
    if versions.is_empty() { @versions.swap_remove(name) }
    _ = @order.pop_front()
  }
}

spec fn History.agrees_from(self, commit: Int, was: History) -> Bool {
  every snapshot: Int {
    every name: Text {
      if snapshot >= commit { @seen(snapshot, name) == was.seen(snapshot, name) }
    }
  }
}

// Records one commit, given the rows that it replaced. One that no snapshot is open for needn't be.
pub fn History.record(edit self, take replaced: List<(Text, Row?)>) {
  claim identical(@readers, old @readers)
  claim every snapshot: Int {
    every name: Text {
      if @uses_of(snapshot) > 0 {
        is_recorded((old self).seen(snapshot, name), @seen(snapshot, name), name, old replaced)
      }
    }
  }

  @commits += 1
  for (name, row) in take replaced {
    @versions.get_or_insert(name, Deque()).push_back(Version { row, replaced_by: @commits })
    @order.push_back(name)
  }
}

// A snapshot goes on seeing the version that it saw. If it saw the table, it sees what was
// replaced.
pub spec fn is_recorded(
  was: Version?,
  now: Version?,
  name: Text,
  replaced: [(Text, Row?)],
) -> Bool {
  if was is not none { return now == was }
  if now is some(version) {
    return any entry in replaced { entry.0 == name and entry.1 == version.row }
  }

  every entry in replaced { entry.0 != name }
}

// Returns the version that the snapshot sees, or none if the row hasn't been written since.
pub fn History.version_at(self, snapshot: Snapshot, name: Str) -> read Version? {
  claim result == @seen(snapshot, name)

  versions = try @versions.get(name)
  var low = 0, high = versions.size
  while low < high {
    invariant every i in 0..low { versions.items()[i].replaced_by <= snapshot }
    invariant every i in high..versions.size { versions.items()[i].replaced_by > snapshot }

    middle = (low + high) / 2
    if versions[middle].replaced_by <= snapshot { low = middle + 1 } else { high = middle }
  }

  versions.get(low)
}

// Returns every name that a snapshot may see differently from the table.
pub fn History.names(self) -> List<Text> {
  claim every snapshot: Int {
    every name: Text { @seen(snapshot, name) is none or result.has(name) }
  }

  @versions.keys()
}
