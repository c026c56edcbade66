// The rows that commits have replaced, kept for as long as an open snapshot may read them.
import sorted
import ./rows { Row }

// The number of commits that had been recorded when the snapshot was opened.
pub type Snapshot = Int

// A row as it was until a commit replaced it. `row` is none if that commit created it.
pub data Version { row: Row?, replaced_by: Int }

pub type History {
  commits: Int = 0,
  readers: sorted.SortedMap<Snapshot, Int>,     // How many times each snapshot is open.
  versions: Map<Text, Deque<Version>> = Map(),  // Each name's are oldest first.
  order: Deque<Text> = Deque(),                 // The name of every version, oldest first.
}

pub fn History.new() -> History { History { readers: sorted.SortedMap.new() } }

pub fn History.has_readers(self) -> Bool { not @readers.is_empty() }

pub fn History.open(edit self) -> Snapshot {
  @readers.get_or_insert(@commits, 0) += 1
  @commits
}

pub fn History.close(edit self, snapshot: Snapshot) {
  edit count = @readers.get(snapshot) else panic("only an open snapshot is closed")
  count -= 1
  if count == 0 { _ = @readers.remove(snapshot) }
  @forget_through(@readers.first()?.key else @commits)
}

fn History.forget_through(edit self, commit: Int) {
  while not @order.is_empty() {
    name = copy @order[0]
    edit versions = @versions[name]
    if versions[0].replaced_by > commit { return }
    _ = versions.pop_front()
    if versions.is_empty() { @versions.swap_remove(name) }
    _ = @order.pop_front()
  }
}

// Records one commit, given the rows that it replaced. One that no snapshot is open for needn't be.
pub fn History.record(edit self, take replaced: List<(Text, Row?)>) {
  @commits += 1
  for (name, row) in take replaced {
    @versions.get_or_insert(name, Deque()).push_back(Version { row, replaced_by: @commits })
    @order.push_back(name)
  }
}

// Returns the version that the snapshot sees, or none if the row hasn't been written since.
pub fn History.version_at(self, snapshot: Snapshot, name: Str) -> read Version? {
  versions = try @versions.get(name)
  var low = 0, high = versions.size
  while low < high {
    middle = (low + high) / 2
    if versions[middle].replaced_by <= snapshot { low = middle + 1 } else { high = middle }
  }

  versions.get(low)
}

// Returns every name that a snapshot may see differently from the table.
pub fn History.names(self) -> List<Text> { @versions.keys() }
