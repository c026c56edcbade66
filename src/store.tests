import system { FakeDisk }
import ./drafts { Write }
import ./samples { kept_by, two_maintainers }

with Fs, Disk, FileInfo, FileControl = FakeDisk.new()

fn save_all(history: [Change]) {
  var (store, _) = open("db", 1000)
  for change in history { store.save(change) }
}

test "a wrong list keeps a folder from opening, even if its rule has been dropped" {
  is_right = each(true, false)
  save_all([
    :committed(Map.of_pairs([("a", Write { row: kept_by([]) })])),
    :rule_added("rule", two_maintainers()),
    :scanned("rule", :complete, if is_right { ["a"] } else { [] }),
    :rule_dropped("rule"),
  ])
  Disk.restart(0)

  if is_right {
    expect open("db", 1000).1.packages.rows.size == 1
  } else {
    expect open("db", 1000) fails error.Error(problem)
      and problem.operator_message().contains("can't replay its record 3")
  }
}

test "no change is taken for padding" (change: Change) {
  expect not is_padding(bytes.encode(change))
}
