import ./samples { kept_by }

test "each snapshot sees the row that the first commit after it replaced" {
  var history = History.new()
  first = history.open()
  history.record([("a", none)])
  second = history.open()
  history.record([("a", kept_by(["ann"]))])
  history.record([("a", kept_by(["bob"]))])
  third = history.open()

  expect history.version_at(first, "a") is some(created) and created.row is none
  expect history.version_at(second, "a")?.row == kept_by(["ann"])
  expect history.version_at(third, "a") is none
  expect history.version_at(first, "b") is none
}

test "a version is forgotten once no open snapshot can see it" {
  var history = History.new()
  first = history.open()
  same = history.open()
  history.record([("a", none)])
  later = history.open()
  history.record([("b", none)])

  history.close(first)
  expect history.names().sorted() == ["a", "b"]
  history.close(same)
  expect history.names() == ["b"]
  history.close(later)
  expect history.names().is_empty() and not history.has_readers()
}
