import ./samples { distinct_names, kept_by, two_maintainers }

test "a name breaks distinct-names for as long as it has a twin" {
  var packages = Packages.new()
  expect packages.write("a-b", kept_by([])) is none
  expect packages.write("abc", kept_by([])) is none
  expect not packages.is_violator(distinct_names(), "a-b", none)

  expect packages.write("a_b", kept_by([])) is none
  expect packages.affected_twins(distinct_names(), "a_b", none, none) == ["a-b"]
  expect packages.is_violator(distinct_names(), "a-b", none)
  expect packages.is_violator(distinct_names(), "a_b", none)
  expect not packages.is_violator(distinct_names(), "abc", none)

  expect packages.write("a-b", none) == kept_by([])
  expect packages.affected_twins(distinct_names(), "a-b", kept_by([]), none) == ["a_b"]
  expect not packages.is_violator(distinct_names(), "a_b", none)
}

test "a missing row breaks no rule" {
  var packages = Packages.new()
  _ = packages.write("a-b", kept_by(["ann"]))
  expect packages.is_violator(two_maintainers(), "a-b", none)
  expect not packages.is_violator(each(two_maintainers(), distinct_names()), "a_b", none)
}
