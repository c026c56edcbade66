import ./samples { kept_by }

test "a row's values are sorted, and don't repeat" {
  expect kept_by(["bob", "ann", "bob"]).words() == ["maintainers=ann,bob"]
  expect kept_by([]).words().is_empty()
}

test "an edit replaces the fields that it names, and keeps the others" {
  licensed = kept_by(["ann"]).edited(["license"], [Fact { field: "license", value: "MIT" }])
  expect licensed.words() == ["license=MIT", "maintainers=ann"]
  expect licensed.edited(["maintainers"], kept_by(["cy"]).facts).words()
    == ["license=MIT", "maintainers=cy"]
  expect licensed.edited(["maintainers"], []).words() == ["license=MIT"]
}

test "a row has just the facts that it was given" (facts: List<Fact>) {
  expect Set.of(Row.of(facts).facts) == Set.of(facts)
}
