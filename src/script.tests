import ./samples { kept_by, two_maintainers }

test "a line may name a session" {
  expect parse("ann: begin") == Line { session: "ann", command: :begin }
  expect parse("\t commit ") == Line { session: "", command: :commit }
  expect parse(each("", "  ", "# put a", " #")) is none
}

test "writes have fields with lists of values" {
  expect parse("put a maintainers=bob,ann license=")?.command
    == :statement(:put("a", kept_by(["ann", "bob"])))
  expect parse("set a tags= url=x?y=z")?.command
    == :statement(:set("a", ["tags", "url"], [Fact { field: "url", value: "x?y=z" }]))
}

test "a rule is read as it's described" {
  rule = each(two_maintainers(), Rule.distinct_names, Rule.each_row(:only("license", Allowed.of([
    "A", "B",
  ]))))
  expect parse("add-rule r {rule.describe()}")?.command == :policy(:add_rule("r", rule))
}

test "each mistake has its message" {
  for (line, message) in [
    ("publish a", "unknown command publish"),
    ("ann:", "expected a command after the session's name"),
    ("get a b", "expected get NAME"),
    ("set a", "expected set NAME FIELD=VALUE,..."),
    ("put license=MIT", "expected a name, but found license=MIT"),
    ("put a MIT", "expected FIELD=VALUE, but found MIT"),
    ("put a =MIT", "=MIT names no field"),
    ("put a x=1 x=2", "x is given twice"),
    ("put a maintainers=ann,", "ann, has an empty value"),
    ("put a\u{1b}", "the line has a control character"),
    ("add-rule r at-least -1 x", "-1 isn't a count"),
    ("add-rule r at-least 99999999999999999999 x", "99999999999999999999 isn't a count"),
    ("scan r 0", "0 isn't a number of rows, from 1 up"),
  ] {
    expect parse(line) fails SyntaxError(problem) and problem.message == message
  }

  expect parse([0xff]) fails SyntaxError { .. }
}

test "no line makes the parser panic" (words: List<Text>) {
  verb = each("", "s: put", "set", "add-rule r only", "add-rule r at-least", "scan")
  _ = parse("{verb} {words.join(" ")}") catch _ { none }
}
