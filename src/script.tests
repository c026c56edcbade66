import ./samples { distinct_names, kept_by, two_maintainers }

pub fn parse(line: [u8]) -> Line? { parse_whole(line, true) }

test "a line may name a session" {
  expect parse("ann: begin") == Line { session: "ann", command: :begin }
  expect parse("\t commit ") == Line { session: "", command: :commit }
  expect parse(each("", "  ", "# put a", " #")) is none
}

test "writes have fields with lists of values" {
  expect parse("put a maintainers=bob,ann license=")?.command
    == :statement(:put("a", kept_by(["ann", "bob"])))
  expect parse("set a tags= url=x?y=z")?.command
    == :statement(:set("a", ["tags", "url"], [Fact { field: "url", value: "x?y=z" }]))
}

test "a rule is read as it's described" {
  values = if each(true, false) { ValueSet.of(["a=b"]) } else { ValueSet.of(["a", "where"]) }
  clause = Clause { field: "unless", values: Frozen.of(values) }
  rule = Rule {
    kind: each(
      two_maintainers().kind,
      distinct_names().kind,
      Kind.each_row(:only("license", ValueSet.of(["A", "B"]))),
      Kind.each_row(:only("where", clause.values)),
    ),
    scope: Scope { included: each(some(clause), none), excluded: each(some(clause), none) },
  }

  expect parse("add-rule r {rule.describe()}")?.command == :policy(:add_rule("r", rule))
}

test "each mistake has its message" {
  for (line, message) in [
    ("publish a", "unknown command publish"),
    ("ann:", "expected a command after the session's name"),
    ("get a b", "expected get NAME"),
    ("set a", "expected set NAME FIELD=VALUE,..."),
    ("rename a", "expected rename OLD NEW"),
    ("rename a b c", "expected rename OLD NEW"),
    ("rename a=b c\u{ad}", "expected a name, but found a=b"),
    ("put license=MIT", "expected a name, but found license=MIT"),
    ("put a MIT", "expected FIELD=VALUE, but found MIT"),
    ("put a =MIT", "=MIT names no field"),
    ("put a x=1 x=2", "x is given twice"),
    ("put a maintainers=ann,", "ann, has an empty value"),
    ("put a\u{1b}", "the line has a control character"),
    ("add-rule r at-least -1 x", "-1 isn't a count"),
    ("add-rule r at-least 99999999999999999999 x", "99999999999999999999 isn't a count"),
    ("add-rule r at-least 2 m where tier=", "tier= has no values"),
    ("add-rule r at-least 2 m where tier", "expected FIELD=VALUE, but found tier"),
    ("add-rule r at-least 2 m unless =a", "=a names no field"),
    ("add-rule r only m a where a=b unless c=d,,e", "d,,e has an empty value"),
    ("scan r 0", "0 isn't a number of rows, from 1 up"),
  ] {
    expect parse(line) fails SyntaxError(problem) and problem.message == message
  }

  expect parse([0xff]) fails SyntaxError { .. }
}

test "a clause can't be repeated, out of order or incomplete" {
  clauses = each(
    "where",
    "a=b",
    "where a=b c=d",
    "where a=b unless",
    "where a=b where c=d",
    "unless a=b unless c=d",
    "unless a=b where c=d",
    "where a=b unless c=d unless e=f",
  )
  expect parse(
    "add-rule r {each("at-least 2 m", "only m a", "distinct-names")} {clauses}"
  ) fails SyntaxError(problem) and problem.message.ends_with(scope_usage)
}

test "a line can't store an unseen character, and the message gives the first" {
  for (line, code) in [
    ("put left\u{ad}pad m=ann\u{200b}", "00AD"),
    ("s: put a m=ann,\u{a0}", "00A0"),
    ("put a z=z\u{3000}\u{ad},a\u{a0} b=\u{200b}", "3000"),
    ("put a m\u{feff}=\u{a0}", "FEFF"),
    ("put a\u{e0001}", "E0001"),
    ("set a m\u{200d}=ann", "200D"),
    ("set a\u{ad} m\u{200b}= v=\u{2003}", "2003"),
    ("rename a\u{ad} a\u{200b}", "200B"),
    ("rename a\u{ad} a\u{ad}", "00AD"),
    ("add-rule r at-least 2 m where ti\u{ad}er=a", "00AD"),
    ("add-rule r only m \u{ad} where a=b unless c=d,\u{a0}", "00A0"),
  ] {
    expect parse(line) fails SyntaxError(problem)
      and problem.message == "the line has U+{code}, a character that can't be seen"
  }

  expect parse(each("put a\u{2028}", "set a m=\u{2029}", "put a m=\u{202e}")) fails SyntaxError {
    message: "the line has a control character",
  }
}

test "a line can have unseen characters that no package would gain, and any look-alike" {
  line = each(
    "get a\u{ad}",
    "delete a\u{ad}",
    "rename a\u{ad} a",
    "set a\u{ad} m=ann",
    "set a m\u{200b}=",
    "put a m\u{200b}=",
    "s\u{a0}: put a",
    "add-rule r\u{ad} only m\u{200b} \u{a0}",
    "put l\u{435}ft\u{2212}pad m=zo\u{eb},zoe\u{308}",
  )
  expect parse(line) is not none
}

// Each place where a line can give a list of values. Other words may have commas and = too.
const list_places: List<Text> = [
  "put a m=LIST",
  "s=1,t=2: put a,b u=x=y c,d=LIST z=1,2",
  "set a u= m=LIST",
  "add-rule r=1,q=2 only m LIST",
  "add-rule r only where LIST where a=b=c",
  "add-rule r at-least 2 m where t=LIST",
  "add-rule r only m a=b where t=LIST unless u=c,d",
  "add-rule r distinct-names unless t=LIST",
  "add-rule r distinct-names where u=c,d unless t=LIST",
]

test "a list of several values can't have an =, and the message gives the first value that does" {
  values = List.filled_by(each(1..=3), _ => each("ann", "z=1", "b=", "="))
  line = list_places[each(0..list_places.size)].replace("LIST", values.join(","))
  if values.size > 1 and values.first_where(value => value.has('=')) is some(first) {
    expect parse(line) fails SyntaxError(problem)
      and problem.message == "{first} has an =, so it can't be one of a list of values"
  } else {
    expect parse(line) is not none
  }
}

test "of several such lists the first is reported, and any other mistake comes before it" {
  for (line, message) in [
    ("put a z=1,y=2 b=c=3,4", "y=2 has an ="),
    ("add-rule r only m 1,z=2 where a=3,b=4", "z=2 has an ="),
    ("add-rule r distinct-names where z=1,y=2 unless a=3,b=4", "y=2 has an ="),
    ("put a m=x,y=z,", "x,y=z, has an empty value"),
    ("put a m=x,y=z m=w", "m is given twice"),
    ("put a=b m=x,y=z", "expected a name"),
    ("set a m=x,y=z v=\u{ad}", "the line has U+00AD"),
    ("add-rule r only m x,y=z where", "expected add-rule"),
    ("add-rule r distinct-names where m=x,y=z unless t=", "t= has no values"),
  ] {
    expect parse(line) fails SyntaxError(problem) and problem.message.starts_with(message)
  }

  expect parse_whole("put a m=x,y=z", false) fails SyntaxError(problem)
    and problem.message.contains("newline")
}

test "no line makes the parser panic" (words: List<Text>) {
  verb = each("", "s: put", "set", "rename", "add-rule r only", "add-rule r at-least", "scan")
  _ = parse("{verb} {words.join(" ")}") catch _ { none }
}
