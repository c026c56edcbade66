import ./samples { kept_by }
import ./script

test "at-least counts different values of one field" {
  rule = RowRule.at_least(2, "maintainers")
  expect rule.accepts(kept_by(["ann", "bob"]))
  expect not rule.accepts(kept_by(["ann", "ann"]))
  expect not rule.accepts(kept_by([]))
  expect not RowRule.at_least(1, "license").accepts(kept_by(["ann"]))
}

test "only limits a field's values, and doesn't require one" {
  rule = RowRule.only("maintainers", ValueSet.of(["ann", "bob"]))
  expect rule.accepts(kept_by(["ann"]))
  expect rule.accepts(kept_by([]))
  expect not rule.accepts(kept_by(["ann", "cy"]))
  expect RowRule.only("license", ValueSet.of(["MIT"])).accepts(kept_by(["cy"]))
}

// Reads both as a script gives them.
fn is_accepted(definition: Str, fields: Str) -> Bool {
  some(:policy(:add_rule(_, rule))) =
    script.parse("add-rule r {definition}")?.command else panic("a rule")
  some(:statement(:put(_, row))) = script.parse("put a {fields}")?.command else panic("a row")
  rule.accepts(row)
}

test "at-least and only judge a whole value of just their own field, in any order" {
  values = List.filled_by(each(0..=3), _ => each("MIT", "mit", "MIT-0"))
  fields = "tags=GPL,MIT tag={values.join(",")} Tag=BSD ta=ISC"

  different = ["MIT", "mit", "MIT-0"].count(value => values.has(value))
  for count in 0..=4 {
    expect is_accepted("at-least {count} tag", fields) == (count <= different)
  }

  expect is_accepted("only tag MIT", fields) == values.all(value => value == "MIT")
  expect is_accepted("only tag mit,MIT-0,mit", fields) == not values.has("MIT")
}

test "a clause matches any whole value of just its own field" {
  values = List.filled_by(each(0..=2), _ => each("high", "High", "high-ish", "top"))
  fields = "tiers=high tier={values.join(",")} Tier=top"
  is_high = values.has("high")
  is_top = values.has("top")

  expect is_accepted("at-least 1 m where tier=top,high", fields) == not (is_high or is_top)
  expect is_accepted("at-least 1 m unless tier=top,high", fields) == (is_high or is_top)
  expect is_accepted("only Tier x where tier=high unless tier=top", fields)
    == (is_top or not is_high)
}

test "a stem drops punctuation, and nothing else" {
  expect stem(each("left-pad", "left_pad", "@left/pad.", "left+pad~", "left‐pad")) == "leftpad"
  expect stem("Base-64é☃") == "Base64é☃"
  expect stem("---") == ""
}

test "every kind of Unicode's punctuation is dropped, and no symbol or accent is" {
  expect stem("a‿b–c「d」e«f»g¿") == "abcdefg"  // Pc, Pd, Ps, Pe, Pi, Pf and Po.
  expect stem("a×b€c¨d©e\u{301}²") == "a×b€c¨d©e\u{301}²"
}

test "all of printable ASCII is punctuation, apart from letters and digits" {
  byte = u8(each(33..127))
  expect is_punctuation(Char(byte)) == not (byte.is_letter() or byte.is_digit())
}
