import ./samples { kept_by }

test "at-least counts different values of one field" {
  rule = RowRule.at_least(2, "maintainers")
  expect rule.accepts(kept_by(["ann", "bob"]))
  expect not rule.accepts(kept_by(["ann", "ann"]))
  expect not rule.accepts(kept_by([]))
  expect not RowRule.at_least(1, "license").accepts(kept_by(["ann"]))
}

test "only limits a field's values, and doesn't require one" {
  rule = RowRule.only("maintainers", ["ann", "bob"])
  expect rule.accepts(kept_by(["ann"]))
  expect rule.accepts(kept_by([]))
  expect not rule.accepts(kept_by(["ann", "cy"]))
  expect RowRule.only("license", ["MIT"]).accepts(kept_by(["cy"]))
}

test "a stem drops punctuation, and nothing else" {
  expect stem(each("left-pad", "left_pad", "@left/pad.", "left+pad~", "left‐pad")) == "leftpad"
  expect stem("Base-64é☃") == "Base64é☃"
  expect stem("---") == ""
}

test "all of printable ASCII is punctuation, apart from letters and digits" {
  byte = u8(each(33..127))
  expect is_punctuation(Char(byte)) == not (byte.is_letter() or byte.is_digit())
}
