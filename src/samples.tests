// Rows and rules that several modules' tests use.
import ./policy { Rule }
import ./rows { Fact, Row }

pub fn two_maintainers() -> Rule { Rule { kind: :each_row(:at_least(2, "maintainers")) } }

pub fn distinct_names() -> Rule { Rule { kind: :distinct_names } }

pub fn kept_by(maintainers: [Str]) -> Row {
  Row.of(maintainers.map(value => Fact { field: "maintainers", value }))
}
