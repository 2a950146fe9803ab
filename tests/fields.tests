import deferred { Batch, DuplicateField, Problem, Rules }

type Names = Rules<Text, Text, Text>

fn is_short(name: Text) -> Text? {
  if name.size > 3 { "is too long" } else { none }
}

fn is_lower(name: Text) -> Text? {
  if name != name.lower_ascii() { "has capitals" } else { none }
}

test "every local check is run, and verdicts are in the records' order" {
  var rules = Names.new(10)
  _ = rules.field("name", [is_short, is_lower])
  too_long = Problem { field: "name", message: "is too long" }
  capitals = Problem { field: "name", message: "has capitals" }
  expect Batch.new(rules, ["Anna", "bo", "Cy"]).finish()
    == [:invalid([too_long, capitals], []), :valid, :invalid([capitals], [])]
}

test "with no rules every record is valid, and with no records there are no verdicts" {
  expect Batch.new(Names.new(10), ["ann"]).finish() == [:valid]
  expect Batch.new(Names.new(10), []).finish().is_empty()
}

test "a field can't be declared twice" {
  var rules = Names.new(10)
  _ = rules.field("name", [is_short])
  expect rules.field("name") fails DuplicateField { name: "name" }
}
