// The rules that a user declares.

// Refers to a stage of the Rules that returned it, so that later stages can follow it.
pub type Stage { index: Size }

// If a field could be declared twice, its lookups could get past half of its local checks.
pub data DuplicateField { name: Text }

DuplicateField is Shown {
  fn text(self) -> Text { "the field {@name} is already declared" }
}

internal data Rule<Record: Owned> { field: Text, checks: List<fn(Record) -> Text?> }

pub type Rules<Record: Owned> { internal readonly stages: List<Rule<Record>> }

pub fn Rules.new() -> Rules<Record> { Rules { stages: [] } }

// Declares a field with its local checks, which are its first stage. Each check returns what's
// wrong, or none, and all of them are run.
pub fn Rules.field(edit self, name: Str, take checks: List<fn(Record) -> Text?> = []) -> Stage
    fails DuplicateField {
  if @stages.any(rule => rule.field == name) { fail DuplicateField { name } }
  @stages.push(Rule { field: name, checks })
  Stage { index: @stages.size - 1 }
}
