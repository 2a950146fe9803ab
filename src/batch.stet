// Takes a list of records through the rules.
import ./rules { Rules }
import ./verdict { Problem, Verdict }

pub unique type Batch<Record: Owned> { rules: Rules<Record>, records: List<Record> }

pub fn Batch.new(take rules: Rules<Record>, take records: List<Record>) -> Batch<Record> {
  Batch { rules, records }
}

// Returns a verdict for each record, in the order that they were given.
pub fn Batch.finish(take self) -> List<Verdict> {
  @records.map(record => {
    var problems = List<Problem>()
    for rule in @rules.stages {
      for check in rule.checks {
        if check(record) is some(message) { problems.push(Problem { field: rule.field, message }) }
      }
    }

    if problems.is_empty() { Verdict.valid } else { :invalid(problems) }
  })
}
