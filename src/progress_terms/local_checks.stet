// Terms for the checks that need no outside data, and for the lookups that they forbid.
part of progress

// Each local check that fails has its problem, and just the lookups that this forbids are withheld.
spec fn Progress.heeds_local_checks(self, rules: Rules<Record, Kind, Fact>) -> Bool {
  @outcomes.size == rules.stages.size and every index, rule in rules.stages {
    (if fails_locally(@record, rule, rules) {
      @outcomes[index] is :checked(problems) and not problems.is_empty()
    })
      and (@outcomes[index] is :withheld)
        == (rule.work is :lookup(_, _, _) and not may_look_up(@record, rule, rules))
  }
}

// The outcome is what the stage's check returns if it follows only checks that pass. Otherwise the
// stage hasn't run.
spec fn is_local_outcome_of<Record: Owned, Kind: Key + Copy + Owned, Fact: Owned>(
  rule: Rule<Record, Kind, Fact>,
  record: Record,
  rules: Rules<Record, Kind, Fact>,
  outcome: Outcome<Kind>,
) -> Bool {
  if rule.work is not :lookup(_, _, _)
      and every earlier in rule.after { passes_locally(record, earlier, rules) } {
    is_outcome_of(rule, record, [], outcome)
  } else {
    outcome == :not_run(Cursor {})
  }
}

// One of the stage's checks objects to the record, when it's shown no facts.
spec fn objects_to<Record: Owned, Kind: Key + Copy + Owned, Fact: Owned>(
  record: Record,
  rule: Rule<Record, Kind, Fact>,
) -> Bool {
  match rule.work {
    :local(checks) => any check in checks { check.run(record) is not none }
    :check(check) => check(record, []) is not none
    :lookup(_, _, _) => false
  }
}

// The stage and all that it follows are checks, and none of them objects.
spec fn passes_locally<Record: Owned, Kind: Key + Copy + Owned, Fact: Owned>(
  record: Record,
  index: Int,
  rules: Rules<Record, Kind, Fact>,
) -> Bool {
  decreases index

  0 <= index < rules.stages.size
    and rules.stages[index].work is not :lookup(_, _, _)
    and (every earlier in rules.stages[index].after {
      earlier < index and passes_locally(record, earlier, rules)
    })
    and not objects_to(record, rules.stages[index])
}

// The stage can run with no outside data, and it objects.
spec fn fails_locally<Record: Owned, Kind: Key + Copy + Owned, Fact: Owned>(
  record: Record,
  rule: Rule<Record, Kind, Fact>,
  rules: Rules<Record, Kind, Fact>,
) -> Bool {
  (every earlier in rule.after { passes_locally(record, earlier, rules) })
    and objects_to(record, rule)
}

// Nothing that's wrong with the field can be found without outside data.
spec fn passes_local_checks<Record: Owned, Kind: Key + Copy + Owned, Fact: Owned>(
  record: Record,
  field: Str,
  rules: Rules<Record, Kind, Fact>,
) -> Bool {
  every rule in rules.stages {
    if rule.field == field { not fails_locally(record, rule, rules) }
  }
}

// The stage's field passes its local checks, and so does the field of each stage that it follows.
spec fn may_look_up<Record: Owned, Kind: Key + Copy + Owned, Fact: Owned>(
  record: Record,
  rule: Rule<Record, Kind, Fact>,
  rules: Rules<Record, Kind, Fact>,
) -> Bool {
  passes_local_checks(record, rule.field, rules) and every earlier in rule.after {
    earlier < rules.stages.size and passes_local_checks(record, rules.stages[earlier].field, rules)
  }
}
