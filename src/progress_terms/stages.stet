// Terms for what a stage is shown and returns, and for whether it has passed or may run.
part of progress

// The outcome is just what the stage's functions return, for this record and these facts.
spec fn is_outcome_of<Record: Owned, Kind: Key + Copy + Owned, Fact: Owned>(
  rule: Rule<Record, Kind, Fact>,
  record: Record,
  facts: [Found<Kind, Fact>],
  outcome: Outcome<Kind>,
) -> Bool {
  match rule.work {
    :local(checks) => outcome is :checked(problems)
      and problems.is_empty() == (every check in checks { check.run(record) is none })
      and problems == checks.filter_map(check => Problem {
        field: check.field,
        message: try check.run(record),
      })
    :lookup(kind, keys, _) => outcome is :needs(lookups)
      and (every lookup in lookups { lookup.kind == kind })
      and facts.size <= max_list_size
      and lookups.map(lookup => lookup.key) == keys(record, facts)
    :check(check) => outcome is :checked(problems)
      and facts.size <= max_list_size
      and match check(record, facts) {
        some(message) => problems == [Problem { field: rule.field, message }]
        none => problems.is_empty()
      }
  }
}

// A stage's function can't be given more facts than a List holds.
const max_list_size = 1 << 48

// All that these stages found, in the order of the stages and then of their keys.
spec fn Progress.facts_of(
  self,
  stages: [Size],
  rules: Rules<Record, Kind, Fact>,
  ledger: Ledger<Kind, Fact>,
) -> [Found<Kind, Fact>] {
  stages.flat_map(index => @found_by(index, rules, ledger))
}

spec fn Progress.found_by(
  self,
  index: Size,
  rules: Rules<Record, Kind, Fact>,
  ledger: Ledger<Kind, Fact>,
) -> [Found<Kind, Fact>] {
  if index < @outcomes.size and index < rules.stages.size and @outcomes[index] is :needs(lookups) {
    lookups.flat_map(lookup => found_for(lookup, rules.stages[index].field, ledger))
  } else {
    []
  }
}

spec fn found_for<Kind: Key + Copy + Owned, Fact: Owned>(
  lookup: Lookup<Kind>,
  field: Str,
  ledger: Ledger<Kind, Fact>,
) -> [Found<Kind, Fact>] {
  // A Found borrows its fact, so this has to be the ledger's own, and not `answer_to`'s copy.
  :completed(:found(fact)) = ledger.status_of(lookup) else return []
  [Found { field, kind: lookup.kind, key: lookup.key, fact }]
}

spec fn is_met<Kind: Key + Copy + Owned, Fact: Owned>(
  need: Need,
  lookup: Lookup<Kind>,
  ledger: Ledger<Kind, Fact>,
) -> Bool {
  (ledger.answer_to(lookup) is some(:found(_)) and need is not :absent(_))
    or (ledger.answer_to(lookup) is some(:missing) and need is not :present(_))
}

spec fn is_disproved<Kind: Key + Copy + Owned, Fact: Owned>(
  need: Need,
  lookup: Lookup<Kind>,
  ledger: Ledger<Kind, Fact>,
) -> Bool {
  (ledger.answer_to(lookup) is some(:found(_)) and need is :absent(_))
    or (ledger.answer_to(lookup) is some(:missing) and need is :present(_))
}

spec fn has_existing_key<Kind: Key + Copy + Owned, Fact: Owned>(
  lookups: [Lookup<Kind>],
  ledger: Ledger<Kind, Fact>,
) -> Bool {
  any lookup in lookups { ledger.answer_to(lookup) is some(:found(_)) }
}

// This isn't the opposite of has_existing_key, since a lookup may not have been completed.
spec fn has_only_missing_keys<Kind: Key + Copy + Owned, Fact: Owned>(
  lookups: [Lookup<Kind>],
  ledger: Ledger<Kind, Fact>,
) -> Bool {
  every lookup in lookups { ledger.answer_to(lookup) is some(:missing) }
}

spec fn is_pass<Record: Owned, Kind: Key + Copy + Owned, Fact: Owned>(
  rule: Rule<Record, Kind, Fact>,
  outcome: Outcome<Kind>,
  ledger: Ledger<Kind, Fact>,
) -> Bool {
  match outcome {
    :not_run(_) | :withheld => false
    :checked(problems) => problems.is_empty()
    :needs(lookups) => rule.work is :lookup(_, _, need)
      and (every lookup in lookups { is_met(need, lookup, ledger) })
      and if need is :any_present(_) { has_existing_key(lookups, ledger) }
  }
}

spec fn is_failure<Record: Owned, Kind: Key + Copy + Owned, Fact: Owned>(
  rule: Rule<Record, Kind, Fact>,
  outcome: Outcome<Kind>,
  ledger: Ledger<Kind, Fact>,
) -> Bool {
  match outcome {
    :not_run(_) | :withheld => false
    :checked(problems) => not problems.is_empty()
    :needs(lookups) => rule.work is :lookup(_, _, need)
      and if need is :any_present(_) {
        has_only_missing_keys(lookups, ledger)
      } else {
        any lookup in lookups { is_disproved(need, lookup, ledger) }
      }
  }
}

spec fn Progress.passed(
  self,
  index: Int,
  rules: Rules<Record, Kind, Fact>,
  ledger: Ledger<Kind, Fact>,
) -> Bool {
  0 <= index < @outcomes.size
    and index < rules.stages.size
    and is_pass(rules.stages[index], @outcomes[index], ledger)
}

spec fn has_run<Kind: Key + Copy + Owned>(outcome: Outcome<Kind>) -> Bool {
  outcome is :checked(_) | :needs(_)
}

// The stage hasn't run, though all those that it follows have passed.
internal spec fn Progress.can_run(
  self,
  index: Int,
  rules: Rules<Record, Kind, Fact>,
  ledger: Ledger<Kind, Fact>,
) -> Bool {
  @outcomes.get(index) is some(:not_run(_))
    and rules.stages.get(index) is some(rule)
    and every earlier in rule.after { @passed(earlier, rules, ledger) }
}

// A stage has run only if all those that it follows have passed, and it was shown their facts.
internal spec fn Progress.is_sound(
  self,
  rules: Rules<Record, Kind, Fact>,
  ledger: Ledger<Kind, Fact>,
) -> Bool {
  @heeds_local_checks(rules) and every index, rule in rules.stages {
    if has_run(@outcomes[index]) {
      is_outcome_of(rule, @record, @facts_of(rule.after, rules, ledger), @outcomes[index])
        and every earlier in rule.after { @passed(earlier, rules, ledger) }
    }
  }
}

// Each stage has run or is withheld, unless one that it follows hasn't passed.
internal spec fn Progress.is_advanced(
  self,
  rules: Rules<Record, Kind, Fact>,
  ledger: Ledger<Kind, Fact>,
) -> Bool {
  @outcomes.size == rules.stages.size and every index, rule in rules.stages {
    if @outcomes[index] is :not_run(_) {
      any earlier in rule.after { not @passed(earlier, rules, ledger) }
    }
  }
}

spec fn Progress.has_stages_before(
  self,
  rule: Rule<Record, Kind, Fact>,
  rules: Rules<Record, Kind, Fact>,
) -> Bool {
  @outcomes.size == rules.stages.size
    and every earlier in rule.after { earlier < rules.stages.size }
}

// Nothing has changed but this stage's outcome, and that only if it hadn't run.
internal spec fn Progress.differs_only_at(
  self,
  index: Int,
  before: Progress<Record, Kind, Fact>,
) -> Bool {
  identical(@record, before.record)
    and @outcomes.size == before.outcomes.size
    and every at, outcome in before.outcomes {
      (at == index and outcome is :not_run(_)) or identical(@outcomes[at], outcome)
    }
}

// Cursors are left out, since they depend on when the rounds were asked for.
spec fn is_same_outcome<Kind: Key + Copy + Owned>(
  first: Outcome<Kind>,
  second: Outcome<Kind>,
) -> Bool {
  identical(first, second) or (first is :not_run(_) and second is :not_run(_))
}

spec fn has_same_answers<Kind: Key + Copy + Owned, Fact: Owned>(
  outcome: Outcome<Kind>,
  first: Ledger<Kind, Fact>,
  second: Ledger<Kind, Fact>,
) -> Bool {
  if outcome is :needs(lookups) {
    every lookup in lookups { identical(first.answer_to(lookup), second.answer_to(lookup)) }
  }
}
