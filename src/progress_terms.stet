// The terms that progress.stet's claims are written in. They mustn't call the code that they judge,
// or one slip would change both.
part of progress

// The outcome is just what the stage's functions return, for this record and these facts.
spec fn is_outcome_of<Record: Owned, Kind: Key + Copy + Owned, Fact: Owned>(
  rule: Rule<Record, Kind, Fact>,
  record: Record,
  facts: [Found<Kind, Fact>],
  outcome: Outcome<Kind>,
) -> Bool {
  match rule.work {
    :local(checks) => outcome is :checked(problems)
      and problems.is_empty() == (every check in checks { check.run(record) is none })
      and problems == checks.filter_map(check => Problem {
        field: check.field,
        message: try check.run(record),
      })
    :lookup(kind, keys, _) => outcome is :needs(lookups)
      and (every lookup in lookups { lookup.kind == kind })
      and facts.size <= max_list_size
      and lookups.map(lookup => lookup.key) == keys(record, facts)
    :check(check) => outcome is :checked(problems)
      and facts.size <= max_list_size
      and match check(record, facts) {
        some(message) => problems == [Problem { field: rule.field, message }]
        none => problems.is_empty()
      }
  }
}

// A stage's function can't be given more facts than a List holds.
const max_list_size = 1 << 48

// All that these stages found, in the order of the stages and then of their keys.
spec fn Progress.facts_of(
  self,
  stages: [Size],
  rules: Rules<Record, Kind, Fact>,
  ledger: Ledger<Kind, Fact>,
) -> [Found<Kind, Fact>] {
  stages.flat_map(index => @found_by(index, rules, ledger))
}

spec fn Progress.found_by(
  self,
  index: Size,
  rules: Rules<Record, Kind, Fact>,
  ledger: Ledger<Kind, Fact>,
) -> [Found<Kind, Fact>] {
  if index < @outcomes.size and index < rules.stages.size and @outcomes[index] is :needs(lookups) {
    lookups.flat_map(lookup => found_for(lookup, rules.stages[index].field, ledger))
  } else {
    []
  }
}

spec fn found_for<Kind: Key + Copy + Owned, Fact: Owned>(
  lookup: Lookup<Kind>,
  field: Str,
  ledger: Ledger<Kind, Fact>,
) -> [Found<Kind, Fact>] {
  // A Found borrows its fact, so this has to be the ledger's own, and not `answer_to`'s copy.
  :completed(:found(fact)) = ledger.status_of(lookup) else return []
  [Found { field, kind: lookup.kind, key: lookup.key, fact }]
}

spec fn is_met<Kind: Key + Copy + Owned, Fact: Owned>(
  need: Need,
  lookup: Lookup<Kind>,
  ledger: Ledger<Kind, Fact>,
) -> Bool {
  (ledger.answer_to(lookup) is some(:found(_)) and need is not :absent(_))
    or (ledger.answer_to(lookup) is some(:missing) and need is not :present(_))
}

spec fn has_existing_key<Kind: Key + Copy + Owned, Fact: Owned>(
  lookups: [Lookup<Kind>],
  ledger: Ledger<Kind, Fact>,
) -> Bool {
  any lookup in lookups { ledger.answer_to(lookup) is some(:found(_)) }
}

// This isn't the opposite of has_existing_key, since a lookup may not have been completed.
spec fn has_only_missing_keys<Kind: Key + Copy + Owned, Fact: Owned>(
  lookups: [Lookup<Kind>],
  ledger: Ledger<Kind, Fact>,
) -> Bool {
  every lookup in lookups { ledger.answer_to(lookup) is some(:missing) }
}

spec fn is_pass<Record: Owned, Kind: Key + Copy + Owned, Fact: Owned>(
  rule: Rule<Record, Kind, Fact>,
  outcome: Outcome<Kind>,
  ledger: Ledger<Kind, Fact>,
) -> Bool {
  match outcome {
    :not_run(_) | :withheld => false
    :checked(problems) => problems.is_empty()
    :needs(lookups) => rule.work is :lookup(_, _, need)
      and (every lookup in lookups { is_met(need, lookup, ledger) })
      and if need is :any_present(_) { has_existing_key(lookups, ledger) }
  }
}

spec fn Progress.passed(
  self,
  index: Int,
  rules: Rules<Record, Kind, Fact>,
  ledger: Ledger<Kind, Fact>,
) -> Bool {
  0 <= index < @outcomes.size
    and index < rules.stages.size
    and is_pass(rules.stages[index], @outcomes[index], ledger)
}

// A stage has run only if all those that it follows have passed, and it was shown their facts.
internal spec fn Progress.is_sound(
  self,
  rules: Rules<Record, Kind, Fact>,
  ledger: Ledger<Kind, Fact>,
) -> Bool {
  @heeds_local_checks(rules) and every index, rule in rules.stages {
    if has_run(@outcomes[index]) {
      is_outcome_of(rule, @record, @facts_of(rule.after, rules, ledger), @outcomes[index])
        and every earlier in rule.after { @passed(earlier, rules, ledger) }
    }
  }
}

spec fn has_run<Kind: Key + Copy + Owned>(outcome: Outcome<Kind>) -> Bool {
  outcome is :checked(_) | :needs(_)
}

// Each local check that fails has its problem, and just the lookups that this forbids are withheld.
spec fn Progress.heeds_local_checks(self, rules: Rules<Record, Kind, Fact>) -> Bool {
  @outcomes.size == rules.stages.size and every index, rule in rules.stages {
    (if fails_locally(@record, rule, rules) {
      @outcomes[index] is :checked(problems) and not problems.is_empty()
    })
      and (@outcomes[index] is :withheld)
        == (rule.work is :lookup(_, _, _) and not may_look_up(@record, rule, rules))
  }
}

// The outcome is what the stage's check returns if it follows only checks that pass. Otherwise the
// stage hasn't run.
spec fn is_local_outcome_of<Record: Owned, Kind: Key + Copy + Owned, Fact: Owned>(
  rule: Rule<Record, Kind, Fact>,
  record: Record,
  rules: Rules<Record, Kind, Fact>,
  outcome: Outcome<Kind>,
) -> Bool {
  if rule.work is not :lookup(_, _, _)
      and every earlier in rule.after { passes_locally(record, earlier, rules) } {
    is_outcome_of(rule, record, [], outcome)
  } else {
    outcome == :not_run(Cursor {})
  }
}

// One of the stage's checks objects to the record, when it's shown no facts.
spec fn objects_to<Record: Owned, Kind: Key + Copy + Owned, Fact: Owned>(
  record: Record,
  rule: Rule<Record, Kind, Fact>,
) -> Bool {
  match rule.work {
    :local(checks) => any check in checks { check.run(record) is not none }
    :check(check) => check(record, []) is not none
    :lookup(_, _, _) => false
  }
}

// The stage and all that it follows are checks, and none of them objects.
spec fn passes_locally<Record: Owned, Kind: Key + Copy + Owned, Fact: Owned>(
  record: Record,
  index: Int,
  rules: Rules<Record, Kind, Fact>,
) -> Bool {
  decreases index

  0 <= index < rules.stages.size
    and rules.stages[index].work is not :lookup(_, _, _)
    and (every earlier in rules.stages[index].after {
      earlier < index and passes_locally(record, earlier, rules)
    })
    and not objects_to(record, rules.stages[index])
}

// The stage can run with no outside data, and it objects.
spec fn fails_locally<Record: Owned, Kind: Key + Copy + Owned, Fact: Owned>(
  record: Record,
  rule: Rule<Record, Kind, Fact>,
  rules: Rules<Record, Kind, Fact>,
) -> Bool {
  (every earlier in rule.after { passes_locally(record, earlier, rules) })
    and objects_to(record, rule)
}

// Nothing that's wrong with the field can be found without outside data.
spec fn passes_local_checks<Record: Owned, Kind: Key + Copy + Owned, Fact: Owned>(
  record: Record,
  field: Str,
  rules: Rules<Record, Kind, Fact>,
) -> Bool {
  every rule in rules.stages {
    if rule.field == field { not fails_locally(record, rule, rules) }
  }
}

// The stage's field passes its local checks, and so does the field of each stage that it follows.
spec fn may_look_up<Record: Owned, Kind: Key + Copy + Owned, Fact: Owned>(
  record: Record,
  rule: Rule<Record, Kind, Fact>,
  rules: Rules<Record, Kind, Fact>,
) -> Bool {
  passes_local_checks(record, rule.field, rules) and every earlier in rule.after {
    earlier < rules.stages.size and passes_local_checks(record, rules.stages[earlier].field, rules)
  }
}

// One of this record's stages needs the lookup, and that stage may look things up.
internal spec fn Progress.has_reason_to_ask(
  self,
  lookup: Lookup<Kind>,
  rules: Rules<Record, Kind, Fact>,
) -> Bool {
  @outcomes.size == rules.stages.size and any index, rule in rules.stages {
    @outcomes[index] is :needs(lookups)
      and lookups.has(lookup)
      and may_look_up(@record, rule, rules)
  }
}

// Each of the first count stages has run, unless one that it follows hasn't passed.
internal spec fn Progress.is_advanced(
  self,
  count: Int,
  rules: Rules<Record, Kind, Fact>,
  ledger: Ledger<Kind, Fact>,
) -> Bool {
  @outcomes.size == rules.stages.size and every index, rule in rules.stages {
    if index < count and @outcomes[index] is :not_run(_) {
      any earlier in rule.after { not @passed(earlier, rules, ledger) }
    }
  }
}

// Each lookup of a stage that has run was asked, has a usable known answer, or is in pending.
internal spec fn Progress.has_asked_all(
  self,
  ledger: Ledger<Kind, Fact>,
  pending: [Lookup<Kind>],
) -> Bool {
  every outcome in @outcomes {
    if outcome is :needs(lookups) {
      every lookup in lookups {
        ledger.was_asked(lookup) or ledger.memory.has_usable(lookup) or pending.has(lookup)
      }
    }
  }
}

internal spec fn Progress.stages_left(self) -> Int {
  @outcomes.count(outcome => outcome is :not_run(_))
}

spec fn is_disproved<Kind: Key + Copy + Owned, Fact: Owned>(
  need: Need,
  lookup: Lookup<Kind>,
  ledger: Ledger<Kind, Fact>,
) -> Bool {
  (ledger.answer_to(lookup) is some(:found(_)) and need is :absent(_))
    or (ledger.answer_to(lookup) is some(:missing) and need is :present(_))
}

spec fn is_failure<Record: Owned, Kind: Key + Copy + Owned, Fact: Owned>(
  rule: Rule<Record, Kind, Fact>,
  outcome: Outcome<Kind>,
  ledger: Ledger<Kind, Fact>,
) -> Bool {
  match outcome {
    :not_run(_) | :withheld => false
    :checked(problems) => not problems.is_empty()
    :needs(lookups) => rule.work is :lookup(_, _, need)
      and if need is :any_present(_) {
        has_only_missing_keys(lookups, ledger)
      } else {
        any lookup in lookups { is_disproved(need, lookup, ledger) }
      }
  }
}

spec fn is_evidence_of<Record: Owned, Kind: Key + Copy + Owned, Fact: Owned>(
  problem: Problem,
  rule: Rule<Record, Kind, Fact>,
  outcome: Outcome<Kind>,
  ledger: Ledger<Kind, Fact>,
) -> Bool {
  match outcome {
    :not_run(_) | :withheld => false
    :checked(problems) => problems.has(problem)
    :needs(lookups) => rule.work is :lookup(_, _, need)
      and if need is :any_present(_) {
        problem.key is none and has_only_missing_keys(lookups, ledger)
      } else {
        any lookup in lookups {
          problem.key == lookup.key and is_disproved(need, lookup, ledger)
        }
      }
  }
}

spec fn Progress.has_evidence_of(
  self,
  problem: Problem,
  rules: Rules<Record, Kind, Fact>,
  ledger: Ledger<Kind, Fact>,
) -> Bool {
  @outcomes.size == rules.stages.size
    and any index, rule in rules.stages { is_evidence_of(problem, rule, @outcomes[index], ledger) }
}

// A record is valid exactly when every stage passed, and invalid exactly when a check or a
// completed lookup failed it. Each of its problems comes from one of those.
internal spec fn Progress.deserves(
  self,
  verdict: Verdict<Kind>,
  rules: Rules<Record, Kind, Fact>,
  ledger: Ledger<Kind, Fact>,
) -> Bool {
  @outcomes.size == rules.stages.size
    and @is_reported_by(verdict, rules, ledger)
    and (verdict is :valid)
      == (every index in 0..rules.stages.size { @passed(index, rules, ledger) })
    and (verdict is :invalid(_, _))
      == (any index, rule in rules.stages { is_failure(rule, @outcomes[index], ledger) })
    and if verdict is :invalid(problems, _) {
      every problem in problems { @has_evidence_of(problem, rules, ledger) }
    }
}

// Every stage that these answers allow has run, and the verdict follows from them.
internal spec fn Progress.ends_with(
  self,
  verdict: Verdict<Kind>,
  rules: Rules<Record, Kind, Fact>,
  ledger: Ledger<Kind, Fact>,
) -> Bool {
  @is_sound(rules, ledger)
    and @is_advanced(rules.stages.size, rules, ledger)
    and @deserves(verdict, rules, ledger)
}

// Only one verdict meets this, as verdict_is_independent shows.
internal spec fn is_verdict_for<Record: Owned, Kind: Key + Copy + Owned, Fact: Owned>(
  record: Record,
  verdict: Verdict<Kind>,
  rules: Rules<Record, Kind, Fact>,
  ledger: Ledger<Kind, Fact>,
) -> Bool {
  any progress: Progress<Record, Kind, Fact> {
    identical(progress.record, record) and progress.ends_with(verdict, rules, ledger)
  }
}

spec fn Progress.has_stages_before(
  self,
  rule: Rule<Record, Kind, Fact>,
  rules: Rules<Record, Kind, Fact>,
) -> Bool {
  @outcomes.size == rules.stages.size
    and every earlier in rule.after { earlier < rules.stages.size }
}

// Cursors are left out, since they depend on when the rounds were asked for.
spec fn is_same_outcome<Kind: Key + Copy + Owned>(
  first: Outcome<Kind>,
  second: Outcome<Kind>,
) -> Bool {
  identical(first, second) or (first is :not_run(_) and second is :not_run(_))
}

spec fn has_same_answers<Kind: Key + Copy + Owned, Fact: Owned>(
  outcome: Outcome<Kind>,
  first: Ledger<Kind, Fact>,
  second: Ledger<Kind, Fact>,
) -> Bool {
  if outcome is :needs(lookups) {
    every lookup in lookups { identical(first.answer_to(lookup), second.answer_to(lookup)) }
  }
}
