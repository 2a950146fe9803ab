// How far one record has got through the rules.
import ./ledger { Ledger, Lookup }
import ./rules { Found, Need, Rule, Rules }
import ./verdict { Gap, Problem, Verdict, judge }

// What a stage's function returned. Whether a lookup passed isn't kept here, but is read from the
// ledger, so an answer takes effect for every record whenever it arrives.
internal type Outcome<Kind: Key + Copy + Owned> =
  | not_run
  | checked(List<Problem>)
  | needs(List<Lookup<Kind>>)

internal type Progress<Record: Owned, Kind: Key + Copy + Owned, Fact: Owned> {
  internal readonly record: Record,
  internal readonly outcomes: List<Outcome<Kind>>,  // One for each stage.
}

internal fn Progress.new(take record: Record, stage_count: Size) -> Progress<Record, Kind, Fact> {
  Progress { record, outcomes: List.filled(stage_count, Outcome<Kind>.not_run) }
}

// Runs each stage that has become ready, and adds its lookups to needed. One pass is enough, since
// a stage only follows earlier ones.
internal fn Progress.advance(
  edit self,
  rules: Rules<Record, Kind, Fact>,
  ledger: Ledger<Kind, Fact>,
  edit needed: List<Lookup<Kind>>,
) {
  proved require @is_sound(rules, ledger)

  claim @is_sound(rules, ledger) and identical(@record, old @record)
  claim @is_advanced(rules.stages.size, rules, ledger)
  claim every lookup in needed {
    (old needed).has(lookup) or @has_reason_to_ask(lookup, rules)
  }

  for index, rule in rules.stages {
    invariant @is_sound(rules, ledger) and identical(@record, old @record)
    invariant @is_advanced(index, rules, ledger)
    invariant every lookup in needed {
      (old needed).has(lookup) or @has_reason_to_ask(lookup, rules)
    }

    if @outcomes[index] is :not_run and @is_ready(rule, rules, ledger) {
      outcome = @run(rule, rules, ledger)
      if outcome is :needs(lookups) { needed.extend(lookups) }
      @outcomes[index] = outcome
    }
  }
}

fn Progress.is_ready(
  self,
  rule: Rule<Record, Kind, Fact>,
  rules: Rules<Record, Kind, Fact>,
  ledger: Ledger<Kind, Fact>,
) -> Bool {
  proved require @is_sound(rules, ledger)
    and every earlier in rule.after { earlier < rules.stages.size }

  claim result == every earlier in rule.after { @passed(earlier, rules, ledger) }

  // The latest stage is the likeliest not to have passed.
  for _, earlier in reverse rule.after {
    if not has_passed(rules.stages[earlier], @outcomes[earlier], ledger) { return false }
  }

  true
}

fn Progress.run(
  self,
  rule: Rule<Record, Kind, Fact>,
  rules: Rules<Record, Kind, Fact>,
  ledger: Ledger<Kind, Fact>,
) -> Outcome<Kind> {
  claim is_outcome_of(rule, @record, result)

  match rule.work {
    :local(checks) => :checked(checks.filter_map(check => Problem {
      field: check.field,
      message: try check.run(@record),
    }))
    :lookup(kind, keys, _) => {
      :needs(keys(@record, @facts_for(rule, rules, ledger)).map(key => Lookup { kind, key }))
    }
    :check(check) => {
      complaint = check(@record, @facts_for(rule, rules, ledger))
      :checked(
        if complaint is some(message) { [Problem { field: rule.field, message }] } else { [] }
      )
    }
  }
}

// A stage sees only what its own record's earlier stages found, and not the whole ledger, or its
// verdict would depend on which other records were in the batch.
fn Progress.facts_for(
  self,
  rule: Rule<Record, Kind, Fact>,
  rules: Rules<Record, Kind, Fact>,
  ledger: Ledger<Kind, Fact>,
) -> List<Found<Kind, Fact>> {
  var found = List<Found<Kind, Fact>>()
  for earlier in rule.after {
    :needs(lookups) = @outcomes[earlier] else continue
    for lookup in lookups {
      if ledger.answer_to(lookup) is some(:found(fact)) {
        field = rules.stages[earlier].field
        found.push(Found { field, kind: lookup.kind, key: lookup.key, fact })
      }
    }
  }

  found
}

fn has_passed<Record: Owned, Kind: Key + Copy + Owned, Fact: Owned>(
  rule: Rule<Record, Kind, Fact>,
  outcome: Outcome<Kind>,
  ledger: Ledger<Kind, Fact>,
) -> Bool {
  claim result == is_pass(rule, outcome, ledger)

  match (outcome, rule.work) {
    (:checked(problems), _) => problems.is_empty()
    (:needs(lookups), :lookup(_, _, need)) => {
      lookups.all(lookup => judge(need, ledger.answer_to(lookup)) is :met)
    }
    else => false
  }
}

// A stage that hasn't run adds nothing. It's held up by an earlier one, whose problem or gap is in
// the verdict.
internal fn Progress.verdict(
  self,
  rules: Rules<Record, Kind, Fact>,
  ledger: Ledger<Kind, Fact>,
) -> Verdict<Kind> {
  proved require @is_sound(rules, ledger) and @is_advanced(rules.stages.size, rules, ledger)

  claim @deserves(result, rules, ledger)

  var problems = List<Problem>(), gaps = List<Gap<Kind>>()
  for index, rule in rules.stages {
    invariant (problems.is_empty() and gaps.is_empty())
      == every done in 0..index { @passed(done, rules, ledger) }
    invariant problems.is_empty()
      == every done in 0..index { not is_failure(rules.stages[done], @outcomes[done], ledger) }
    invariant every problem in problems { @has_evidence_of(problem, rules, ledger) }

    add_findings(rule, @outcomes[index], ledger, edit problems, edit gaps)
  }

  Verdict.of_findings(problems, gaps)
}

fn add_findings<Record: Owned, Kind: Key + Copy + Owned, Fact: Owned>(
  rule: Rule<Record, Kind, Fact>,
  outcome: Outcome<Kind>,
  ledger: Ledger<Kind, Fact>,
  edit problems: List<Problem>,
  edit gaps: List<Gap<Kind>>,
) {
  proved require outcome is not :needs(_) or rule.work is :lookup(_, _, _)

  claim problems.size >= old problems.size and gaps.size >= old gaps.size
  claim (problems.size > old problems.size) == is_failure(rule, outcome, ledger)
  claim (problems.size == old problems.size and gaps.size == old gaps.size)
    == (outcome is :not_run or is_pass(rule, outcome, ledger))
  claim every problem in problems {
    (old problems).has(problem) or is_evidence_of(problem, rule, outcome, ledger)
  }

  if outcome is :checked(found) { problems.extend(found) }
  if outcome is :needs(lookups) and rule.work is :lookup(_, _, need) {
    for lookup in lookups {
      match judge(need, ledger.answer_to(lookup)) {
        :met => {}
        :unmet(message) => problems.push(Problem { field: rule.field, message, key: lookup.key })
        :unknown(cause) => gaps.push(Gap { field: rule.field, lookup, cause })
      }
    }
  }
}

// The claims are written in terms of the definitions below, which share no code with what's above.

spec fn is_outcome_of<Record: Owned, Kind: Key + Copy + Owned, Fact: Owned>(
  rule: Rule<Record, Kind, Fact>,
  record: Record,
  outcome: Outcome<Kind>,
) -> Bool {
  match rule.work {
    :local(checks) => outcome is :checked(problems)
      and problems.is_empty() == every check in checks { check.run(record) is none }
    :lookup(kind, _, _) => outcome is :needs(lookups)
      and every lookup in lookups { lookup.kind == kind }
    :check(_) => outcome is :checked(_)
  }
}

spec fn is_met<Kind: Key + Copy + Owned, Fact: Owned>(
  need: Need,
  lookup: Lookup<Kind>,
  ledger: Ledger<Kind, Fact>,
) -> Bool {
  (ledger.answer_to(lookup) is some(:found(_)) and need is not :absent(_))
    or (ledger.answer_to(lookup) is some(:missing) and need is not :present(_))
}

spec fn is_pass<Record: Owned, Kind: Key + Copy + Owned, Fact: Owned>(
  rule: Rule<Record, Kind, Fact>,
  outcome: Outcome<Kind>,
  ledger: Ledger<Kind, Fact>,
) -> Bool {
  match outcome {
    :not_run => false
    :checked(problems) => problems.is_empty()
    :needs(lookups) => rule.work is :lookup(_, _, need)
      and every lookup in lookups { is_met(need, lookup, ledger) }
  }
}

spec fn Progress.passed(
  self,
  index: Int,
  rules: Rules<Record, Kind, Fact>,
  ledger: Ledger<Kind, Fact>,
) -> Bool {
  0 <= index < @outcomes.size
    and index < rules.stages.size
    and is_pass(rules.stages[index], @outcomes[index], ledger)
}

// A stage has run only if all those that it follows have passed.
internal spec fn Progress.is_sound(
  self,
  rules: Rules<Record, Kind, Fact>,
  ledger: Ledger<Kind, Fact>,
) -> Bool {
  @outcomes.size == rules.stages.size and every index, rule in rules.stages {
    if @outcomes[index] is not :not_run {
      is_outcome_of(rule, @record, @outcomes[index])
        and every earlier in rule.after { @passed(earlier, rules, ledger) }
    }
  }
}

spec fn passes_local_checks<Record: Owned, Kind: Key + Copy + Owned, Fact: Owned>(
  record: Record,
  field: Str,
  rules: Rules<Record, Kind, Fact>,
) -> Bool {
  every rule in rules.stages {
    if rule.field == field and rule.work is :local(checks) {
      every check in checks { check.run(record) is none }
    }
  }
}

// One of this record's stages needs the lookup, and that stage's field passes its local checks.
internal spec fn Progress.has_reason_to_ask(
  self,
  lookup: Lookup<Kind>,
  rules: Rules<Record, Kind, Fact>,
) -> Bool {
  @outcomes.size == rules.stages.size and any index, rule in rules.stages {
    @outcomes[index] is :needs(lookups)
      and lookups.has(lookup)
      and passes_local_checks(@record, rule.field, rules)
  }
}

// Each of the first count stages has run, unless one that it follows hasn't passed.
internal spec fn Progress.is_advanced(
  self,
  count: Int,
  rules: Rules<Record, Kind, Fact>,
  ledger: Ledger<Kind, Fact>,
) -> Bool {
  @outcomes.size == rules.stages.size and every index, rule in rules.stages {
    if index < count and @outcomes[index] is :not_run {
      any earlier in rule.after { not @passed(earlier, rules, ledger) }
    }
  }
}

spec fn is_disproved<Kind: Key + Copy + Owned, Fact: Owned>(
  need: Need,
  lookup: Lookup<Kind>,
  ledger: Ledger<Kind, Fact>,
) -> Bool {
  (ledger.answer_to(lookup) is some(:found(_)) and need is :absent(_))
    or (ledger.answer_to(lookup) is some(:missing) and need is :present(_))
}

spec fn is_failure<Record: Owned, Kind: Key + Copy + Owned, Fact: Owned>(
  rule: Rule<Record, Kind, Fact>,
  outcome: Outcome<Kind>,
  ledger: Ledger<Kind, Fact>,
) -> Bool {
  match outcome {
    :not_run => false
    :checked(problems) => not problems.is_empty()
    :needs(lookups) => rule.work is :lookup(_, _, need)
      and any lookup in lookups { is_disproved(need, lookup, ledger) }
  }
}

spec fn is_evidence_of<Record: Owned, Kind: Key + Copy + Owned, Fact: Owned>(
  problem: Problem,
  rule: Rule<Record, Kind, Fact>,
  outcome: Outcome<Kind>,
  ledger: Ledger<Kind, Fact>,
) -> Bool {
  match outcome {
    :not_run => false
    :checked(problems) => problems.has(problem)
    :needs(lookups) => rule.work is :lookup(_, _, need) and any lookup in lookups {
      problem.key == lookup.key and is_disproved(need, lookup, ledger)
    }
  }
}

spec fn Progress.has_evidence_of(
  self,
  problem: Problem,
  rules: Rules<Record, Kind, Fact>,
  ledger: Ledger<Kind, Fact>,
) -> Bool {
  @outcomes.size == rules.stages.size
    and any index, rule in rules.stages { is_evidence_of(problem, rule, @outcomes[index], ledger) }
}

// A record is valid exactly when every stage passed, and invalid exactly when a check or a
// completed lookup failed it. Each of its problems comes from one of those.
internal spec fn Progress.deserves(
  self,
  verdict: Verdict<Kind>,
  rules: Rules<Record, Kind, Fact>,
  ledger: Ledger<Kind, Fact>,
) -> Bool {
  @outcomes.size == rules.stages.size
    and (verdict is :valid)
      == (every index in 0..rules.stages.size { @passed(index, rules, ledger) })
    and (verdict is :invalid(_, _))
      == (any index, rule in rules.stages { is_failure(rule, @outcomes[index], ledger) })
    and if verdict is :invalid(problems, _) {
      every problem in problems { @has_evidence_of(problem, rules, ledger) }
    }
}
