// How far one record has got through the rules.
import ./ledger { Ledger, Lookup }
import ./rules { Found, Rule, Rules }
import ./verdict { Gap, Problem, Verdict, judge }

// What a stage's function returned. Whether a lookup passed isn't kept here, but is read from the
// ledger, so an answer takes effect for every record whenever it arrives.
internal type Outcome<Kind: Key + Copy + Owned> =
  | not_run
  | checked(List<Text>)  // The messages of the checks that failed.
  | needs(List<Lookup<Kind>>)

internal type Progress<Record: Owned, Kind: Key + Copy + Owned, Fact: Owned> {
  record: Record,
  internal readonly outcomes: List<Outcome<Kind>>,  // One for each stage.
}

internal fn Progress.new(take record: Record, stage_count: Size) -> Progress<Record, Kind, Fact> {
  Progress { record, outcomes: List.filled(stage_count, Outcome<Kind>.not_run) }
}

// Runs each stage that has become ready, and adds its lookups to needed. One pass is enough, since
// a stage only follows earlier ones.
internal fn Progress.advance(
  edit self,
  rules: Rules<Record, Kind, Fact>,
  ledger: Ledger<Kind, Fact>,
  edit needed: List<Lookup<Kind>>,
) {
  for index, rule in rules.stages {
    if @outcomes[index] is :not_run and @is_ready(rule, rules, ledger) {
      outcome = @run(rule, rules, ledger)
      if outcome is :needs(lookups) { needed.extend(lookups) }
      @outcomes[index] = outcome
    }
  }
}

fn Progress.is_ready(
  self,
  rule: Rule<Record, Kind, Fact>,
  rules: Rules<Record, Kind, Fact>,
  ledger: Ledger<Kind, Fact>,
) -> Bool {
  // The latest stage is the likeliest not to have passed.
  for _, earlier in reverse rule.after {
    if not has_passed(rules.stages[earlier], @outcomes[earlier], ledger) { return false }
  }

  true
}

fn Progress.run(
  self,
  rule: Rule<Record, Kind, Fact>,
  rules: Rules<Record, Kind, Fact>,
  ledger: Ledger<Kind, Fact>,
) -> Outcome<Kind> {
  match rule.work {
    :local(checks) => :checked(checks.filter_map(check => check(@record)))
    :lookup(kind, keys, _) => {
      :needs(keys(@record, @facts_for(rule, rules, ledger)).map(key => Lookup { kind, key }))
    }
    :check(check) => {
      :checked(
        if check(@record, @facts_for(rule, rules, ledger)) is some(message) {
          [message]
        } else {
          []
        }
      )
    }
  }
}

// A stage sees only what its own record's earlier stages found, and not the whole ledger, or its
// verdict would depend on which other records were in the batch.
fn Progress.facts_for(
  self,
  rule: Rule<Record, Kind, Fact>,
  rules: Rules<Record, Kind, Fact>,
  ledger: Ledger<Kind, Fact>,
) -> List<Found<Kind, Fact>> {
  var found = List<Found<Kind, Fact>>()
  for earlier in rule.after {
    :needs(lookups) = @outcomes[earlier] else continue
    for lookup in lookups {
      if ledger.answer_to(lookup) is some(:found(fact)) {
        field = rules.stages[earlier].field
        found.push(Found { field, kind: lookup.kind, key: lookup.key, fact })
      }
    }
  }

  found
}

fn has_passed<Record: Owned, Kind: Key + Copy + Owned, Fact: Owned>(
  rule: Rule<Record, Kind, Fact>,
  outcome: Outcome<Kind>,
  ledger: Ledger<Kind, Fact>,
) -> Bool {
  match (outcome, rule.work) {
    (:checked(messages), _) => messages.is_empty()
    (:needs(lookups), :lookup(_, _, need)) => {
      lookups.all(lookup => judge(need, ledger.answer_to(lookup)) is :met)
    }
    else => false
  }
}

// Call this only after `advance`, with the same ledger. A stage that hasn't run is then held up by
// an earlier one, whose problem or gap is in the verdict.
internal fn Progress.verdict(
  self,
  rules: Rules<Record, Kind, Fact>,
  ledger: Ledger<Kind, Fact>,
) -> Verdict<Kind> {
  var problems = List<Problem>(), gaps = List<Gap<Kind>>()
  for index, rule in rules.stages {
    field = rule.field
    if @outcomes[index] is :checked(messages) {
      for message in messages { problems.push(Problem { field, message }) }
    }

    if @outcomes[index] is :needs(lookups) and rule.work is :lookup(_, _, need) {
      for lookup in lookups {
        match judge(need, ledger.answer_to(lookup)) {
          :met => {}
          :unmet(message) => problems.push(Problem { field, message, key: lookup.key })
          :unknown(cause) => gaps.push(Gap { field, lookup, cause })
        }
      }
    }
  }

  Verdict.of_findings(problems, gaps)
}
