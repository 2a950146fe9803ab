// How far one record has got through the rules.
//
// The terms for claims about a Progress are all in progress_terms/. They mustn't call the code that
// they judge, or one slip would change both.
part progress_cursor, progress_readiness, progress_lemmas
part progress_terms/stages, progress_terms/local_checks, progress_terms/waiting
part progress_terms/rounds, progress_terms/verdicts

import ./ledger { Ledger, Lookup }
import ./needs { Need }
import ./rules { Found, Rule, Rules }
import ./verdict { Gap, Problem, Verdict }

// What a stage's function returned. Whether a lookup passed isn't kept here, but is read from the
// ledger, so an answer takes effect for every record whenever it arrives.
internal type Outcome<Kind: Key + Copy + Owned> =
  | not_run(Cursor)
  | checked(List<Problem>)
  | needs(List<Lookup<Kind>>)
  | withheld  // A lookup that will never run, since a field that it reads failed a local check.

internal type Progress<Record: Owned, Kind: Key + Copy + Owned, Fact: Owned> {
  internal readonly record: Record,
  internal readonly outcomes: List<Outcome<Kind>>,  // One for each stage.
}

// Runs all of the record's local checks before any lookup, since a lookup needn't follow them, and
// may have been declared first.
internal fn Progress.new(
  take record: Record,
  rules: Rules<Record, Kind, Fact>,
  ledger: Ledger<Kind, Fact>,
) -> Progress<Record, Kind, Fact> {
  claim identical(result.record, old record) and result.is_sound(rules, ledger)
  claim every outcome in result.outcomes { outcome is not :needs(_) }
  claim result.has_true_cursors(rules, ledger)

  outcomes = List.filled(rules.stages.size, Outcome<Kind>.not_run(Cursor {}))
  var progress = Progress<Record, Kind, Fact> { record, outcomes }
  wrong_fields = progress.run_local_checks(rules, ledger)
  for index, rule in rules.stages {
    if rule.work is :lookup(_, _, _) and rules.reads_any(rule, wrong_fields) {
      progress.outcomes[index] = :withheld
    }
  }

  progress
}

internal fn Progress.into_record(take self) -> Record { take @record }

// Runs the checks that follow no lookup, and returns the fields that they object to.
fn Progress.run_local_checks(
  edit self,
  rules: Rules<Record, Kind, Fact>,
  ledger: Ledger<Kind, Fact>,
) -> Set<Text> {
  proved require @outcomes.size == rules.stages.size
  proved require every outcome in @outcomes { outcome == :not_run(Cursor {}) }

  claim identical(@record, old @record) and @outcomes.size == rules.stages.size
  claim every index, rule in rules.stages {
    is_local_outcome_of(rule, @record, rules, @outcomes[index])
  }

  claim every field: Text {
    result.has(field) == not passes_local_checks(@record, field, rules)
  }

  var wrong_fields = Set<Text>()
  for index, rule in rules.stages {
    invariant identical(@record, old @record) and @outcomes.size == rules.stages.size
    invariant every done in 0..index {
      is_local_outcome_of(rules.stages[done], @record, rules, @outcomes[done])
    }

    invariant every later in index..rules.stages.size { @outcomes[later] == :not_run(Cursor {}) }
    invariant every field: Text {
      wrong_fields.has(field) == any done in 0..index {
        rules.stages[done].field == field and fails_locally(@record, rules.stages[done], rules)
      }
    }

    prove every earlier in rule.after {
      @passed(earlier, rules, ledger) == passes_locally(@record, earlier, rules)
    }

    if rule.work is not :lookup(_, _, _) and @is_ready(rule, rules, ledger) {
      prove @facts_of(rule.after, rules, ledger).is_empty()
      @outcomes[index] = @run(rule, rules, ledger)
      if not has_passed(rule, @outcomes[index], ledger) { wrong_fields.add(rule.field) }
    }
  }

  wrong_fields
}

// Runs each stage that has become ready. One pass is enough, since a stage only follows earlier
// ones.
internal fn Progress.advance(
  edit self,
  rules: Rules<Record, Kind, Fact>,
  ledger: Ledger<Kind, Fact>,
) {
  proved require @is_sound(rules, ledger)

  claim @is_sound(rules, ledger) and identical(@record, old @record)
  claim @is_advanced(rules, ledger)
  claim if (old self).is_advanced(rules, ledger) { identical(self, old self) }

  for index, rule in rules.stages {
    if @outcomes[index] is :not_run(_) and @is_ready(rule, rules, ledger) {
      @run_stage(index, rules, ledger)
    }
  }
}

fn Progress.run_stage(
  edit self,
  index: Size,
  rules: Rules<Record, Kind, Fact>,
  ledger: Ledger<Kind, Fact>,
) {
  proved require @is_sound(rules, ledger) and @can_run(index, rules, ledger)

  claim @is_sound(rules, ledger) and @differs_only_at(index, old self) and has_run(@outcomes[index])

  // A lookup that reads a field which failed a local check was withheld, so it isn't this one.
  claim if @outcomes[index] is :needs(_) { may_look_up(@record, rules.stages[index], rules) }

  @outcomes[index] = @run(rules.stages[index], rules, ledger)
  proof changes_soundly(old self, self, index, rules, ledger)
}

fn Progress.run(
  self,
  rule: Rule<Record, Kind, Fact>,
  rules: Rules<Record, Kind, Fact>,
  ledger: Ledger<Kind, Fact>,
) -> Outcome<Kind> {
  proved require @has_stages_before(rule, rules)

  claim is_outcome_of(rule, @record, @facts_of(rule.after, rules, ledger), result)

  match rule.work {
    :local(checks) => :checked(checks.filter_map(check => Problem {
      field: check.field,
      message: try check.run(@record),
    }))
    :lookup(kind, keys, _) => {
      :needs(keys(@record, @facts_for(rule, rules, ledger)).map(key => Lookup { kind, key }))
    }
    :check(check) => {
      complaint = check(@record, @facts_for(rule, rules, ledger))
      :checked(
        if complaint is some(message) { [Problem { field: rule.field, message }] } else { [] }
      )
    }
  }
}

// A stage sees only what its own record's earlier stages found, and not the whole ledger, or its
// verdict would depend on which other records were in the batch.
fn Progress.facts_for(
  self,
  rule: Rule<Record, Kind, Fact>,
  rules: Rules<Record, Kind, Fact>,
  ledger: Ledger<Kind, Fact>,
) -> List<Found<Kind, Fact>> {
  proved require @has_stages_before(rule, rules)

  claim identical(result[..], @facts_of(rule.after, rules, ledger))

  var found = List<Found<Kind, Fact>>()
  for earlier in rule.after {
    :needs(lookups) = @outcomes[earlier] else continue
    spec before = found
    for at, lookup in lookups {
      invariant identical(
        found,
        before
          + lookups[..at].flat_map(each => found_for(each, rules.stages[earlier].field, ledger)),
      )

      if ledger.status_of(lookup) is :completed(:found(fact)) {
        field = rules.stages[earlier].field
        found.push(Found { field, kind: lookup.kind, key: lookup.key, fact })
      }
    }
  }

  found
}

// A stage that hasn't run adds nothing. It's held up by another, whose problem or gap is in the
// verdict.
internal fn Progress.verdict(
  self,
  rules: Rules<Record, Kind, Fact>,
  ledger: Ledger<Kind, Fact>,
) -> Verdict<Kind> {
  proved require @is_sound(rules, ledger) and @is_advanced(rules, ledger)

  claim @deserves(result, rules, ledger)

  var problems = List<Problem>(), gaps = List<Gap<Kind>>()
  for index, rule in rules.stages {
    // A withheld lookup doesn't pass, and the problem that explains it may come later.
    invariant @outcomes.has(:withheld)
      or (problems.is_empty() and gaps.is_empty())
        == every done in 0..index { @passed(done, rules, ledger) }
    invariant problems.is_empty()
      == every done in 0..index { not is_failure(rules.stages[done], @outcomes[done], ledger) }
    invariant problems == @problems_before(index, rules, ledger)
    invariant gaps == @gaps_before(index, rules, ledger)

    add_problems_and_gaps(rule, @outcomes[index], ledger, edit problems, edit gaps)
  }

  prove (problems.is_empty() and gaps.is_empty())
    == every index in 0..rules.stages.size { @passed(index, rules, ledger) }

  Verdict.of(problems, gaps)
}

fn add_problems_and_gaps<Record: Owned, Kind: Key + Copy + Owned, Fact: Owned>(
  rule: Rule<Record, Kind, Fact>,
  outcome: Outcome<Kind>,
  ledger: Ledger<Kind, Fact>,
  edit problems: List<Problem>,
  edit gaps: List<Gap<Kind>>,
) {
  proved require outcome is not :needs(_) or rule.work is :lookup(_, _, _)

  claim problems == old problems + problems_of(rule, outcome, ledger)
  claim gaps == old gaps + gaps_of(rule, outcome, ledger)
  claim problems.size >= old problems.size and gaps.size >= old gaps.size
  claim (problems.size > old problems.size) == is_failure(rule, outcome, ledger)
  claim (problems.size == old problems.size and gaps.size == old gaps.size)
    == (not has_run(outcome) or is_pass(rule, outcome, ledger))

  if outcome is :checked(found) { problems.extend(found) }
  if outcome is :needs(lookups) and rule.work is :lookup(_, _, need) {
    var start: Size = 0
    while need.next_obstacle(lookups, start, ledger) is some(obstacle) {
      invariant start <= lookups.size
      invariant problems
        == old problems
          + lookups[..start].flat_map(each => problem_with(each, rule.field, need, ledger))
      invariant gaps
        == old gaps + lookups[..start].flat_map(each => gap_at(each, rule.field, ledger))

      match obstacle {
        :wrong_key(at, message) => {
          problems.push(Problem { field: rule.field, message, key: lookups[at].key })
          start = at + 1
        }
        :incomplete(at, cause) => {
          gaps.push(Gap { field: rule.field, lookup: lookups[at], cause })
          start = at + 1
        }
        :wrong_keys(message) => {
          problems.push(Problem { field: rule.field, message })
          break
        }
      }
    }
  }
}
