// Lemmas for the proofs of progress.stet and batch.stet.
part of progress

// The facts of some stages depend only on their outcomes, and on the answers to their lookups.
proof fn same_facts<Record: Owned, Kind: Key + Copy + Owned, Fact: Owned>(
  stages: [Size],
  rules: Rules<Record, Kind, Fact>,
  first: Progress<Record, Kind, Fact>,
  first_ledger: Ledger<Kind, Fact>,
  second: Progress<Record, Kind, Fact>,
  second_ledger: Ledger<Kind, Fact>,
) {
  require first.outcomes.size == second.outcomes.size
  require every index in stages {
    index < first.outcomes.size
      and is_same_outcome(first.outcomes[index], second.outcomes[index])
      and has_same_answers(first.outcomes[index], first_ledger, second_ledger)
  }

  claim identical(
    first.facts_of(stages, rules, first_ledger),
    second.facts_of(stages, rules, second_ledger),
  )

  prove every index in stages {
    identical(
      first.found_by(index, rules, first_ledger),
      second.found_by(index, rules, second_ledger),
    )
  }
}

// A stage only runs once the lookups that it follows are answered, so no later answer could have
// changed its outcome.
internal proof fn stays_sound<Record: Owned, Kind: Key + Copy + Owned, Fact: Owned>(
  progress: Progress<Record, Kind, Fact>,
  rules: Rules<Record, Kind, Fact>,
  before: Ledger<Kind, Fact>,
  after: Ledger<Kind, Fact>,
) {
  require progress.is_sound(rules, before), after.continues(before)

  claim progress.is_sound(rules, after)

  prove every index, rule in rules.stages {
    if has_run(progress.outcomes[index]) {
      identical(
        progress.facts_of(rule.after, rules, before),
        progress.facts_of(rule.after, rules, after),
      )
    }
  } by {
    same_facts(rule.after, rules, progress, before, progress, after)
  }
}

// New answers leave the cursors true, and only end the wait of a stage that awaited one of them.
internal proof fn keeps_waiting<Record: Owned, Kind: Key + Copy + Owned, Fact: Owned>(
  progress: Progress<Record, Kind, Fact>,
  rules: Rules<Record, Kind, Fact>,
  before: Ledger<Kind, Fact>,
  after: Ledger<Kind, Fact>,
) {
  require progress.has_true_cursors(rules, before), after.continues(before)

  claim progress.has_true_cursors(rules, after)
  claim every index: Int {
    if progress.is_over(index, rules, before) { progress.is_over(index, rules, after) }
  }

  claim every index: Int {
    if progress.awaited_by(index, rules, before) is some(lookup)
        and after.answer_to(lookup) is none {
      progress.awaited_by(index, rules, after) == lookup
    }
  }
}

// Running one stage, or moving its cursor, changes nothing that another has seen.
proof fn changes_soundly<Record: Owned, Kind: Key + Copy + Owned, Fact: Owned>(
  before: Progress<Record, Kind, Fact>,
  after: Progress<Record, Kind, Fact>,
  changed: Int,
  rules: Rules<Record, Kind, Fact>,
  ledger: Ledger<Kind, Fact>,
) {
  require before.is_sound(rules, ledger), after.differs_only_at(changed, before)
  require after.outcomes.get(changed) is some(:not_run(_))
    or (before.can_run(changed, rules, ledger)
      and is_outcome_of(
        rules.stages[changed],
        before.record,
        before.facts_of(rules.stages[changed].after, rules, ledger),
        after.outcomes[changed],
      ))

  claim after.is_sound(rules, ledger)

  prove every index, rule in rules.stages {
    if has_run(after.outcomes[index]) {
      identical(
        before.facts_of(rule.after, rules, ledger),
        after.facts_of(rule.after, rules, ledger),
      )
    }
  } by {
    same_facts(rule.after, rules, before, ledger, after, ledger)
  }
}

// Once all that a record needs has been asked and answered, its only gaps are lookups that failed.
internal proof fn awaits_nothing<Record: Owned, Kind: Key + Copy + Owned, Fact: Owned>(
  progress: Progress<Record, Kind, Fact>,
  verdict: Verdict<Kind>,
  rules: Rules<Record, Kind, Fact>,
  ledger: Ledger<Kind, Fact>,
) {
  require progress.deserves(verdict, rules, ledger), progress.has_asked_all(ledger, [])
  require every lookup: Lookup<Kind> { not ledger.is_open(lookup) }

  claim not verdict.awaits_answer()

  prove every index, rule in rules.stages {
    every gap in gaps_of(rule, progress.outcomes[index], ledger) { gap.cause is not :unanswered }
  }
}

// Once one key of an `any_present` stage exists, its missing keys don't count against the record:
// they give no problem and no gap, and don't hold up the later stages.
pub proof fn missing_keys_do_no_harm<Record: Owned, Kind: Key + Copy + Owned, Fact: Owned>(
  rule: Rule<Record, Kind, Fact>,
  outcome: Outcome<Kind>,
  ledger: Ledger<Kind, Fact>,
) {
  require rule.work is :lookup(_, _, :any_present(_))
  require outcome is :needs(lookups) and has_existing_key(lookups, ledger)

  claim problems_of(rule, outcome, ledger).is_empty() and not is_failure(rule, outcome, ledger)
  claim every gap in gaps_of(rule, outcome, ledger) {
    ledger.answer_to(gap.lookup) is none | some(:failed(_))
  }

  claim is_pass(rule, outcome, ledger) == gaps_of(rule, outcome, ledger).is_empty()
}

// A record gets the same verdict in any two batches that have the same answers to its own lookups,
// whatever else they hold, and whenever those answers came.
pub proof fn verdict_is_independent<Record: Owned, Kind: Key + Copy + Owned, Fact: Owned>(
  rules: Rules<Record, Kind, Fact>,
  first: Progress<Record, Kind, Fact>,
  first_ledger: Ledger<Kind, Fact>,
  first_verdict: Verdict<Kind>,
  second: Progress<Record, Kind, Fact>,
  second_ledger: Ledger<Kind, Fact>,
  second_verdict: Verdict<Kind>,
) {
  require identical(first.record, second.record)
  require first.ends_with(first_verdict, rules, first_ledger)
  require second.ends_with(second_verdict, rules, second_ledger)
  require every outcome in first.outcomes { has_same_answers(outcome, first_ledger, second_ledger) }

  claim first_verdict == second_verdict

  same_outcomes(rules.stages.size, rules, first, first_ledger, second, second_ledger)
  prove every index, rule in rules.stages {
    outcome = first.outcomes[index]
    problems_of(rule, outcome, first_ledger) == problems_of(rule, outcome, second_ledger)
      and gaps_of(rule, outcome, first_ledger) == gaps_of(rule, outcome, second_ledger)
  }

  prove every count in 0..=rules.stages.size {
    first.problems_before(count, rules, first_ledger)
      == second.problems_before(count, rules, second_ledger)
  }

  prove every count in 0..=rules.stages.size {
    first.gaps_before(count, rules, first_ledger) == second.gaps_before(count, rules, second_ledger)
  }
}

proof fn same_outcomes<Record: Owned, Kind: Key + Copy + Owned, Fact: Owned>(
  count: Int,
  rules: Rules<Record, Kind, Fact>,
  first: Progress<Record, Kind, Fact>,
  first_ledger: Ledger<Kind, Fact>,
  second: Progress<Record, Kind, Fact>,
  second_ledger: Ledger<Kind, Fact>,
) {
  require identical(first.record, second.record), 0 <= count <= rules.stages.size
  require first.is_sound(rules, first_ledger), first.is_advanced(rules, first_ledger)
  require second.is_sound(rules, second_ledger), second.is_advanced(rules, second_ledger)
  require every outcome in first.outcomes { has_same_answers(outcome, first_ledger, second_ledger) }

  claim every index in 0..count {
    is_same_outcome(first.outcomes[index], second.outcomes[index])
  }

  if count > 0 {
    last = count - 1
    same_outcomes(last, rules, first, first_ledger, second, second_ledger)
    same_facts(rules.stages[last].after, rules, first, first_ledger, second, second_ledger)
    prove every earlier in rules.stages[last].after {
      first.passed(earlier, rules, first_ledger) == second.passed(earlier, rules, second_ledger)
    }
  }
}
