// Terms for which verdict a record deserves, and for the problems and gaps that it has to list.
part of progress

// Only one verdict meets this, as verdict_is_independent shows.
internal spec fn is_verdict_for<Record: Owned, Kind: Key + Copy + Owned, Fact: Owned>(
  record: Record,
  verdict: Verdict<Kind>,
  rules: Rules<Record, Kind, Fact>,
  ledger: Ledger<Kind, Fact>,
) -> Bool {
  any progress: Progress<Record, Kind, Fact> {
    identical(progress.record, record) and progress.ends_with(verdict, rules, ledger)
  }
}

// Every stage that these answers allow has run, and the verdict follows from them.
internal spec fn Progress.ends_with(
  self,
  verdict: Verdict<Kind>,
  rules: Rules<Record, Kind, Fact>,
  ledger: Ledger<Kind, Fact>,
) -> Bool {
  @is_sound(rules, ledger) and @is_advanced(rules, ledger) and @deserves(verdict, rules, ledger)
}

// A record is valid exactly when every stage passed, and invalid exactly when a check or a
// completed lookup failed it. It lists just those problems, and its gaps.
internal spec fn Progress.deserves(
  self,
  verdict: Verdict<Kind>,
  rules: Rules<Record, Kind, Fact>,
  ledger: Ledger<Kind, Fact>,
) -> Bool {
  @outcomes.size == rules.stages.size
    and @is_reported_by(verdict, rules, ledger)
    and (verdict is :valid)
      == (every index in 0..rules.stages.size { @passed(index, rules, ledger) })
    and (verdict is :invalid(_, _))
      == (any index, rule in rules.stages { is_failure(rule, @outcomes[index], ledger) })
}

// The verdict has each stage's problems and gaps, in order, and nothing else.
spec fn Progress.is_reported_by(
  self,
  verdict: Verdict<Kind>,
  rules: Rules<Record, Kind, Fact>,
  ledger: Ledger<Kind, Fact>,
) -> Bool {
  problems = @problems_before(rules.stages.size, rules, ledger)
  gaps = @gaps_before(rules.stages.size, rules, ledger)
  match verdict {
    :valid => problems.is_empty() and gaps.is_empty()
    :invalid(listed, open) => not problems.is_empty() and listed == problems and open == gaps
    :unverifiable(open) => problems.is_empty() and not gaps.is_empty() and open == gaps
  }
}

spec fn Progress.problems_before(
  self,
  count: Int,
  rules: Rules<Record, Kind, Fact>,
  ledger: Ledger<Kind, Fact>,
) -> [Problem] {
  if not 0 < count <= min(@outcomes.size, rules.stages.size) { return [] }
  last = count - 1
  @problems_before(last, rules, ledger) + problems_of(rules.stages[last], @outcomes[last], ledger)
}

spec fn Progress.gaps_before(
  self,
  count: Int,
  rules: Rules<Record, Kind, Fact>,
  ledger: Ledger<Kind, Fact>,
) -> [Gap<Kind>] {
  if not 0 < count <= min(@outcomes.size, rules.stages.size) { return [] }
  last = count - 1
  @gaps_before(last, rules, ledger) + gaps_of(rules.stages[last], @outcomes[last], ledger)
}

spec fn problems_of<Record: Owned, Kind: Key + Copy + Owned, Fact: Owned>(
  rule: Rule<Record, Kind, Fact>,
  outcome: Outcome<Kind>,
  ledger: Ledger<Kind, Fact>,
) -> [Problem] {
  match (outcome, rule.work) {
    (:checked(problems), _) => problems
    (:needs(lookups), :lookup(_, _, :any_present(message))) => {
      if has_only_missing_keys(lookups, ledger) {
        [Problem { field: rule.field, message, key: none }]
      } else {
        []
      }
    }
    (:needs(lookups), :lookup(_, _, need)) => {
      lookups.flat_map(lookup => problem_with(lookup, rule.field, need, ledger))
    }
    else => []
  }
}

spec fn gaps_of<Record: Owned, Kind: Key + Copy + Owned, Fact: Owned>(
  rule: Rule<Record, Kind, Fact>,
  outcome: Outcome<Kind>,
  ledger: Ledger<Kind, Fact>,
) -> [Gap<Kind>] {
  :needs(lookups) = outcome else return []
  lookups.flat_map(lookup => gap_at(lookup, rule.field, ledger))
}

spec fn problem_with<Kind: Key + Copy + Owned, Fact: Owned>(
  lookup: Lookup<Kind>,
  field: Text,
  need: Need,
  ledger: Ledger<Kind, Fact>,
) -> [Problem] {
  match (ledger.answer_to(lookup), need) {
    (some(:missing), :present(message)) | (some(:found(_)), :absent(message)) => {
      [Problem { field, message, key: lookup.key }]
    }
    else => []
  }
}

spec fn gap_at<Kind: Key + Copy + Owned, Fact: Owned>(
  lookup: Lookup<Kind>,
  field: Text,
  ledger: Ledger<Kind, Fact>,
) -> [Gap<Kind>] {
  match ledger.answer_to(lookup) {
    none => [Gap { field, lookup, cause: :unanswered }]
    some(:failed(reason)) => [Gap { field, lookup, cause: :failed(Frozen.of(reason)) }]
    else => []
  }
}
