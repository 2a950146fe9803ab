// Terms for how far a waiting stage's cursor has got, and for what could end its wait.
part of progress

// The first count of the stage's keys meet its need.
spec fn meets_keys<Record: Owned, Kind: Key + Copy + Owned, Fact: Owned>(
  count: Int,
  rule: Rule<Record, Kind, Fact>,
  outcome: Outcome<Kind>,
  ledger: Ledger<Kind, Fact>,
) -> Bool {
  count == 0
    or (outcome is :needs(lookups)
      and rule.work is :lookup(_, _, need)
      and count <= lookups.size
      and every at in 0..count { is_met(need, lookups[at], ledger) })
}

spec fn Progress.has_reached(
  self,
  cursor: Cursor,
  rule: Rule<Record, Kind, Fact>,
  rules: Rules<Record, Kind, Fact>,
  ledger: Ledger<Kind, Fact>,
) -> Bool {
  @has_stages_before(rule, rules)
    and cursor.stages <= rule.after.size
    and (every at in 0..cursor.stages { @passed(rule.after[at], rules, ledger) })
    and if rule.after.get(cursor.stages) is some(earlier) {
      meets_keys(cursor.keys, rules.stages[earlier], @outcomes[earlier], ledger)
    }
}

internal spec fn Progress.has_true_cursors(
  self,
  rules: Rules<Record, Kind, Fact>,
  ledger: Ledger<Kind, Fact>,
) -> Bool {
  @outcomes.size == rules.stages.size and every index, rule in rules.stages {
    if @outcomes[index] is :not_run(cursor) { @has_reached(cursor, rule, rules, ledger) }
  }
}

// The lookup at the stage's cursor, if that has no answer.
internal spec fn Progress.awaited_by(
  self,
  index: Int,
  rules: Rules<Record, Kind, Fact>,
  ledger: Ledger<Kind, Fact>,
) -> Lookup<Kind>? {
  some(:not_run(cursor)) = @outcomes.get(index) else return none
  earlier = try (try rules.stages.get(index)).after.get(cursor.stages)
  some(:needs(lookups)) = @outcomes.get(earlier) else return none
  lookup = try lookups.get(cursor.keys)
  if ledger.answer_to(lookup) is none { lookup } else { none }
}

// No later answer could make the stage pass.
spec fn is_lost<Record: Owned, Kind: Key + Copy + Owned, Fact: Owned>(
  rule: Rule<Record, Kind, Fact>,
  outcome: Outcome<Kind>,
  ledger: Ledger<Kind, Fact>,
) -> Bool {
  outcome is :withheld
    or is_failure(rule, outcome, ledger)
    or (outcome is :needs(lookups)
      and any lookup in lookups { ledger.answer_to(lookup) is some(:failed(_)) })
}

// The stage has run, or never will.
internal spec fn Progress.is_over(
  self,
  index: Int,
  rules: Rules<Record, Kind, Fact>,
  ledger: Ledger<Kind, Fact>,
) -> Bool {
  if @outcomes.get(index) is some(:not_run(_)) and rules.stages.get(index) is some(rule) {
    @has_stages_before(rule, rules)
      and any earlier in rule.after { is_lost(rules.stages[earlier], @outcomes[earlier], ledger) }
  }
}
