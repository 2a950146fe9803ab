// Picks up a waiting stage where its last visit left off, so that no answer is read again and
// again.
part of progress

// How much of what a stage follows is known to have passed. That's the first so many of those
// stages, and the first so many keys of the next.
internal data Cursor { stages: Size = 0, keys: Size = 0 }

// When a stage has to be visited again.
internal type NextVisit<Kind: Key + Copy + Owned> = no_more | next_round | on_answer(Lookup<Kind>)

// Runs the stage if it has become ready, and adds its lookups to needed.
internal fn Progress.visit(
  edit self,
  index: Size,
  rules: Rules<Record, Kind, Fact>,
  ledger: Ledger<Kind, Fact>,
  edit needed: List<Lookup<Kind>>,
) -> NextVisit<Kind> {
  proved require @is_sound(rules, ledger) and @has_true_cursors(rules, ledger)
  proved require index < rules.stages.size

  claim @is_sound(rules, ledger) and identical(@record, old @record)
  claim @has_true_cursors(rules, ledger)
  claim every lookup in needed {
    (old needed).has(lookup) or @has_reason_to_ask(lookup, rules)
  }

  claim every lookup: Lookup<Kind> {
    if (old self).has_reason_to_ask(lookup, rules) { @has_reason_to_ask(lookup, rules) }
  }

  claim every lookup in old needed { needed.has(lookup) }
  claim if (old self).has_asked_all(ledger, old needed) { @has_asked_all(ledger, needed) }
  claim @stages_left() < (old self).stages_left()
    or (@stages_left() == (old self).stages_left() and needed == old needed)

  claim @differs_only_at(index, old self) and not @can_run(index, rules, ledger)
  claim if result is :no_more { @is_over(index, rules, ledger) }
  claim if result is :on_answer(lookup) { @awaited_by(index, rules, ledger) == lookup }

  // The other stages still wait for what they did, and no earlier one has become ready.
  claim every other: Int {
    if (old self).is_over(other, rules, ledger) { @is_over(other, rules, ledger) }
  }

  claim every other: Int {
    if other != index and (old self).awaited_by(other, rules, ledger) is some(lookup) {
      @awaited_by(other, rules, ledger) == lookup
    }
  }

  claim every other in 0..index {
    if @can_run(other, rules, ledger) { (old self).can_run(other, rules, ledger) }
  }

  :not_run(start) = @outcomes[index] else return :no_more
  rule = rules.stages[index]
  cursor = @move_on(start, rule, rules, ledger)
  if cursor.stages == rule.after.size {
    @run_stage(index, rules, ledger)
    if @outcomes[index] is :needs(lookups) { needed.extend(lookups) }
    return :no_more
  }

  // A stage that got further is likely to again, so it isn't worth filing under a lookup. That way,
  // nothing is filed for a caller who answers each round in full.
  if cursor != start {
    @outcomes[index] = :not_run(cursor)
    proof waits_soundly(old self, self, index, rules, ledger)
    return :next_round
  }

  match @outcomes[rule.after[cursor.stages]] {
    :needs(lookups) if lookups.get(cursor.keys) is some(lookup) and ledger.is_unanswered(lookup) =>
      :on_answer(lookup)
    :not_run(_) => :next_round  // This only happens if stages are visited out of order.
    else => :no_more
  }
}

// The first count of the stage's keys meet its need.
spec fn meets_keys<Record: Owned, Kind: Key + Copy + Owned, Fact: Owned>(
  count: Int,
  rule: Rule<Record, Kind, Fact>,
  outcome: Outcome<Kind>,
  ledger: Ledger<Kind, Fact>,
) -> Bool {
  count == 0
    or (outcome is :needs(lookups)
      and rule.work is :lookup(_, _, need)
      and count <= lookups.size
      and every at in 0..count { is_met(need, lookups[at], ledger) })
}

spec fn Progress.has_reached(
  self,
  cursor: Cursor,
  rule: Rule<Record, Kind, Fact>,
  rules: Rules<Record, Kind, Fact>,
  ledger: Ledger<Kind, Fact>,
) -> Bool {
  @has_stages_before(rule, rules)
    and cursor.stages <= rule.after.size
    and (every at in 0..cursor.stages { @passed(rule.after[at], rules, ledger) })
    and if rule.after.get(cursor.stages) is some(earlier) {
      meets_keys(cursor.keys, rules.stages[earlier], @outcomes[earlier], ledger)
    }
}

internal spec fn Progress.has_true_cursors(
  self,
  rules: Rules<Record, Kind, Fact>,
  ledger: Ledger<Kind, Fact>,
) -> Bool {
  @outcomes.size == rules.stages.size and every index, rule in rules.stages {
    if @outcomes[index] is :not_run(cursor) { @has_reached(cursor, rule, rules, ledger) }
  }
}

// The stage hasn't run, though all those that it follows have passed.
internal spec fn Progress.can_run(
  self,
  index: Int,
  rules: Rules<Record, Kind, Fact>,
  ledger: Ledger<Kind, Fact>,
) -> Bool {
  @outcomes.get(index) is some(:not_run(_))
    and rules.stages.get(index) is some(rule)
    and every earlier in rule.after { @passed(earlier, rules, ledger) }
}

// No later answer could make the stage pass.
spec fn is_lost<Record: Owned, Kind: Key + Copy + Owned, Fact: Owned>(
  rule: Rule<Record, Kind, Fact>,
  outcome: Outcome<Kind>,
  ledger: Ledger<Kind, Fact>,
) -> Bool {
  outcome is :withheld
    or is_failure(rule, outcome, ledger)
    or (outcome is :needs(lookups)
      and any lookup in lookups { ledger.answer_to(lookup) is some(:failed(_)) })
}

// The stage has run, or never will.
internal spec fn Progress.is_over(
  self,
  index: Int,
  rules: Rules<Record, Kind, Fact>,
  ledger: Ledger<Kind, Fact>,
) -> Bool {
  if @outcomes.get(index) is some(:not_run(_)) and rules.stages.get(index) is some(rule) {
    @has_stages_before(rule, rules)
      and any earlier in rule.after { is_lost(rules.stages[earlier], @outcomes[earlier], ledger) }
  }
}

// The lookup at the stage's cursor, if that has no answer.
internal spec fn Progress.awaited_by(
  self,
  index: Int,
  rules: Rules<Record, Kind, Fact>,
  ledger: Ledger<Kind, Fact>,
) -> Lookup<Kind>? {
  some(:not_run(cursor)) = @outcomes.get(index) else return none
  earlier = try (try rules.stages.get(index)).after.get(cursor.stages)
  some(:needs(lookups)) = @outcomes.get(earlier) else return none
  lookup = try lookups.get(cursor.keys)
  if ledger.answer_to(lookup) is none { lookup } else { none }
}

// Nothing has changed but this stage's outcome, and that only if it hadn't run.
internal spec fn Progress.differs_only_at(
  self,
  index: Int,
  before: Progress<Record, Kind, Fact>,
) -> Bool {
  identical(@record, before.record)
    and @outcomes.size == before.outcomes.size
    and every at, outcome in before.outcomes {
      (at == index and outcome is :not_run(_)) or identical(@outcomes[at], outcome)
    }
}
