// Picks up a waiting stage where its last visit left off, so that no answer is read again and
// again.
part of progress

// How much of what a stage follows is known to have passed. That's the first so many of those
// stages, and the first so many keys of the next.
internal data Cursor { stages: Size = 0, keys: Size = 0 }

// When a stage has to be visited again.
internal type NextVisit<Kind: Key + Copy + Owned> = no_more | next_round | on_answer(Lookup<Kind>)

// Runs the stage if it has become ready, and adds its lookups to needed.
internal fn Progress.visit(
  edit self,
  index: Size,
  rules: Rules<Record, Kind, Fact>,
  ledger: Ledger<Kind, Fact>,
  edit needed: List<Lookup<Kind>>,
) -> NextVisit<Kind> {
  proved require @is_sound(rules, ledger) and @has_true_cursors(rules, ledger)
  proved require index < rules.stages.size

  claim @is_sound(rules, ledger) and identical(@record, old @record)
  claim @has_true_cursors(rules, ledger)
  claim every lookup in needed {
    (old needed).has(lookup) or @has_reason_to_ask(lookup, rules)
  }

  claim every lookup: Lookup<Kind> {
    if (old self).has_reason_to_ask(lookup, rules) { @has_reason_to_ask(lookup, rules) }
  }

  claim every lookup in old needed { needed.has(lookup) }
  claim if (old self).has_asked_all(ledger, old needed) { @has_asked_all(ledger, needed) }
  claim @stages_left() < (old self).stages_left()
    or (@stages_left() == (old self).stages_left() and needed == old needed)

  claim @differs_only_at(index, old self) and not @can_run(index, rules, ledger)
  claim if result is :no_more { @is_over(index, rules, ledger) }
  claim if result is :on_answer(lookup) { @awaited_by(index, rules, ledger) == lookup }

  // The other stages still wait for what they did, and no earlier one has become ready.
  claim every other: Int {
    if (old self).is_over(other, rules, ledger) { @is_over(other, rules, ledger) }
  }

  claim every other: Int {
    if other != index and (old self).awaited_by(other, rules, ledger) is some(lookup) {
      @awaited_by(other, rules, ledger) == lookup
    }
  }

  claim every other in 0..index {
    if @can_run(other, rules, ledger) { (old self).can_run(other, rules, ledger) }
  }

  :not_run(start) = @outcomes[index] else return :no_more
  rule = rules.stages[index]
  cursor = @move_on(start, rule, rules, ledger)
  if cursor.stages == rule.after.size {
    @run_stage(index, rules, ledger)
    if @outcomes[index] is :needs(lookups) { needed.extend(lookups) }
    return :no_more
  }

  // A stage that got further is likely to again, so it isn't worth filing under a lookup. That way,
  // nothing is filed for a caller who answers each round in full.
  if cursor != start {
    @outcomes[index] = :not_run(cursor)
    proof changes_soundly(old self, self, index, rules, ledger)
    return :next_round
  }

  match @outcomes[rule.after[cursor.stages]] {
    :needs(lookups) if lookups.get(cursor.keys) is some(lookup) and ledger.is_unanswered(lookup) =>
      :on_answer(lookup)
    :not_run(_) => :next_round  // This only happens if stages are visited out of order.
    else => :no_more
  }
}
