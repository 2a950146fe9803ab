// A stage is ready once all those that it follows have passed, and `held_up_at` alone decides
// whether one has. There are two ways through those stages, which agree and differ only in cost:
//
// - Starting and finishing a batch look at each stage once, and need only a yes or a no. So
//   `is_ready` goes backward, since the latest stage is the likeliest not to have passed.
// - Rounds may look at a stage after every reply, and need to know which answer it waits for. So
//   `move_on` goes forward from the stage's cursor, and doesn't read again what has passed.
part of progress

fn Progress.is_ready(
  self,
  rule: Rule<Record, Kind, Fact>,
  rules: Rules<Record, Kind, Fact>,
  ledger: Ledger<Kind, Fact>,
) -> Bool {
  proved require @has_stages_before(rule, rules)

  claim result == every earlier in rule.after { @passed(earlier, rules, ledger) }

  for _, earlier in reverse rule.after {
    if not has_passed(rules.stages[earlier], @outcomes[earlier], ledger) { return false }
  }

  true
}

// Moves the cursor past all that has passed since. The stage is ready if it reaches the end.
fn Progress.move_on(
  self,
  start: Cursor,
  rule: Rule<Record, Kind, Fact>,
  rules: Rules<Record, Kind, Fact>,
  ledger: Ledger<Kind, Fact>,
) -> Cursor {
  proved require @has_stages_before(rule, rules) and @has_reached(start, rule, rules, ledger)

  claim @has_reached(result, rule, rules, ledger)
  claim if rule.after.get(result.stages) is some(earlier) {
    not @passed(earlier, rules, ledger)
      and not meets_keys(result.keys + 1, rules.stages[earlier], @outcomes[earlier], ledger)
  }

  var stages = start.stages, keys = start.keys
  while stages < rule.after.size {
    earlier = rule.after[stages]
    if held_up_at(rules.stages[earlier], @outcomes[earlier], ledger, keys) is some(reached) {
      return Cursor { stages, keys: reached }
    }

    stages += 1
    keys = 0
  }

  Cursor { stages, keys }
}

// Returns none if the stage has passed, and otherwise how many of its keys come before the first
// obstacle. It skips the keys before start, each of which is known to meet the need.
inline fn held_up_at<Record: Owned, Kind: Key + Copy + Owned, Fact: Owned>(
  rule: Rule<Record, Kind, Fact>,
  outcome: Outcome<Kind>,
  ledger: Ledger<Kind, Fact>,
  start: Size,
) -> Size? {
  proved require meets_keys(start, rule, outcome, ledger)

  claim (result is none) == is_pass(rule, outcome, ledger)
  claim if result is some(keys) {
    meets_keys(keys, rule, outcome, ledger) and not meets_keys(keys + 1, rule, outcome, ledger)
  }

  match (outcome, rule.work) {
    (:checked(problems), _) if problems.is_empty() => none
    (:needs(lookups), :lookup(_, _, need)) => match try need.next_obstacle(lookups, start, ledger) {
      :wrong_key(at, _) | :incomplete(at, _) => at
      :wrong_keys(_) => lookups.size
    }
    else => 0
  }
}

fn has_passed<Record: Owned, Kind: Key + Copy + Owned, Fact: Owned>(
  rule: Rule<Record, Kind, Fact>,
  outcome: Outcome<Kind>,
  ledger: Ledger<Kind, Fact>,
) -> Bool {
  claim result == is_pass(rule, outcome, ledger)

  held_up_at(rule, outcome, ledger, start: 0) is none
}
