// A Stage from other Rules that differ from mine only in what they look up.
import deferred { Batch, Found, Problem, Request, Rules, Stage }
import runtime
import sim
import tasks

type Source = accounts | blocked
type Facts = [Found<Source, Text>]
type NameRules = Rules<Text, Source, Text>

fn itself(name: Text, _found: Facts) -> List<Text> { [name] }

fn is_not_blocked(_name: Text, found: Facts) -> Text? {
  if found.any(each => each.kind == :blocked) { "is blocked" } else { none }
}

// Tries a check directly after the stage, or else one that also follows it.
fn accepts(rules: NameRules, stage: Stage<Source>, is_direct: Bool) -> Bool {
  tasks.isolated(() => {
    var extended = copy rules
    _ = if is_direct {
      extended.check(stage, is_not_blocked)
    } else {
      extended.check(extended.field("extra"), is_not_blocked, also_after: [stage])
    }
  }) catch tasks.StopReport(_) {
    expect runtime.last_stop()?.message == "a Stage is from other Rules"
    return false
  }

  true
}

test "another Rules' lookup of another kind is refused, and a check after my own sees its facts" {
  sim.allow_panics(1)
  var mine = NameRules.new(100), other = NameRules.new(100)
  name = mine.field("name")
  _ = mine.look_up(name, :accounts, itself, :either)
  my_blocked = mine.look_up(name, :blocked, itself, :either)
  other_blocked = other.look_up(other.field("name"), :blocked, itself, :either)
  expect not accepts(mine, other_blocked, each(true, false))

  _ = mine.check(my_blocked, is_not_blocked)
  var batch = Batch.new(mine, ["ann"])
  expect batch.next_round() == Source.all.map(kind => Request { kind, keys: ["ann"] })
  for kind in Source.all { batch.answer(kind, "ann", :found("yes")) }
  expect batch.finish() == [:invalid([Problem { field: "name", message: "is blocked" }], [])]
}

// One lookup, with its kind in each of two Rules. Picks count back from the latest stage, and wrap
// around.
data Step { kinds: [Source; 2], picks: [u8; 2] }
type Steps = List<Step> where it.size <= 6

fn followed_by(steps: [Step], index: Int) -> List<Int> {
  steps[index - 1].picks.map(pick => index - 1 - Int(pick) % index)
}

// Stage 0 is the field, and each step adds another.
fn declare(steps: Steps, side: Int) -> (NameRules, List<Stage<Source>>) {
  var rules = NameRules.new(100)
  var stages: List<Stage<Source>> = [rules.field("name")]
  for step in steps {
    earlier = followed_by(steps, stages.size).map(at => stages[at])
    stages.push(rules.look_up(earlier[0], step.kinds[side], itself, :either, earlier[1..]))
  }

  (rules, stages)
}

fn has_same_kinds(steps: [Step], index: Int) -> Bool {
  if index == 0 { return true }
  kinds = steps[index - 1].kinds
  kinds[0] == kinds[1] and followed_by(steps, index).all(at => has_same_kinds(steps, at))
}

test "a Stage is accepted just if it and all that it follows have the same kinds here" (
  steps: Steps,
  is_direct: Bool,
) {
  sim.allow_panics(steps.size)
  (mine, _) = declare(steps, 0)
  (_, foreign) = declare(steps, 1)
  for index, stage in foreign {
    expect accepts(mine, stage, is_direct) == has_same_kinds(steps, index)
  }
}
