// Compares the package with the model, on generated rules, records and answers. That's done in four
// ways: for whole batches, for ones that are finished early, for each round, and for a series of
// batches that hand their answers on.
import deferred { Batch, Lookup }
import ./model {
  KindAges, Notes, Reply, Rows, SmallLimit, Source, Step, Steps, Turns, Word, World, model_round,
  model_turn, model_verdict, plan,
}
import ./model_drivers { Caller, declare, known_from }

// Generated rules seldom go this deep, or join two fields after their lookups.
const long_chain: List<Step> = [
  Step { job: :look_up(:account, :row, :present), previous: 0, also_after: none },
  Step { job: :field(:c), previous: 0, also_after: none },
  Step { job: :look_up(:account, :row, :either), previous: 0, also_after: none },
  Step { job: :look_up(:account, :facts, :either), previous: 0, also_after: 2 },
  Step { job: :check(:c), previous: 0, also_after: none },
  Step { job: :look_up(:region, :facts, :present), previous: 0, also_after: none },
  Step { job: :look_up(:region, :facts, :absent), previous: 0, also_after: none },
]

// The last two stages would differ from the model if they were shown only some of the accounts.
const any_present_chain: List<Step> = [
  Step { job: :look_up(:account, :row, :any_present), previous: 0, also_after: none },
  Step { job: :check_row(:c), previous: 1, also_after: none },
  Step { job: :check(:c), previous: 1, also_after: none },
  Step { job: :look_up(:region, :facts, :any_present), previous: 0, also_after: none },
]

// Runs a batch to its end.
fn compare(steps: [Step], rows: [List<Word>], world: World, limit: SmallLimit, is_slow: Bool) {
  stages = plan(steps)
  var batch = Batch.new(declare(stages, limit), copy rows)
  var caller = Caller { world, limit }
  rounds = caller.run_rounds(edit batch, is_slow)
  var needed = Set<Lookup<Source>>()
  expect batch.finish() == rows.map(row => model_verdict(stages, row, world, edit needed))
  expect caller.asked == needed
  expect is_slow or rounds <= steps.count(step => step.job is :look_up(_, _, _))
}

test "a batch asks exactly what the model needs, and reaches its verdicts" (
  steps: Steps,
  rows: Rows,
  world: World,
  limit: SmallLimit,
  is_slow: Bool,
) {
  compare(steps, rows.map(row => row), world, limit, is_slow)
}

test "so does a long chain, in every world of two keys" {
  accounts: [Reply; 3] = [each(Reply.all), each(Reply.all), :found_a]
  regions: [Reply; 3] = [each(Reply.all), each(Reply.all), :missing]
  compare(long_chain, [[:a], [:b], [:a, :b], [:c], []], [accounts, regions], 2, each(false, true))
}

test "so does a chain in which one key is enough, in every world of two keys" {
  accounts: [Reply; 3] = [each(Reply.all), each(Reply.all), :found_a]
  regions: [Reply; 3] = [each(Reply.all), each(Reply.all), :missing]
  rows: List<List<Word>> = [[:a], [:a, :b], [:b, :a, :b], [:a, :c], []]
  compare(any_present_chain, rows, [accounts, regions], 2, each(false, true))
}

// Gives some of the world's answers with rounds between them, and then finishes at once.
fn compare_cut_short(steps: [Step], rows: [List<Word>], world: World, answer_count: Int) {
  stages = plan(steps)
  var batch = Batch.new(declare(stages, 2), copy rows)
  var caller = Caller { world, limit: 2 }
  for _ in 0..answer_count {
    _ = caller.next_round(edit batch)
    if caller.open.is_empty() { break }
    caller.answer_one(edit batch)
  }

  var needed = Set<Lookup<Source>>()
  expect batch.finish() == rows.map(row => model_verdict(stages, row, caller.heard, edit needed))
}

// There are only six questions.
type AnswerCount = Int where 0 <= it <= 6

test "a batch that's finished early has the model's verdicts for the answers so far" (
  steps: Steps,
  rows: Rows,
  world: World,
  answer_count: AnswerCount,
) {
  compare_cut_short(
    if each(true, false) { steps[..] } else { long_chain[..] },
    rows.map(row => row),
    world,
    answer_count,
  )
}

// How many of the open questions are answered after each call of next_round.
type FewAnswers = Int where 0 <= it <= 2
type Pace = [FewAnswers; 16]

test "each round has just the model's requests, in order, whenever it's asked for" (
  steps: Steps,
  rows: Rows,
  world: World,
  limit: SmallLimit,
  pace: Pace,
) {
  stages = plan(each(steps[..], long_chain[..], any_present_chain[..]))
  records: List<List<Word>> = rows.map(row => row)
  var batch = Batch.new(declare(stages, limit), records)
  var caller = Caller { world, limit }, asked = Set<Lookup<Source>>()
  for answer_count in pace {
    requests = model_round(stages, rows, caller.heard, limit, edit asked)
    expect (caller.next_round(edit batch) else []) == requests
    for _ in 0..min(answer_count, caller.open.size) { caller.answer_one(edit batch) }
  }

  expect batch.finish() == rows.map(row => model_verdict(stages, row, caller.heard, edit asked))
}

test "a series of batches asks, concludes and hands on just what the model does" (
  steps: Steps,
  ages: [KindAges; 2],
  first_notes: Notes,
  turns: Turns,
  limit: SmallLimit,
  is_slow: Bool,
) {
  stages = plan(if each(true, false) { steps[..] } else { long_chain[..] })
  var rules = declare(stages, limit)
  for kind in Source.all {
    if ages[Int(kind)].found is some(age) { rules.set_max_found_age(kind, age) }
    if ages[Int(kind)].missing is some(age) { rules.set_max_missing_age(kind, age) }
  }

  var notes = first_notes, known = known_from(first_notes)
  for turn in turns {
    (verdicts, questions) = model_turn(stages, ages, turn, edit notes)
    rows: List<List<Word>> = turn.rows.map(row => row)
    var batch = Batch.with_known(rules, rows, known, turn.now)
    if not turn.finishes_at_once {
      var caller = Caller { world: turn.world, limit }
      _ = caller.run_rounds(edit batch, is_slow)
      expect caller.asked == questions
    }

    (judged, handed_on) = batch.finish_with_known()
    expect judged.map(pair => pair.0) == rows
    expect judged.map(pair => pair.1) == verdicts
    expect handed_on.answers == known_from(notes).answers
    known = handed_on
  }
}
