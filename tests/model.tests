// Compares the package with a plain model, on generated rules, records and answers. The model takes
// one record at a time, keeps no state, and calls nothing of the package's.
import deferred {
  Answer, Batch, Finding, Found, Gap, Known, Lookup, Need, Problem, Request, Rules, Stage, Verdict,
}
import sim

// There are few kinds and keys, so that records and stages often share a question.
type Source = account | region
type Word = a | b | c
type Row = List<Word> where it.size <= 3
type Rows = List<Row> where it.size <= 5
type SmallLimit = Int where 1 <= it <= 3

type Reply = found_a | found_b | found_c | missing | failed | silent
type World = [[Reply; 3]; 2]

type KeysFrom = row | facts
type Want = present | absent | either | any_present
type Job = field(Word?) | look_up(Source, KeysFrom, Want) | check(Word) | check_row(Word)

// Picks count back from the latest stage, and wrap around.
data Step { job: Job, previous: u8, also_after: u8? }
type Steps = List<Step> where it.size <= 8

fn row_lacks(row: List<Word>, banned: Word?) -> Text? {
  if banned is some(word) and row.has(word) { "has {word}" } else { none }
}

fn facts_lack(_row: List<Word>, found: [Found<Source, Word>], banned: Word) -> Text? {
  if found.any(each => each.fact == banned) { "found {banned} in {found.size}" } else { none }
}

fn still_lacks(row: List<Word>, _found: [Found<Source, Word>], banned: Word) -> Text? {
  row_lacks(row, banned)
}

fn keys_from(row: List<Word>, found: [Found<Source, Word>], origin: KeysFrom) -> List<Text> {
  if origin == :row { row.map(word => "{word}") } else { found.map(each => "{each.fact}") }
}

// Turns the steps into stages, each with the indexes of those that it follows directly.
fn plan(steps: [Step]) -> List<(Job, List<Int>)> {
  var stages: List<(Job, List<Int>)> = [(:field(none), [])]
  for step in steps {
    var picks = List<u8>()
    if step.job is not :field(_) {
      picks.push(step.previous)
      if step.also_after is some(pick) { picks.push(pick) }
    }

    followed = picks.map(pick => stages.size - 1 - Int(pick) % stages.size)
    stages.push((step.job, followed))
  }

  stages
}

fn declare(stages: [(Job, List<Int>)], limit: SmallLimit) -> Rules<List<Word>, Source, Word> {
  var rules = Rules<List<Word>, Source, Word>.new(limit), handles = List<Stage<Source>>()
  for index, (job, followed) in stages {
    earlier = followed.map(at => handles[at])
    handles.push(match job {
      :field(banned) => rules.field("field {index}", [row_lacks(_, banned)])
      :check(banned) => rules.check(earlier[0], facts_lack(_, _, banned), earlier[1..])
      :check_row(banned) => rules.check(earlier[0], still_lacks(_, _, banned), earlier[1..])
      :look_up(kind, origin, want) => {
        need: Need = match want {
          :present => :present("missing")
          :absent => :absent("taken")
          :either => :either
          :any_present => :any_present("all missing")
        }

        rules.look_up(earlier[0], kind, keys_from(_, _, origin), need, earlier[1..])
      }
    })
  }

  rules
}

table answer_for(reply: Reply) -> Answer<Word>? {
  :found_a => :found(:a)
  :found_b => :found(:b)
  :found_c => :found(:c)
  :missing => :missing
  :failed  => :failed("down")
  :silent  => none
}

fn field_name(stages: [(Job, List<Int>)], index: Int) -> Text {
  if stages[index].1.first() is some(previous) {
    field_name(stages, previous)
  } else {
    "field {index}"
  }
}

fn follows(stages: [(Job, List<Int>)], later: Int, earlier: Int) -> Bool {
  stages[later].1.any(at => at == earlier or follows(stages, at, earlier))
}

// Returns the fields that can be seen to be wrong without a lookup.
fn wrong_on_sight(stages: [(Job, List<Int>)], row: [Word]) -> Set<Text> {
  var passed = Set<Int>(), wrong = Set<Text>()
  for index, (job, followed) in stages {
    if job is :look_up(_, _, _) or not followed.all(at => passed.has(at)) { continue }
    if row.any(word => job == :field(word) or job == :check_row(word)) {
      wrong.add(field_name(stages, index))
    } else {
      passed.add(index)
    }
  }

  wrong
}

fn reads_any(stages: [(Job, List<Int>)], index: Int, fields: Set<Text>) -> Bool {
  fields.has(field_name(stages, index)) or stages[index].1.any(at => reads_any(stages, at, fields))
}

// Returns a row's verdict, and adds the questions that it needs to asked.
fn model(
  stages: [(Job, List<Int>)],
  row: [Word],
  world: World,
  edit asked: Set<Lookup<Source>>,
) -> Verdict<Source> {
  var problems = List<Problem>(), gaps = List<Gap<Source>>()
  var passed = Set<Int>(), facts = List<(Int, Word)>()
  wrong = wrong_on_sight(stages, row)
  for index, (job, followed) in stages {
    if not followed.all(at => passed.has(at)) { continue }
    if job is :look_up(_, _, _) and reads_any(stages, index, wrong) { continue }
    field = field_name(stages, index)
    known = facts.filter(((at, _)) => follows(stages, index, at)).map(((_, fact)) => fact)
    reported_before = problems.size + gaps.size
    match job {
      :field(banned) => if banned is some(word) and row.has(word) {
        problems.push(Problem { field, message: "has {word}" })
      }
      :check(banned) => if known.has(banned) {
        problems.push(Problem { field, message: "found {banned} in {known.size}" })
      }
      :check_row(banned) => if row.has(banned) {
        problems.push(Problem { field, message: "has {banned}" })
      }
      :look_up(kind, origin, want) => for word in (if origin == :row { row } else { known[..] }) {
        lookup = Lookup { kind, key: "{word}" }
        asked.add(lookup)
        match answer_for(world[Int(kind)][Int(word)]) {
          none => gaps.push(Gap { field, lookup, cause: :unanswered })
          some(:failed(reason)) =>
            gaps.push(Gap { field, lookup, cause: :failed(Frozen.of(reason)) })
          some(:missing) => if want == :present {
            problems.push(Problem { field, message: "missing", key: lookup.key })
          }
          some(:found(fact)) => {
            facts.push((index, fact))
            if want == :absent {
              problems.push(Problem { field, message: "taken", key: lookup.key })
            }
          }
        }
      }
    }

    if problems.size + gaps.size > reported_before { continue }
    if job is :look_up(_, _, :any_present) and not facts.any(((at, _)) => at == index) {
      problems.push(Problem { field, message: "all missing" })
    } else {
      passed.add(index)
    }
  }

  if problems.size > 0 { return :invalid(problems, gaps) }
  if gaps.size > 0 { :unverifiable(gaps) } else { :valid }
}

// Runs a batch to its end, and returns its questions and the number of rounds. If is_slow, only one
// question is answered between rounds, in any order.
fn run_rounds(
  edit batch: Batch<List<Word>, Source, Word>,
  world: World,
  limit: SmallLimit,
  is_slow: Bool,
) -> (Set<Lookup<Source>>, Int) {
  var asked = Set<Lookup<Source>>(), open = List<Lookup<Source>>(), rounds = 0
  loop {
    if batch.next_round() is some(requests) {
      rounds += 1
      for request in requests {
        expect 1 <= request.keys.size <= limit
        for key in request.keys {
          expect asked.add(Lookup { kind: request.kind, key })
          open.push(Lookup { kind: request.kind, key })
        }
      }
    }

    if open.is_empty() { break }
    for _ in 0..(if is_slow { 1 } else { open.size }) {
      lookup = open.remove(Sim.below(open.size))
      word = Word.from_name(lookup.key) else panic("every key is a Word")
      if answer_for(world[Int(lookup.kind)][Int(word)]) is some(answer) {
        batch.answer(lookup.kind, lookup.key, answer)
      }
    }
  }

  (asked, rounds)
}

fn compare(steps: [Step], rows: [List<Word>], world: World, limit: SmallLimit, is_slow: Bool) {
  stages = plan(steps)
  var batch = Batch.new(declare(stages, limit), copy rows)
  (asked, rounds) = run_rounds(edit batch, world, limit, is_slow)
  var needed = Set<Lookup<Source>>()
  expect batch.finish() == rows.map(row => model(stages, row, world, edit needed))
  expect asked == needed
  expect is_slow or rounds <= steps.count(step => step.job is :look_up(_, _, _))
}

test "a batch asks exactly what the model needs, and reaches its verdicts" (
  steps: Steps,
  rows: Rows,
  world: World,
  limit: SmallLimit,
  is_slow: Bool,
) {
  compare(steps, rows.map(row => row), world, limit, is_slow)
}

// Generated rules seldom go this deep, or join two fields after their lookups.
const long_chain: List<Step> = [
  Step { job: :look_up(:account, :row, :present), previous: 0, also_after: none },
  Step { job: :field(:c), previous: 0, also_after: none },
  Step { job: :look_up(:account, :row, :either), previous: 0, also_after: none },
  Step { job: :look_up(:account, :facts, :either), previous: 0, also_after: 2 },
  Step { job: :check(:c), previous: 0, also_after: none },
  Step { job: :look_up(:region, :facts, :present), previous: 0, also_after: none },
  Step { job: :look_up(:region, :facts, :absent), previous: 0, also_after: none },
]

test "so does a long chain, in every world of two keys" {
  accounts: [Reply; 3] = [each(Reply.all), each(Reply.all), :found_a]
  regions: [Reply; 3] = [each(Reply.all), each(Reply.all), :missing]
  compare(long_chain, [[:a], [:b], [:a, :b], [:c], []], [accounts, regions], 2, each(false, true))
}

// The last two stages would differ from the model if they were shown only some of the accounts.
const any_present_chain: List<Step> = [
  Step { job: :look_up(:account, :row, :any_present), previous: 0, also_after: none },
  Step { job: :check_row(:c), previous: 1, also_after: none },
  Step { job: :check(:c), previous: 1, also_after: none },
  Step { job: :look_up(:region, :facts, :any_present), previous: 0, also_after: none },
]

test "so does a chain in which one key is enough, in every world of two keys" {
  accounts: [Reply; 3] = [each(Reply.all), each(Reply.all), :found_a]
  regions: [Reply; 3] = [each(Reply.all), each(Reply.all), :missing]
  rows: List<List<Word>> = [[:a], [:a, :b], [:b, :a, :b], [:a, :c], []]
  compare(any_present_chain, rows, [accounts, regions], 2, each(false, true))
}

// Gives the world's reply to any one of the open questions, and notes it in heard.
fn answer_one(
  edit batch: Batch<List<Word>, Source, Word>,
  edit open: List<Lookup<Source>>,
  world: World,
  edit heard: World,
) {
  lookup = open.remove(Sim.below(open.size))
  word = Word.from_name(lookup.key) else panic("every key is a Word")
  reply = world[Int(lookup.kind)][Int(word)]
  heard[Int(lookup.kind)][Int(word)] = reply
  if answer_for(reply) is some(answer) { batch.answer(lookup.kind, lookup.key, answer) }
}

// Gives some of the world's answers with rounds between them, and then finishes at once.
fn compare_cut_short(steps: [Step], rows: [List<Word>], world: World, answer_count: Int) {
  stages = plan(steps)
  var batch = Batch.new(declare(stages, 2), copy rows)
  var open = List<Lookup<Source>>(), heard: World = [[:silent; 3]; 2]
  for _ in 0..answer_count {
    for request in batch.next_round() else [] {
      open.append(request.keys.map(key => Lookup { kind: request.kind, key }))
    }

    if open.is_empty() { break }
    answer_one(edit batch, edit open, world, edit heard)
  }

  var needed = Set<Lookup<Source>>()
  expect batch.finish() == rows.map(row => model(stages, row, heard, edit needed))
}

// There are only six questions.
type AnswerCount = Int where 0 <= it <= 6

test "a batch that's finished early has the model's verdicts for the answers so far" (
  steps: Steps,
  rows: Rows,
  world: World,
  answer_count: AnswerCount,
) {
  compare_cut_short(
    if each(true, false) { steps[..] } else { long_chain[..] },
    rows.map(row => row),
    world,
    answer_count,
  )
}

// Times and ages are close together, so that answers are often at the edge of their age.
type Time = Int where -2 <= it <= 2
type Age = Int where 0 <= it <= 3
data KindAges { found: Age?, missing: Age? }

// The model's known answers, by kind and key. One with no fact is missing.
data Note { fact: Word?, time: Time }
type Notes = [[Note?; 3]; 2]

// One batch of a series. The sources may have changed since the last, and time may go back.
data Turn { now: Time, rows: Rows, world: World, finishes_at_once: Bool }
type Turns = List<Turn> where 1 <= it.size <= 4

table reply_of(fact: Word?) -> Reply {
  some(:a) => :found_a
  some(:b) => :found_b
  some(:c) => :found_c
  none     => :missing
}

fn usable_reply(note: Note?, ages: KindAges, now: Time) -> Reply? {
  Note { fact, time } = try note
  age = try (if fact is none { ages.missing } else { ages.found })
  if time <= now and now <= time + age { reply_of(fact) } else { none }
}

// Returns a batch's verdicts and its questions, and notes what it was told.
fn model_turn(
  stages: [(Job, List<Int>)],
  ages: [KindAges; 2],
  turn: Turn,
  edit notes: Notes,
) -> (List<Verdict<Source>>, Set<Lookup<Source>>) {
  var world: World = if turn.finishes_at_once { [[:silent; 3]; 2] } else { turn.world }
  var recalled = Set<Lookup<Source>>()
  for kind in Source.all {
    for word in Word.all {
      if usable_reply(notes[Int(kind)][Int(word)], ages[Int(kind)], turn.now) is some(reply) {
        world[Int(kind)][Int(word)] = reply
        recalled.add(Lookup { kind, key: "{word}" })
      }
    }
  }

  var needed = Set<Lookup<Source>>()
  verdicts = turn.rows.map(row => model(stages, row, world, edit needed))
  asked = needed.difference(recalled)
  for lookup in asked {
    word = Word.from_name(lookup.key) else panic("every key is a Word")
    edit note = notes[Int(lookup.kind)][Int(word)]
    match answer_for(world[Int(lookup.kind)][Int(word)]) {
      some(:found(fact)) => note = Note { fact, time: turn.now }
      some(:missing) => note = Note { fact: none, time: turn.now }
      else => {}
    }
  }

  (verdicts, asked)
}

fn known_from(notes: Notes) -> Known<Source, Word> {
  var known = Known<Source, Word>.new()
  for kind in Source.all {
    for word in Word.all {
      note = notes[Int(kind)][Int(word)] else continue
      finding: Finding<Word> = if note.fact is some(fact) { :found(fact) } else { :missing }
      known.add(kind, "{word}", finding, note.time)
    }
  }

  known
}

test "a series of batches asks, concludes and hands on just what the model does" (
  steps: Steps,
  ages: [KindAges; 2],
  first_notes: Notes,
  turns: Turns,
  limit: SmallLimit,
  is_slow: Bool,
) {
  stages = plan(if each(true, false) { steps[..] } else { long_chain[..] })
  var rules = declare(stages, limit)
  for kind in Source.all {
    if ages[Int(kind)].found is some(age) { rules.set_max_found_age(kind, age) }
    if ages[Int(kind)].missing is some(age) { rules.set_max_missing_age(kind, age) }
  }

  var notes = first_notes, known = known_from(first_notes)
  for turn in turns {
    (verdicts, questions) = model_turn(stages, ages, turn, edit notes)
    rows: List<List<Word>> = turn.rows.map(row => row)
    var batch = Batch.with_known(rules, rows, known, turn.now)
    if not turn.finishes_at_once {
      expect run_rounds(edit batch, turn.world, limit, is_slow).0 == questions
    }

    (judged, handed_on) = batch.finish_with_known()
    expect judged.map(pair => pair.0) == rows
    expect judged.map(pair => pair.1) == verdicts
    expect handed_on.answers == known_from(notes).answers
    known = handed_on
  }
}

// Returns what a round has to ask, given the answers so far, and adds that to asked. Kinds and keys
// are in the order that they're first needed, by record and then by stage.
fn model_round(
  stages: [(Job, List<Int>)],
  rows: Rows,
  heard: World,
  limit: SmallLimit,
  edit asked: Set<Lookup<Source>>,
) -> List<Request<Source>> {
  var needed = Set<Lookup<Source>>()
  for row in rows { _ = model(stages, row, heard, edit needed) }
  fresh = needed.keys().filter(lookup => not asked.has(lookup))
  asked.extend(fresh)

  var requests = List<Request<Source>>()
  for kind, group in fresh.group_by(lookup => lookup.kind) {
    for chunk in group.chunks(limit) {
      requests.push(Request { kind, keys: chunk.map(lookup => lookup.key) })
    }
  }

  requests
}

// How many of the open questions are answered after each call of next_round.
type FewAnswers = Int where 0 <= it <= 2
type Pace = [FewAnswers; 16]

test "each round has just the model's requests, in order, whenever it's asked for" (
  steps: Steps,
  rows: Rows,
  world: World,
  limit: SmallLimit,
  pace: Pace,
) {
  stages = plan(each(steps[..], long_chain[..], any_present_chain[..]))
  records: List<List<Word>> = rows.map(row => row)
  var batch = Batch.new(declare(stages, limit), records)
  var asked = Set<Lookup<Source>>(), open = List<Lookup<Source>>(), heard: World = [[:silent; 3]; 2]
  for answer_count in pace {
    requests = model_round(stages, rows, heard, limit, edit asked)
    expect (batch.next_round() else []) == requests
    for request in requests {
      open.append(request.keys.map(key => Lookup { kind: request.kind, key }))
    }

    for _ in 0..min(answer_count, open.size) {
      answer_one(edit batch, edit open, world, edit heard)
    }
  }

  expect batch.finish() == rows.map(row => model(stages, row, heard, edit asked))
}
