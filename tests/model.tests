// A plain model of the package, which model_comparisons.tests compares it with. It takes one record
// at a time, keeps no state, and calls nothing of the package's.
import deferred { Answer, Gap, Lookup, Problem, Request, Verdict }

// There are few kinds and keys, so that records and stages often share a question.
pub type Source = account | region
pub type Word = a | b | c
pub type Row = List<Word> where it.size <= 3
pub type Rows = List<Row> where it.size <= 5
pub type SmallLimit = Int where 1 <= it <= 3

// A World is what the sources reply, by kind and key.
pub type Reply = found_a | found_b | found_c | missing | failed | silent
pub type World = [[Reply; 3]; 2]

pub table answer_for(reply: Reply) -> Answer<Word>? {
  :found_a => :found(:a)
  :found_b => :found(:b)
  :found_c => :found(:c)
  :missing => :missing
  :failed  => :failed("down")
  :silent  => none
}

pub type KeysFrom = row | facts
pub type Want = present | absent | either | any_present
pub type Job = field(Word?) | look_up(Source, KeysFrom, Want) | check(Word) | check_row(Word)

// Picks count back from the latest stage, and wrap around.
pub data Step { job: Job, previous: u8, also_after: u8? }
pub type Steps = List<Step> where it.size <= 8

// A stage of the rules, with the indexes of those that it follows directly.
pub data PlannedStage { job: Job, followed: List<Int> }

// Turns the steps into stages, after a first field that any of them can follow.
pub fn plan(steps: [Step]) -> List<PlannedStage> {
  var stages: List<PlannedStage> = [PlannedStage { job: :field(none), followed: [] }]
  for step in steps {
    var picks = List<u8>()
    if step.job is not :field(_) {
      picks.push(step.previous)
      if step.also_after is some(pick) { picks.push(pick) }
    }

    followed = picks.map(pick => stages.size - 1 - Int(pick) % stages.size)
    stages.push(PlannedStage { job: step.job, followed })
  }

  stages
}

// Returns a row's verdict, and adds the questions that it needs to asked.
pub fn model_verdict(
  stages: [PlannedStage],
  row: [Word],
  world: World,
  edit asked: Set<Lookup<Source>>,
) -> Verdict<Source> {
  var problems = List<Problem>(), gaps = List<Gap<Source>>()
  var passed = Set<Int>(), facts = List<(Int, Word)>()
  wrong = wrong_on_sight(stages, row)
  for index, PlannedStage { job, followed } in stages {
    if not followed.all(at => passed.has(at)) { continue }
    if job is :look_up(_, _, _) and reads_any(stages, index, wrong) { continue }
    field = field_name(stages, index)
    known = facts.filter(((at, _)) => follows(stages, index, at)).map(((_, fact)) => fact)
    reported_before = problems.size + gaps.size
    match job {
      :field(banned) => if banned is some(word) and row.has(word) {
        problems.push(Problem { field, message: "has {word}" })
      }
      :check(banned) => if known.has(banned) {
        problems.push(Problem { field, message: "found {banned} in {known.size}" })
      }
      :check_row(banned) => if row.has(banned) {
        problems.push(Problem { field, message: "has {banned}" })
      }
      :look_up(kind, origin, want) => for word in (if origin == :row { row } else { known[..] }) {
        lookup = Lookup { kind, key: "{word}" }
        asked.add(lookup)
        match answer_for(world[Int(kind)][Int(word)]) {
          none => gaps.push(Gap { field, lookup, cause: :unanswered })
          some(:failed(reason)) =>
            gaps.push(Gap { field, lookup, cause: :failed(Frozen.of(reason)) })
          some(:missing) => if want == :present {
            problems.push(Problem { field, message: "missing", key: lookup.key })
          }
          some(:found(fact)) => {
            facts.push((index, fact))
            if want == :absent {
              problems.push(Problem { field, message: "taken", key: lookup.key })
            }
          }
        }
      }
    }

    if problems.size + gaps.size > reported_before { continue }
    if job is :look_up(_, _, :any_present) and not facts.any(((at, _)) => at == index) {
      problems.push(Problem { field, message: "all missing" })
    } else {
      passed.add(index)
    }
  }

  if problems.size > 0 { return :invalid(problems, gaps) }
  if gaps.size > 0 { :unverifiable(gaps) } else { :valid }
}

fn field_name(stages: [PlannedStage], index: Int) -> Text {
  if stages[index].followed.first() is some(previous) {
    field_name(stages, previous)
  } else {
    "field {index}"
  }
}

fn follows(stages: [PlannedStage], later: Int, earlier: Int) -> Bool {
  stages[later].followed.any(at => at == earlier or follows(stages, at, earlier))
}

// Returns the fields that can be seen to be wrong without a lookup.
fn wrong_on_sight(stages: [PlannedStage], row: [Word]) -> Set<Text> {
  var passed = Set<Int>(), wrong = Set<Text>()
  for index, PlannedStage { job, followed } in stages {
    if job is :look_up(_, _, _) or not followed.all(at => passed.has(at)) { continue }
    if row.any(word => job == :field(word) or job == :check_row(word)) {
      wrong.add(field_name(stages, index))
    } else {
      passed.add(index)
    }
  }

  wrong
}

fn reads_any(stages: [PlannedStage], index: Int, fields: Set<Text>) -> Bool {
  fields.has(field_name(stages, index))
    or stages[index].followed.any(at => reads_any(stages, at, fields))
}

// Returns what a round has to ask, given the answers so far, and adds that to asked. Kinds and keys
// are in the order that they're first needed, by record and then by stage.
pub fn model_round(
  stages: [PlannedStage],
  rows: Rows,
  heard: World,
  limit: SmallLimit,
  edit asked: Set<Lookup<Source>>,
) -> List<Request<Source>> {
  var needed = Set<Lookup<Source>>()
  for row in rows { _ = model_verdict(stages, row, heard, edit needed) }
  fresh = needed.keys().filter(lookup => not asked.has(lookup))
  asked.extend(fresh)

  var requests = List<Request<Source>>()
  for kind, group in fresh.group_by(lookup => lookup.kind) {
    for chunk in group.chunks(limit) {
      requests.push(Request { kind, keys: chunk.map(lookup => lookup.key) })
    }
  }

  requests
}

// Times and ages are close together, so that answers are often at the edge of their age.
pub type Time = Int where -2 <= it <= 2
pub type Age = Int where 0 <= it <= 3
pub data KindAges { found: Age?, missing: Age? }

// The model's known answers, by kind and key. One with no fact is missing.
pub data Note { fact: Word?, time: Time }
pub type Notes = [[Note?; 3]; 2]

// One batch of a series. The sources may have changed since the last, and time may go back.
pub data Turn { now: Time, rows: Rows, world: World, finishes_at_once: Bool }
pub type Turns = List<Turn> where 1 <= it.size <= 4

// Returns a batch's verdicts and its questions, and notes what it was told.
pub fn model_turn(
  stages: [PlannedStage],
  ages: [KindAges; 2],
  turn: Turn,
  edit notes: Notes,
) -> (List<Verdict<Source>>, Set<Lookup<Source>>) {
  var world: World = if turn.finishes_at_once { [[:silent; 3]; 2] } else { turn.world }
  var recalled = Set<Lookup<Source>>()
  for kind in Source.all {
    for word in Word.all {
      if usable_reply(notes[Int(kind)][Int(word)], ages[Int(kind)], turn.now) is some(reply) {
        world[Int(kind)][Int(word)] = reply
        recalled.add(Lookup { kind, key: "{word}" })
      }
    }
  }

  var needed = Set<Lookup<Source>>()
  verdicts = turn.rows.map(row => model_verdict(stages, row, world, edit needed))
  asked = needed.difference(recalled)
  for lookup in asked {
    word = Word.from_name(lookup.key) else panic("every key is a Word")
    edit note = notes[Int(lookup.kind)][Int(word)]
    match answer_for(world[Int(lookup.kind)][Int(word)]) {
      some(:found(fact)) => note = Note { fact, time: turn.now }
      some(:missing) => note = Note { fact: none, time: turn.now }
      else => {}
    }
  }

  (verdicts, asked)
}

fn usable_reply(note: Note?, ages: KindAges, now: Time) -> Reply? {
  Note { fact, time } = try note
  age = try (if fact is none { ages.missing } else { ages.found })
  if time <= now and now <= time + age { reply_of(fact) } else { none }
}

table reply_of(fact: Word?) -> Reply {
  some(:a) => :found_a
  some(:b) => :found_b
  some(:c) => :found_c
  none     => :missing
}
