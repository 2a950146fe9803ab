// Runs the real package on the model's inputs.
import deferred { Batch, Finding, Found, Known, Lookup, Need, Request, Rules, Stage }
import sim
import ./model { KeysFrom, Notes, PlannedStage, SmallLimit, Source, Word, World, answer_for }

pub fn declare(stages: [PlannedStage], limit: SmallLimit) -> Rules<List<Word>, Source, Word> {
  var rules = Rules<List<Word>, Source, Word>.new(limit), handles = List<Stage<Source>>()
  for index, PlannedStage { job, followed } in stages {
    earlier = followed.map(at => handles[at])
    handles.push(match job {
      :field(banned) => rules.field("field {index}", [row_lacks(_, banned)])
      :check(banned) => rules.check(earlier[0], facts_lack(_, _, banned), earlier[1..])
      :check_row(banned) => rules.check(earlier[0], still_lacks(_, _, banned), earlier[1..])
      :look_up(kind, origin, want) => {
        need: Need = match want {
          :present => :present("missing")
          :absent => :absent("taken")
          :either => :either
          :any_present => :any_present("all missing")
        }

        rules.look_up(earlier[0], kind, keys_from(_, _, origin), need, earlier[1..])
      }
    })
  }

  rules
}

fn row_lacks(row: List<Word>, banned: Word?) -> Text? {
  if banned is some(word) and row.has(word) { "has {word}" } else { none }
}

fn facts_lack(_row: List<Word>, found: [Found<Source, Word>], banned: Word) -> Text? {
  if found.any(each => each.fact == banned) { "found {banned} in {found.size}" } else { none }
}

fn still_lacks(row: List<Word>, _found: [Found<Source, Word>], banned: Word) -> Text? {
  row_lacks(row, banned)
}

fn keys_from(row: List<Word>, found: [Found<Source, Word>], origin: KeysFrom) -> List<Text> {
  if origin == :row { row.map(word => "{word}") } else { found.map(each => "{each.fact}") }
}

pub fn known_from(notes: Notes) -> Known<Source, Word> {
  var known = Known<Source, Word>.new()
  for kind in Source.all {
    for word in Word.all {
      note = notes[Int(kind)][Int(word)] else continue
      finding: Finding<Word> = if note.fact is some(fact) { :found(fact) } else { :missing }
      known.add(kind, "{word}", finding, note.time)
    }
  }

  known
}

type RowBatch = Batch<List<Word>, Source, Word>

// Plays the caller of one batch, and answers it from a world.
pub data Caller {
  world: World,
  limit: SmallLimit,
  asked: Set<Lookup<Source>> = Set(),
  open: List<Lookup<Source>> = [],
  // The replies that the batch has been given so far.
  heard: World = [[:silent; 3]; 2],
}

// Asks for the next round, and checks that it keeps to the limit and repeats no question.
pub fn Caller.next_round(edit self, edit batch: RowBatch) -> List<Request<Source>>? {
  requests = try batch.next_round()
  for request in requests {
    expect 1 <= request.keys.size <= @limit
    for key in request.keys {
      expect @asked.add(Lookup { kind: request.kind, key })
      @open.push(Lookup { kind: request.kind, key })
    }
  }

  requests
}

// Gives the world's reply to any one of the open questions.
pub fn Caller.answer_one(edit self, edit batch: RowBatch) {
  lookup = @open.remove(Sim.below(@open.size))
  word = Word.from_name(lookup.key) else panic("every key is a Word")
  reply = @world[Int(lookup.kind)][Int(word)]
  @heard[Int(lookup.kind)][Int(word)] = reply
  if answer_for(reply) is some(answer) { batch.answer(lookup.kind, lookup.key, answer) }
}

// Runs a batch to its end, and returns the number of rounds. If is_slow, only one question is
// answered between rounds.
pub fn Caller.run_rounds(edit self, edit batch: RowBatch, is_slow: Bool) -> Int {
  var rounds = 0
  loop {
    if @next_round(edit batch) is not none { rounds += 1 }
    if @open.is_empty() { return rounds }
    for _ in 0..(if is_slow { 1 } else { @open.size }) { @answer_one(edit batch) }
  }
}
