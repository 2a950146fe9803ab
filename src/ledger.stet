// The questions that a batch has asked, and the answers that have come back or were known already.
import ./answers { Answer, Finding, Status }
import ./known { Known }
import ./memory { Memory }

// A question about outside data. Keys are compared byte for byte.
pub data Lookup<Kind: Key + Copy + Owned> { kind: Kind, key: Text }

// An answer can't be replaced, since later stages may already have relied on it.
pub type AnswerError = not_asked(Text) | already_answered(Text)

AnswerError is Shown {
  fn text(self) -> Text {
    match self {
      :not_asked(key) => "the key {key} wasn't asked for"
      :already_answered(key) => "the key {key} already has an answer"
    }
  }
}

internal type Ledger<Kind: Key + Copy + Owned, Fact: Owned> {
  // A lookup is added when it's asked, and is `:unanswered` at first.
  entries: Map<Lookup<Kind>, Status<Finding<Fact>>>,
  // Known answers are read where they are, so those that aren't needed cost nothing.
  internal readonly memory: Memory<Kind, Fact>,
}

internal fn Ledger.new(take memory: Memory<Kind, Fact>) -> Ledger<Kind, Fact> {
  Ledger { entries: Map(), memory }
}

internal fn Ledger.was_asked(self, lookup: Lookup<Kind>) -> Bool { @entries.has(lookup) }

// A usable known answer reads just like one that was given. Any other question that wasn't asked
// is unanswered.
internal fn Ledger.status_of(self, lookup: Lookup<Kind>) -> Status<read Finding<Fact>> {
  from self

  match @entries.get(lookup) {
    some(:completed(finding)) => :completed(finding)
    some(:incomplete(cause)) => :incomplete(cause)
    none => if @memory.recall(lookup) is some(finding) {
      :completed(finding)
    } else {
      :incomplete(:unanswered)
    }
  }
}

internal fn Ledger.is_unanswered(self, lookup: Lookup<Kind>) -> Bool {
  @status_of(lookup) is :incomplete(:unanswered)
}

// Returns those of the lookups that haven't been asked and have no usable known answer, once each,
// and records that they've now been asked.
internal fn Ledger.ask(edit self, needed: [Lookup<Kind>]) -> List<Lookup<Kind>> {
  claim every lookup: Lookup<Kind> {
    @was_asked(lookup)
      == ((old self).was_asked(lookup) or (needed.has(lookup) and not @memory.has_usable(lookup)))
  }

  claim every lookup: Lookup<Kind> {
    result.count_of(lookup) == @times_asked_since(old self, lookup)
  }

  claim every lookup: Lookup<Kind> { identical(@answer_to(lookup), (old self).answer_to(lookup)) }

  var fresh = List<Lookup<Kind>>()
  for lookup in needed {
    if not @was_asked(lookup) and @memory.recall(lookup) is none {
      @entries[lookup] = :incomplete(:unanswered)
      fresh.push(lookup)
    }
  }

  fresh
}

internal fn Ledger.expect_open(self, lookup: Lookup<Kind>) {
  if not @was_asked(lookup) { fail AnswerError.not_asked(lookup.key) }
  if not @is_unanswered(lookup) { fail AnswerError.already_answered(lookup.key) }
}

internal fn Ledger.record(edit self, lookup: Lookup<Kind>, take status: Status<Finding<Fact>>) {
  @expect_open(lookup)
  @entries[lookup] = status
}

// Returns the known answers that came in, with each found or missing that was given since.
internal fn Ledger.into_known(take self) -> Known<Kind, Fact> {
  claim every lookup: Lookup<Kind> { (old self).hands_on(lookup, result) }
  claim result.loan == old @memory.known.loan

  Ledger { entries, memory } = take self
  Memory { known: came_in, now, .. } = take memory
  var known = take came_in
  for lookup, status in take entries {
    if take status is :completed(finding) { known.add(lookup.kind, lookup.key, finding, now) }
  }

  known
}

// The question's answer as the caller would give it, or none. The claims are stated through this.
internal spec fn Ledger.answer_to(self, lookup: Lookup<Kind>) -> Answer<Fact>? {
  match @status_of(lookup) {
    :completed(:found(fact)) => :found(fact)
    :completed(:missing) => :missing
    :incomplete(:failed(reason)) => :failed(reason.value)
    :incomplete(:unanswered) => none
  }
}

// If this batch asked the question and the lookup was completed, known has that answer with the
// batch's time. Otherwise it has just what came in, so reusing an answer never makes it younger.
internal spec fn Ledger.hands_on(self, lookup: Lookup<Kind>, known: Known<Kind, Fact>) -> Bool {
  if @was_asked(lookup) and @status_of(lookup) is :completed(finding) {
    known.answers.get(lookup) is some(held)
      and identical(held.finding, finding)
      and held.time == @memory.now
  } else {
    identical(known.answers.get(lookup), @memory.known.answers.get(lookup))
  }
}

internal spec fn Ledger.is_open(self, lookup: Lookup<Kind>) -> Bool {
  @was_asked(lookup) and @answer_to(lookup) is none
}

internal spec fn Ledger.times_asked_since(
  self,
  before: Ledger<Kind, Fact>,
  lookup: Lookup<Kind>,
) -> Int {
  if @was_asked(lookup) and not before.was_asked(lookup) { 1 } else { 0 }
}

internal spec fn Ledger.has_same_questions(self, other: Ledger<Kind, Fact>) -> Bool {
  every lookup: Lookup<Kind> { @was_asked(lookup) == other.was_asked(lookup) }
}

// No question has been forgotten, and no answer has changed.
internal spec fn Ledger.continues(self, before: Ledger<Kind, Fact>) -> Bool {
  every lookup: Lookup<Kind> {
    (if before.was_asked(lookup) { @was_asked(lookup) })
      and if before.answer_to(lookup) is not none {
        identical(@answer_to(lookup), before.answer_to(lookup))
      }
  }
}
