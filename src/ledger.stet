// The questions that a batch has asked, and the answers that have come back or were known already.
import ./known { Finding, Known }
import ./memory { Memory }

// A question about outside data. Keys are compared byte for byte.
pub data Lookup<Kind: Key + Copy + Owned> { kind: Kind, key: Text }

// Answer `missing` only if the source said that there's no such thing. A timeout, an error or a
// refusal is `failed`, with the reason.
pub type Answer<Fact: Owned> = found(Fact) | missing | failed(Text)

// Why a lookup failed. It may be a whole error page, so every key and gap that has it shares one.
pub type Reason = Frozen<Text>

// An answer as the ledger keeps it.
internal type KeptAnswer<Fact: Owned> = found(Fact) | missing | failed(Reason)

internal fn Answer.into_kept(take self) -> KeptAnswer<Fact> {
  match take self {
    :found(fact) => :found(fact)
    :missing => :missing
    :failed(reason) => :failed(Frozen.of(reason))
  }
}

// An answer as the stages see it, which is the same whether it was just given or was known.
internal type AnswerView<Fact: Owned> = found(read Fact) | missing | failed(read Reason)

internal fn KeptAnswer.view(self) -> AnswerView<Fact> {
  // The claims about what's recorded are stated through this, so it mustn't alter an answer.
  claim match self {
    :found(fact) => result is :found(seen) and identical(seen, fact)
    :missing => result is :missing
    :failed(reason) => result is :failed(seen) and seen == reason
  }

  match self {
    :found(fact) => :found(fact)
    :missing => :missing
    :failed(reason) => :failed(reason)
  }
}

// An answer can't be replaced, since later stages may already have relied on it.
pub type AnswerError = not_asked(Text) | already_answered(Text)

AnswerError is Shown {
  fn text(self) -> Text {
    match self {
      :not_asked(key) => "the key {key} wasn't asked for"
      :already_answered(key) => "the key {key} already has an answer"
    }
  }
}

internal type Ledger<Kind: Key + Copy + Owned, Fact: Owned> {
  // A lookup is added when it's asked, and holds none until it's answered.
  entries: Map<Lookup<Kind>, KeptAnswer<Fact>?>,
  // Known answers are read where they are, so those that aren't needed cost nothing.
  internal readonly memory: Memory<Kind, Fact>,
}

internal fn Ledger.new(take memory: Memory<Kind, Fact>) -> Ledger<Kind, Fact> {
  Ledger { entries: Map(), memory }
}

internal fn Ledger.was_asked(self, lookup: Lookup<Kind>) -> Bool { @entries.has(lookup) }

internal fn Ledger.answer_to(self, lookup: Lookup<Kind>) -> AnswerView<Fact>? {
  from self

  if @entries.get(lookup) is some(given) { return (try given).view() }
  match try @memory.recall(lookup) {
    :found(fact) => :found(fact)
    :missing => :missing
  }
}

// Returns those of the lookups that haven't been asked and have no usable known answer, once each,
// and records that they've now been asked.
internal fn Ledger.ask(edit self, needed: [Lookup<Kind>]) -> List<Lookup<Kind>> {
  claim every lookup: Lookup<Kind> {
    @was_asked(lookup)
      == ((old self).was_asked(lookup) or (needed.has(lookup) and not @memory.has_usable(lookup)))
  }

  claim every lookup: Lookup<Kind> {
    result.count_of(lookup) == @times_asked_since(old self, lookup)
  }

  claim every lookup: Lookup<Kind> { identical(@answer_to(lookup), (old self).answer_to(lookup)) }

  var fresh = List<Lookup<Kind>>()
  for lookup in needed {
    if not @was_asked(lookup) and @memory.recall(lookup) is none {
      @entries[lookup] = none
      fresh.push(lookup)
    }
  }

  fresh
}

internal fn Ledger.expect_open(self, lookup: Lookup<Kind>) {
  if not @was_asked(lookup) { fail AnswerError.not_asked(lookup.key) }
  if @answer_to(lookup) is not none { fail AnswerError.already_answered(lookup.key) }
}

internal fn Ledger.record(edit self, lookup: Lookup<Kind>, take answer: KeptAnswer<Fact>) {
  claim succeeds == ((old self).was_asked(lookup) and (old self).answer_to(lookup) is none)
  claim if succeeds {
    identical(@answer_to(lookup), some((old answer).view()))
  } else {
    identical(self, old self)
  }

  claim every other: Lookup<Kind> { @was_asked(other) == (old self).was_asked(other) }
  claim every other: Lookup<Kind> {
    other == lookup or identical(@answer_to(other), (old self).answer_to(other))
  }

  @expect_open(lookup)
  @entries[lookup] = some(answer)
}

// Returns the known answers that came in, with each found or missing that was given since.
internal fn Ledger.into_known(take self) -> Known<Kind, Fact> {
  claim every lookup: Lookup<Kind> { (old self).hands_on(lookup, result) }
  claim result.loan == old @memory.known.loan

  Ledger { entries, memory } = take self
  Memory { known: came_in, now, .. } = take memory
  var known = take came_in
  for lookup, given in take entries {
    match take given {
      some(:found(fact)) => known.add(lookup.kind, lookup.key, :found(fact), now)
      some(:missing) => known.add(lookup.kind, lookup.key, :missing, now)
      some(:failed(_)) | none => {}
    }
  }

  known
}

// If this batch asked the question and the lookup was completed, known has that answer with the
// batch's time. Otherwise it has just what came in, so reusing an answer never makes it younger.
internal spec fn Ledger.hands_on(self, lookup: Lookup<Kind>, known: Known<Kind, Fact>) -> Bool {
  if @was_asked(lookup) and @answer_to(lookup) is some(:found(_) | :missing) {
    known.answers.get(lookup) is some(held)
      and @answer_is(lookup, held.finding)
      and held.time == @memory.now
  } else {
    identical(known.answers.get(lookup), @memory.known.answers.get(lookup))
  }
}

internal spec fn Ledger.is_open(self, lookup: Lookup<Kind>) -> Bool {
  @was_asked(lookup) and @answer_to(lookup) is none
}

internal spec fn Ledger.answer_is(self, lookup: Lookup<Kind>, finding: Finding<Fact>) -> Bool {
  match finding {
    :found(fact) => @answer_to(lookup) is some(:found(seen)) and identical(seen, fact)
    :missing => @answer_to(lookup) is some(:missing)
  }
}

internal spec fn Ledger.has_answer(self, lookup: Lookup<Kind>, answer: Answer<Fact>) -> Bool {
  match answer {
    :found(fact) => @answer_to(lookup) is some(:found(seen)) and identical(seen, fact)
    :missing => @answer_to(lookup) is some(:missing)
    :failed(reason) => @answer_to(lookup) is some(:failed(seen)) and seen.value == reason
  }
}

internal spec fn Ledger.times_asked_since(
  self,
  before: Ledger<Kind, Fact>,
  lookup: Lookup<Kind>,
) -> Int {
  if @was_asked(lookup) and not before.was_asked(lookup) { 1 } else { 0 }
}

internal spec fn Ledger.has_same_questions(self, other: Ledger<Kind, Fact>) -> Bool {
  every lookup: Lookup<Kind> { @was_asked(lookup) == other.was_asked(lookup) }
}

// No question has been forgotten, and no answer has changed.
internal spec fn Ledger.continues(self, before: Ledger<Kind, Fact>) -> Bool {
  every lookup: Lookup<Kind> {
    (if before.was_asked(lookup) { @was_asked(lookup) })
      and if before.answer_to(lookup) is not none {
        identical(@answer_to(lookup), before.answer_to(lookup))
      }
  }
}
