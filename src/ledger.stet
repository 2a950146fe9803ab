// The questions that a batch has asked, and the answers that have come back.

// A question about outside data. Keys are compared byte for byte.
pub data Lookup<Kind: Key + Copy + Owned> { kind: Kind, key: Text }

// Answer `missing` only if the source said that there's no such thing. A timeout, an error or a
// refusal is `failed`, with the reason.
pub type Answer<Fact: Owned> = found(Fact) | missing | failed(Text)

// An answer can't be replaced, since later stages may already have relied on it.
pub type AnswerError = not_asked(Text) | already_answered(Text)

AnswerError is Shown {
  fn text(self) -> Text {
    match self {
      :not_asked(key) => "the key {key} wasn't asked for"
      :already_answered(key) => "the key {key} already has an answer"
    }
  }
}

// A lookup is added when it's asked, and holds none until it's answered.
internal type Ledger<Kind: Key + Copy + Owned, Fact: Owned> {
  entries: Map<Lookup<Kind>, Answer<Fact>?>,
}

internal fn Ledger.new() -> Ledger<Kind, Fact> { Ledger { entries: Map() } }

internal fn Ledger.was_asked(self, lookup: Lookup<Kind>) -> Bool { @entries.has(lookup) }

internal fn Ledger.answer_to(self, lookup: Lookup<Kind>) -> read Answer<Fact>? {
  try try @entries.get(lookup)
}

// Returns those of the lookups that haven't been asked, once each, and records that they now have.
internal fn Ledger.ask(edit self, needed: [Lookup<Kind>]) -> List<Lookup<Kind>> {
  var fresh = List<Lookup<Kind>>()
  for lookup in needed {
    if not @was_asked(lookup) {
      @entries[lookup] = none
      fresh.push(lookup)
    }
  }

  fresh
}

internal fn Ledger.expect_open(self, lookup: Lookup<Kind>) {
  if not @was_asked(lookup) { fail AnswerError.not_asked(lookup.key) }
  if @answer_to(lookup) is not none { fail AnswerError.already_answered(lookup.key) }
}

internal fn Ledger.record(edit self, lookup: Lookup<Kind>, take answer: Answer<Fact>) {
  @expect_open(lookup)
  @entries[lookup] = some(answer)
}
