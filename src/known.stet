// The answers that a caller keeps from one batch to the next.
import ./answers { Finding }
import ./ledger { Lookup }

// The time is in a unit of the caller's choice.
pub data KnownAnswer<Fact: Owned> { finding: Finding<Fact>, time: Int }

// It's unique so that handing it to a batch can't silently copy every answer.
pub unique type Known<Kind: Key + Copy + Owned, Fact: Owned> {
  // Loop over this to list them all. They're in no particular order.
  pub readonly answers: Map<Lookup<Kind>, KnownAnswer<Fact>>,
  // A KnownStore numbers each loan, from 1, so that it can refuse answers that come back too late.
  internal loan: Int = 0,
}

pub fn Known.new() -> Known<Kind, Fact> {
  claim result.answers.is_empty()

  Known { answers: Map() }
}

// Returns the answer that's held for a question, however old it is.
pub fn Known.get(self, kind: Kind, key: Str) -> read KnownAnswer<Fact>? {
  from self

  @answers.get(Lookup { kind, key })
}

// Replaces whatever was held for the question, even if that's dated later.
pub fn Known.add(edit self, kind: Kind, key: Str, take finding: Finding<Fact>, time: Int) {
  claim @get(kind, key) is some(held) and identical(held.finding, old finding) and held.time == time
  claim @agrees_elsewhere(old self, Lookup { kind, key })

  _ = @answers.put(Lookup { kind, key }, KnownAnswer { finding, time })
}

// Does nothing if no answer is held for the question.
pub fn Known.forget(edit self, kind: Kind, key: Str) {
  claim @get(kind, key) is none and @agrees_elsewhere(old self, Lookup { kind, key })

  _ = @answers.swap_remove(Lookup { kind, key })
}

// Drops each answer that's dated before the time, and keeps those that are dated at it.
pub fn Known.drop_before(edit self, time: Int) {
  claim every lookup: Lookup<Kind> {
    if (old @answers).get(lookup) is some(held) and held.time >= time {
      identical(@answers.get(lookup), (old @answers).get(lookup))
    } else {
      not @answers.has(lookup)
    }
  }

  @answers.retain((_, held) => held.time >= time)
}

spec fn Known.agrees_elsewhere(self, before: Known<Kind, Fact>, changed: Lookup<Kind>) -> Bool {
  every lookup: Lookup<Kind> {
    lookup == changed or identical(@answers.get(lookup), before.answers.get(lookup))
  }
}
