// Decides which known answers a batch may use.
import ./answers { Finding }
import ./known { Known }
import ./ledger { Lookup }

pub type MaxAge = Int where it >= 0

// How old each kind's answers may be. Where a kind has no age, such answers are never reused.
internal data Ages<Kind: Key + Copy + Owned> {
  found: Map<Kind, MaxAge> = Map(),
  missing: Map<Kind, MaxAge> = Map(),
}

// What a batch was started with. None of it changes while the batch runs.
internal data Memory<Kind: Key + Copy + Owned, Fact: Owned> {
  known: Known<Kind, Fact>,
  ages: Ages<Kind>,
  now: Int,
}

// Returns the question's known answer, if that's usable.
internal fn Memory.recall(self, lookup: Lookup<Kind>) -> read Finding<Fact>? {
  from self

  claim (result is not none) == @has_usable(lookup)
  claim if result is some(finding) { identical(finding, @known.answers[lookup].finding) }

  held = try @known.answers.get(lookup)
  max_age = try match held.finding {
    :found(_) => @ages.found.get(lookup.kind)
    :missing => @ages.missing.get(lookup.kind)
  }

  // The difference of two times may not fit in an Int.
  if 0 <= i128(@now) - held.time <= max_age { held.finding } else { none }
}

// The known answer isn't dated after the batch, or older than the age that was set for it.
internal spec fn Memory.has_usable(self, lookup: Lookup<Kind>) -> Bool {
  some(held) = @known.answers.get(lookup) else return false
  ages = if held.finding is :missing { @ages.missing } else { @ages.found }
  ages.has(lookup.kind) and held.time <= @now <= held.time + ages[lookup.kind]
}
