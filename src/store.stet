// Keeps known answers in a field, where they can be changed even while a batch has them.
import ./answers { Finding }
import ./known { Known, KnownAnswer }
import ./ledger { Lookup }

pub type LoanError = already_lent | not_lent

LoanError is Shown {
  fn text(self) -> Text {
    match self {
      :already_lent => "the known answers are already lent"
      :not_lent => "these known answers aren't the ones that are lent"
    }
  }
}

type Change<Kind: Key + Copy + Owned, Fact: Owned> =
  | add(Lookup<Kind>, KnownAnswer<Fact>)
  | forget(Lookup<Kind>)
  | drop_before(Int)

pub unique type KnownStore<Kind: Key + Copy + Owned, Fact: Owned> {
  // This is none while they're lent, so that it can't be taken for an empty collection and saved.
  pub readonly known: Known<Kind, Fact>?,
  // The changes that were made since they were lent, in order.
  pending: List<Change<Kind, Fact>>,
  // The number of the latest loan.
  loan: Int,
}
  claim @known is none or @pending.is_empty()
  claim every method { @loan >= old @loan }

pub fn KnownStore.new(take known: Known<Kind, Fact>) -> KnownStore<Kind, Fact> {
  claim result.known is some(held) and identical(held, old known)

  KnownStore { known, pending: [], loan: 0 }
}

// Returns the known answers for one batch. Pass what that batch hands back to `take_back`.
pub fn KnownStore.lend(edit self) -> Known<Kind, Fact> fails LoanError {
  claim if old @known is some(held) {
    succeeds and identical(result.answers, held.answers) and @known is none and @pending.is_empty()
  } else {
    fails and identical(self, old self)
  }

  claim if succeeds { result.loan == @loan and @loan > old @loan }

  var lent = @known.take() else fail LoanError.already_lent
  @loan = @loan.checked_add(1) else panic("no program makes 2^63 loans")
  lent.loan = @loan
  lent
}

// Ends the loan, and makes the changes that were waiting. It refuses the answers of a loan that was
// written off, since they've missed the changes that were made since it began.
pub fn KnownStore.take_back(edit self, take known: Known<Kind, Fact>) fails LoanError {
  claim succeeds == (old @known is none and (old known).loan == old @loan)
  claim if succeeds {
    @known is some(held) and is_changed_by(old @pending, old known, held)
  } else {
    identical(self, old self)
  }

  claim if succeeds and @known is some(held) { heeds_removals(old @pending, held) }

  if @known is not none or known.loan != @loan { fail LoanError.not_lent }
  @known = with_changes(known, replace(edit @pending, []))
}

// Ends a loan whose batch will never hand the answers back. They're lost, and the changes that were
// waiting are made to an empty collection. It does nothing if they aren't lent.
pub fn KnownStore.write_off(edit self) {
  claim if old @known is none {
    @known is some(held) and is_changed_by(old @pending, Known.new(), held)
  } else {
    identical(self, old self)
  }

  if @known is none {
    @known = with_changes(Known.new(), replace(edit @pending, []))
  }
}

// Does what `Known.add` does, now or when the loan ends.
pub fn KnownStore.add(edit self, kind: Kind, key: Str, take finding: Finding<Fact>, time: Int) {
  claim @has_made(:add(Lookup { kind, key }, KnownAnswer { finding: old finding, time }), old self)

  @make(:add(Lookup { kind, key }, KnownAnswer { finding, time }))
}

// Does what `Known.forget` does, now or when the loan ends.
pub fn KnownStore.forget(edit self, kind: Kind, key: Str) {
  claim @has_made(:forget(Lookup { kind, key }), old self)

  @make(:forget(Lookup { kind, key }))
}

// Does what `Known.drop_before` does, now or when the loan ends.
pub fn KnownStore.drop_before(edit self, time: Int) {
  claim @has_made(:drop_before(time), old self)

  @make(:drop_before(time))
}

fn KnownStore.make(edit self, take change: Change<Kind, Fact>) {
  claim @has_made(old change, old self)

  if edit @known is some(known) { change.apply_to(edit known) } else { @pending.push(change) }
}

fn with_changes<Kind: Key + Copy + Owned, Fact: Owned>(
  take known: Known<Kind, Fact>,
  take changes: List<Change<Kind, Fact>>,
) -> Known<Kind, Fact> {
  claim is_changed_by(old changes, old known, result) and heeds_removals(old changes, result)

  var changed = take known
  for at, change in take changes {
    invariant is_changed_by((old changes)[..at], old known, changed)
    invariant heeds_removals((old changes)[..at], changed)

    change.apply_to(edit changed)
  }

  changed
}

fn Change.apply_to(take self, edit known: Known<Kind, Fact>) {
  claim (old self).turns(old known, known)

  match take self {
    :add(lookup, KnownAnswer { finding, time }) => known.add(lookup.kind, lookup.key, finding, time)
    :forget(lookup) => known.forget(lookup.kind, lookup.key)
    :drop_before(time) => known.drop_before(time)
  }
}

// The change took effect at once, or is the last of those that wait for the loan to end.
spec fn KnownStore.has_made(
  self,
  change: Change<Kind, Fact>,
  before: KnownStore<Kind, Fact>,
) -> Bool {
  @loan == before.loan
    and if before.known is some(earlier) {
      @known is some(held) and change.turns(earlier, held)
    } else {
      @known is none and identical(@pending[..], before.pending + [change])
    }
}

// What's held for a question after the change, given what was held before it.
spec fn Change.leaves(
  self,
  lookup: Lookup<Kind>,
  held: read KnownAnswer<Fact>?,
) -> read KnownAnswer<Fact>? {
  match self {
    :add(added, answer) => if added == lookup { answer } else { held }
    :forget(forgotten) => if forgotten == lookup { none } else { held }
    :drop_before(time) => if held is some(answer) and answer.time < time { none } else { held }
  }
}

spec fn Change.turns(self, before: Known<Kind, Fact>, after: Known<Kind, Fact>) -> Bool {
  every lookup: Lookup<Kind> {
    identical(after.answers.get(lookup), @leaves(lookup, before.answers.get(lookup)))
  }
}

spec fn left_by<Kind: Key + Copy + Owned, Fact: Owned>(
  changes: [Change<Kind, Fact>],
  lookup: Lookup<Kind>,
  before: Known<Kind, Fact>,
) -> read KnownAnswer<Fact>? {
  last = changes.last() else return before.answers.get(lookup)
  last.leaves(lookup, left_by(changes[..changes.size - 1], lookup, before))
}

spec fn is_changed_by<Kind: Key + Copy + Owned, Fact: Owned>(
  changes: [Change<Kind, Fact>],
  before: Known<Kind, Fact>,
  after: Known<Kind, Fact>,
) -> Bool {
  every lookup: Lookup<Kind> {
    identical(after.answers.get(lookup), left_by(changes, lookup, before))
  }
}

// No answer that was forgotten or dropped is held, unless a later change added one for its
// question.
spec fn heeds_removals<Kind: Key + Copy + Owned, Fact: Owned>(
  changes: [Change<Kind, Fact>],
  known: Known<Kind, Fact>,
) -> Bool {
  every lookup: Lookup<Kind> {
    every at, change in changes {
      if known.answers.get(lookup) is some(held)
          and ((change is :forget(forgotten) and forgotten == lookup)
            or (change is :drop_before(time) and held.time < time)) {
        any later in at + 1..changes.size { changes[later] is :add(added, _) and added == lookup }
      }
    }
  }
}
