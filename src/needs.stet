// Decides whether a lookup stage's answers meet its need. Rounds and verdicts both ask here, so a
// new need takes no other code. The proofs have their own account of each need, in progress_terms/.
import ./answers { Cause }
import ./ledger { Ledger, Lookup }

// What a lookup has to show for its stage to pass, with the message for when it shows the opposite.
// `present` and `absent` apply to each key, while `any_present` needs at least one of the stage's
// keys to exist. Even `either` and `any_present` need every lookup to be completed.
pub type Need = present(Text) | absent(Text) | either | any_present(Text)

// Something that keeps a lookup stage from passing. It has the position of the key that it's about,
// unless it's about all of them together.
internal type Obstacle = wrong_key(Size, Str) | incomplete(Size, Cause) | wrong_keys(Str)

// Returns the first obstacle at or after the key at start. A stage passes if it has none at all.
// Even if one key is enough, it waits for them all, or later stages could miss a fact.
internal inline fn Need.next_obstacle<Kind: Key + Copy + Owned, Fact: Owned>(
  self,
  lookups: [Lookup<Kind>],
  start: Size,
  ledger: Ledger<Kind, Fact>,
) -> Obstacle? {
  from self

  for at in start..lookups.size {
    match ledger.status_of(lookups[at]) {
      :incomplete(cause) => return :incomplete(at, cause)
      :completed(:found(_)) => if self is :absent(message) { return :wrong_key(at, message) }
      :completed(:missing) => if self is :present(message) { return :wrong_key(at, message) }
    }
  }

  :any_present(message) = self else return none
  if lookups.all(lookup => ledger.status_of(lookup) is :completed(:missing)) {
    :wrong_keys(message)
  } else {
    none
  }
}
