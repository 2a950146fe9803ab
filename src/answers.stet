// The shapes of an answer, and why each is needed:
//
// - An `Answer` is what the caller gives. Its reason is a plain Text, which is easy to write.
// - A `Finding` is the answer of a completed lookup. It has no case for one that failed, so that
//   can't become known, or be taken for a pass or for proof of absence.
//
// A batch keeps no Answers. It splits each one as it arrives, into a Finding or else the `Cause`
// of a gap. A `Status` holds either, so they reach the stages, the verdicts and the known answers
// with no further conversion.

// Answer `missing` only if the source said that there's no such thing. A timeout, an error or a
// refusal is `failed`, with the reason.
pub type Answer<Fact: Owned> = found(Fact) | missing | failed(Text)

// What a completed lookup showed.
pub type Finding<Fact: Owned> = found(Fact) | missing

// Why a lookup wasn't completed.
pub type Cause = failed(Reason) | unanswered

// Why a lookup failed. It may be a whole error page, so every key and gap that has it shares one.
pub type Reason = Frozen<Text>

// Held is a Finding where the ledger keeps one, and a borrowed Finding where it's read.
internal type Status<Held> = completed(Held) | incomplete(Cause)

internal fn Answer.into_status(take self) -> Status<Finding<Fact>> {
  match take self {
    :found(fact) => :completed(:found(fact))
    :missing => :completed(:missing)
    :failed(reason) => :incomplete(:failed(Frozen.of(reason)))
  }
}
