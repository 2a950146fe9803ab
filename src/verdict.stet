// What a batch concludes about a record.
import ./answers { Cause }
import ./ledger { Lookup }

// A record with a problem is invalid whatever its gaps would have shown. They're listed because
// they may hide more problems. Both lists are in the order that the stages were declared.
pub type Verdict<Kind: Key + Copy + Owned> =
  | valid
  | invalid(List<Problem>, List<Gap<Kind>>)
  | unverifiable(List<Gap<Kind>>)

// Something that's known to be wrong with a field. If a lookup showed it, this has its key, unless
// the need was `any_present`.
pub data Problem { field: Text, message: Text, key: Text? = none }

// A lookup that a field needed, and that wasn't completed.
pub data Gap<Kind: Key + Copy + Owned> { field: Text, lookup: Lookup<Kind>, cause: Cause }

internal fn Verdict.of(take problems: List<Problem>, take gaps: List<Gap<Kind>>) -> Verdict<Kind> {
  if not problems.is_empty() { return :invalid(problems, gaps) }
  if gaps.is_empty() { :valid } else { :unverifiable(gaps) }
}

internal spec fn Verdict.awaits_answer(self) -> Bool {
  match self {
    :valid => false
    :invalid(_, gaps) | :unverifiable(gaps) => any gap in gaps { gap.cause is :unanswered }
  }
}
