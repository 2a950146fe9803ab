// What a user is told when a call is refused.
import deferred { AnswerError, DuplicateField, LoanError }

test "each error says what was wrong, and with which field or key" {
  expect "{DuplicateField { name: "account" }}" == "the field account is already declared"
  expect "{AnswerError.not_asked("AC-1")}" == "the key AC-1 wasn't asked for"
  expect "{AnswerError.already_answered("AC-1")}" == "the key AC-1 already has an answer"
  expect "{LoanError.already_lent}" == "the known answers are already lent"
  expect "{LoanError.not_lent}" == "these known answers aren't the ones that are lent"
}
