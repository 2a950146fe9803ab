// Answering a whole request in one call.
import deferred { Batch }
import ./payments {
  PaymentBatch, Source, failed, from_accounts, no_account, payment_rules, request, unanswered,
}

fn asked_about_both() -> PaymentBatch {
  var batch = Batch.new(payment_rules(), from_accounts(["AC-1", "AC-2"]))
  _ = batch.next_round()
  batch
}

const both = request(Source.accounts, ["AC-1", "AC-2"])
const only_first: Map<Text, Text> = Map.of_pairs([("AC-1", "eu")])

test "the keys that an exhaustive reply leaves out are missing" {
  var batch = asked_about_both()
  batch.answer_exhaustively(each(both, request(:accounts, ["AC-1", "AC-2", "AC-1"])), only_first)
  expect batch.next_round() == [request(:regions, ["eu"])]
  batch.answer(:regions, "eu", :found("Europe"))
  expect batch.finish() == [:valid, :invalid([no_account("AC-2")], [])]
}

test "a reply that respells a key is refused, and doesn't make it absent" {
  var batch = asked_about_both()
  expect batch.answer_exhaustively(both, Map.of_pairs([("ac-1", "eu")])) fails :not_asked("ac-1")
  expect batch.finish()[0] == :unverifiable([unanswered(:accounts, "AC-1")])
}

test "a reply is taken at its word if the request has both spellings" {
  var batch = Batch.new(payment_rules(), from_accounts(["AC-X", "AC-x"]))
  _ = batch.next_round()
  batch.answer_exhaustively(request(:accounts, ["AC-X", "AC-x"]), Map.of_pairs([("AC-x", "eu")]))
  expect batch.finish()[0] == :invalid([no_account("AC-X")], [])
}

test "a reply that's refused records nothing" {
  var batch = asked_about_both()
  made_up = request(Source.accounts, ["AC-1", "AC-3"])
  expect batch.answer_exhaustively(made_up, only_first) fails :not_asked("AC-3")
  expect batch.answer_failed(made_up, "timed out") fails :not_asked("AC-3")
  batch.answer(:accounts, "AC-2", :missing)
  expect batch.answer_exhaustively(both, only_first) fails :already_answered("AC-2")
  expect batch.finish()[0] == :unverifiable([unanswered(:accounts, "AC-1")])
}

test "a request that fails partway keeps the answers that it got, and isn't asked again" {
  var batch = asked_about_both()
  batch.answer(:accounts, "AC-1", :missing)
  batch.answer_failed(both, "timed out")
  expect batch.next_round() is none
  expect batch.finish()
    == [:invalid([no_account("AC-1")], []), :unverifiable([failed(:accounts, "AC-2", "timed out")])]
}
