// Answering a whole request in one call.
import deferred { Batch }
import ./bank { BankBatch, bank_rules, no_account, paid_by, request, timed_out, unanswered }

fn asked_about_ann_and_bo() -> BankBatch {
  var batch = Batch.new(bank_rules(), paid_by(["ann", "bo"]))
  _ = batch.next_round()
  batch
}

const both = request(:account, ["ann", "bo"])
const only_ann: Map<Text, Text> = Map.of_pairs([("ann", "eu")])

test "the keys that an exhaustive reply leaves out are missing" {
  var batch = asked_about_ann_and_bo()
  batch.answer_exhaustively(each(both, request(:account, ["ann", "bo", "ann"])), only_ann)
  expect batch.next_round() == [request(:region, ["eu"])]
  batch.answer(:region, "eu", :found("EUR"))
  expect batch.finish() == [:valid, :invalid([no_account("payer", "bo")], [])]
}

test "a reply that respells a key is refused, and doesn't make it absent" {
  var batch = asked_about_ann_and_bo()
  expect batch.answer_exhaustively(both, Map.of_pairs([("ANN", "eu")])) fails :not_asked("ANN")
  expect batch.finish()[0] == :unverifiable([unanswered("payer", :account, "ann")])
}

test "a reply is taken at its word if the request has both spellings" {
  var batch = Batch.new(bank_rules(), paid_by(["Ann", "ann"]))
  _ = batch.next_round()
  batch.answer_exhaustively(request(:account, ["Ann", "ann"]), only_ann)
  expect batch.finish()[0] == :invalid([no_account("payer", "Ann")], [])
}

test "a reply that's refused records nothing" {
  var batch = asked_about_ann_and_bo()
  made_up = request(:account, ["ann", "cy"])
  expect batch.answer_exhaustively(made_up, only_ann) fails :not_asked("cy")
  expect batch.answer_failed(made_up, "timed out") fails :not_asked("cy")
  batch.answer(:account, "bo", :missing)
  expect batch.answer_exhaustively(both, only_ann) fails :already_answered("bo")
  expect batch.finish()[0] == :unverifiable([unanswered("payer", :account, "ann")])
}

test "a request that fails partway keeps the answers that it got, and isn't asked again" {
  var batch = asked_about_ann_and_bo()
  batch.answer(:account, "ann", :missing)
  batch.answer_failed(both, "timed out")
  expect batch.next_round() is none
  expect batch.finish() == [
    :invalid([no_account("payer", "ann")], []),
    :unverifiable([timed_out("payer", :account, "bo")]),
  ]
}
