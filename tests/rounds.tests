import deferred { Answer, Batch, Need, Problem }
import ./bank {
  BankRules, Source, Transfer, bank_rules, no_account, paid_by, payer_id, request, timed_out,
  unanswered,
}

test "answers unlock further rounds, and a shared question is asked once" {
  var batch = Batch.new(bank_rules(), paid_by(["ann", "bo", "ann", "cy", "di"]))
  expect batch.next_round() == [request(:account, ["ann", "bo", "cy", "di"])]
  batch.answer(:account, "di", :failed("timed out"))
  batch.answer(:account, "cy", :missing)
  batch.answer(:account, "bo", :found("eu"))
  batch.answer(:account, "ann", :found("eu"))
  expect batch.next_round() == [request(:region, ["eu"])]
  batch.answer(:region, "eu", :found("EUR"))
  expect batch.next_round() is none
  expect batch.finish() == [
    :valid,
    :valid,
    :valid,
    :invalid([no_account("payer", "cy")], []),
    :unverifiable([timed_out("payer", :account, "di")]),
  ]
}

test "a field that failed its local checks isn't looked up, but the record's other fields are" {
  var batch = Batch.new(bank_rules(), [Transfer { payer: "", references: ["r1", "r2", "r3"] }])
  expect batch.next_round() == [request(:reference, ["r1", "r2", "r3"])]
  batch.answer(:reference, "r1", :missing)
  batch.answer(:reference, "r2", :found("yesterday"))
  batch.answer(:reference, "r3", :failed("timed out"))
  expect batch.next_round() is none
  blank = Problem { field: "payer", message: "is blank" }
  used = Problem { field: "references", message: "already used", key: "r2" }
  expect batch.finish() == [:invalid([blank, used], [timed_out("references", :reference, "r3")])]
}

test "a lookup that wasn't completed shows nothing, whatever was needed" {
  var rules = BankRules.new(100)
  need = each(Need.present("is missing"), :absent("is taken"), :either)
  _ = rules.look_up(rules.field("payer"), :account, payer_id, need)
  var batch = Batch.new(rules, paid_by(["ann", "bo"]))
  _ = batch.next_round()
  batch.answer(:account, "ann", :failed("timed out"))
  expect batch.next_round() is none
  expect batch.finish() == [
    :unverifiable([timed_out("payer", :account, "ann")]),
    :unverifiable([unanswered("payer", :account, "bo")]),
  ]
}

test "a late answer unlocks a round of its own" {
  var batch = Batch.new(bank_rules(), paid_by(["ann"]))
  _ = batch.next_round()
  expect batch.next_round() is none
  batch.answer(:account, "ann", :found("eu"))
  expect batch.next_round() == [request(:region, ["eu"])]
}

test "finishing early uses the answers so far, and what wasn't asked is a gap" {
  var batch = Batch.new(bank_rules(), paid_by(["ann"]))
  _ = batch.next_round()
  batch.answer(:account, "ann", :found("eu"))
  expect batch.finish() == [:unverifiable([unanswered("payer", :region, "eu")])]
}

test "an answer is refused unless its question is open" {
  var batch = Batch.new(bank_rules(), paid_by(["ann"]))
  _ = batch.next_round()
  expect batch.answer(:region, "ann", :missing) fails :not_asked("ann")
  batch.answer(:account, "ann", :missing)
  expect batch.answer(:account, "ann", :found("eu")) fails :already_answered("ann")
  expect batch.finish() == [:invalid([no_account("payer", "ann")], [])]
}

test "a kind's own limit splits its requests" {
  var rules = bank_rules()
  rules.set_max_keys(:account, 2)
  var batch = Batch.new(rules, ["a", "b", "c"].map(id => Transfer { payer: id, references: [id] }))
  expect batch.next_round() == [
    request(:account, ["a", "b"]),
    request(:account, ["c"]),
    request(:reference, ["a", "b", "c"]),
  ]
}

test "each kind keeps its own latest limit, whatever is set or declared afterward" {
  var rules = BankRules.new(3)
  rules.set_max_keys(:account, 1)
  rules.set_max_keys(:region, 1)
  rules.set_max_keys(:region, 4)
  payer = rules.field("payer")
  for kind in Source.all { _ = rules.look_up(payer, kind, payer_id, :either) }

  var batch = Batch.new(rules, paid_by(["a", "b", "c", "d", "e"]))
  expect (try batch.next_round()).map(each => (each.kind, each.keys.size)) == [
    (:account, 1),
    (:account, 1),
    (:account, 1),
    (:account, 1),
    (:account, 1),
    (:region, 4),
    (:region, 1),
    (:reference, 3),
    (:reference, 2),
  ]
}
