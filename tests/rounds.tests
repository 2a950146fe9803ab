import deferred { Batch, Need, Problem }
import ./payments {
  Payment, PaymentRules, Source, account_id, failed, from_accounts, no_account, payment_rules,
  request, unanswered,
}

test "answers unlock further rounds, and a shared question is asked once" {
  var batch =
    Batch.new(payment_rules(max_keys: 100), from_accounts(["AC-1", "AC-2", "AC-1", "AC-3", "AC-4"]))
  expect batch.next_round() == [request(:accounts, ["AC-1", "AC-2", "AC-3", "AC-4"])]
  batch.answer(:accounts, "AC-4", :failed("timed out"))
  batch.answer(:accounts, "AC-3", :missing)
  batch.answer(:accounts, "AC-2", :found("eu"))
  batch.answer(:accounts, "AC-1", :found("eu"))
  expect batch.next_round() == [request(:regions, ["eu"])]
  batch.answer(:regions, "eu", :found("Europe"))
  expect batch.next_round() is none
  expect batch.finish() == [
    :valid,
    :valid,
    :valid,
    :invalid([no_account("AC-3")], []),
    :unverifiable([failed(:accounts, "AC-4", "timed out")]),
  ]
}

test "a field that failed its local checks isn't looked up, but the record's other fields are" {
  var batch = Batch.new(payment_rules(max_keys: 100), [
    Payment { account: "oops", references: ["r1", "r2", "r3"] },
  ])
  expect batch.next_round() == [request(:references, ["r1", "r2", "r3"])]
  batch.answer(:references, "r1", :missing)
  batch.answer(:references, "r2", :found("yesterday"))
  batch.answer(:references, "r3", :failed("timed out"))
  expect batch.next_round() is none
  no_prefix = Problem { field: "account", message: "has to start with AC-" }
  used = Problem { field: "references", message: "was already used", key: "r2" }
  expect batch.finish()
    == [:invalid([no_prefix, used], [failed(:references, "r3", "timed out", field: "references")])]
}

test "a lookup that wasn't completed shows nothing, whatever was needed" {
  var rules = PaymentRules.new(100)
  need = each(Need.present("is missing"), :absent("is taken"), :either)
  _ = rules.look_up(rules.field("account"), :accounts, account_id, need)
  var batch = Batch.new(rules, from_accounts(["AC-1", "AC-2"]))
  _ = batch.next_round()
  batch.answer(:accounts, "AC-1", :failed("timed out"))
  expect batch.next_round() is none
  expect batch.finish() == [
    :unverifiable([failed(:accounts, "AC-1", "timed out")]),
    :unverifiable([unanswered(:accounts, "AC-2")]),
  ]
}

test "a late answer unlocks a round of its own" {
  var batch = Batch.new(payment_rules(), from_accounts(["AC-1"]))
  _ = batch.next_round()
  expect batch.next_round() is none
  batch.answer(:accounts, "AC-1", :found("eu"))
  expect batch.next_round() == [request(:regions, ["eu"])]
}

test "finishing early uses the answers so far, and what wasn't asked is a gap" {
  var batch = Batch.new(payment_rules(), from_accounts(["AC-1"]))
  _ = batch.next_round()
  batch.answer(:accounts, "AC-1", :found("eu"))
  expect batch.finish() == [:unverifiable([unanswered(:regions, "eu")])]
}

test "an answer is refused unless its question is open" {
  var batch = Batch.new(payment_rules(), from_accounts(["AC-1"]))
  _ = batch.next_round()
  expect batch.answer(:regions, "AC-1", :missing) fails :not_asked("AC-1")
  batch.answer(:accounts, "AC-1", :missing)
  expect batch.answer(:accounts, "AC-1", :found("eu")) fails :already_answered("AC-1")
  expect batch.finish() == [:invalid([no_account("AC-1")], [])]
}

test "a kind's own limit splits its requests" {
  var rules = payment_rules(max_keys: 100)
  rules.set_max_keys(:accounts, 2)
  payments = ["AC-1", "AC-2", "AC-3"].map(id => Payment { account: id, references: [id] })
  var batch = Batch.new(rules, payments)
  expect batch.next_round() == [
    request(:accounts, ["AC-1", "AC-2"]),
    request(:accounts, ["AC-3"]),
    request(:references, ["AC-1", "AC-2", "AC-3"]),
  ]
}

test "each kind keeps its own latest limit, whatever is set or declared afterward" {
  var rules = PaymentRules.new(3)
  rules.set_max_keys(:accounts, 1)
  rules.set_max_keys(:regions, 1)
  rules.set_max_keys(:regions, 4)
  payer = rules.field("account")
  for kind in Source.all { _ = rules.look_up(payer, kind, account_id, :either) }

  var batch = Batch.new(rules, from_accounts(["AC-1", "AC-2", "AC-3", "AC-4", "AC-5"]))
  expect (try batch.next_round()).map(each => (each.kind, each.keys.size)) == [
    (:accounts, 1),
    (:accounts, 1),
    (:accounts, 1),
    (:accounts, 1),
    (:accounts, 1),
    (:regions, 4),
    (:regions, 1),
    (:references, 3),
    (:references, 2),
  ]
}
