// Stages that check facts, or that follow more than one field.
import deferred { Batch, Problem }
import ./payments {
  Facts, Payment, PaymentRules, account_id, failed, from_accounts, has_prefix, must_exist,
  no_account, owner, payee_id, request,
}

fn payee_format(payment: Payment) -> Text? {
  if payment.payee.is_empty() { "is blank" } else { none }
}

fn is_in_europe(_payment: Payment, found: Facts) -> Text? {
  if found.all(account => account.fact == "eu") { none } else { "is outside Europe" }
}

// Always objects, so that the verdict shows whether it ran and what it saw.
fn list_facts(_payment: Payment, found: Facts) -> Text? {
  found.map(each => "{each.field} {each.kind} {each.key} {each.fact}").join(", ")
}

test "a lookup waits for the local checks of every field that it reads" {
  var rules = PaymentRules.new(100)
  payee = rules.field("payee", [payee_format])
  _ = rules.look_up(rules.field("account"), :accounts, account_id, :either, also_after: [payee])
  var batch =
    Batch.new(rules, [Payment { account: "AC-1", payee: "" }, Payment { account: "AC-3" }])
  expect batch.next_round() == [request(:accounts, ["AC-3"])]
}

test "a check on facts that fails stops the stages that follow it" {
  var rules = PaymentRules.new(100)
  account = rules.look_up(rules.field("account"), :accounts, account_id, must_exist)
  _ = rules.look_up(rules.check(account, is_in_europe), :regions, owner, :either)
  var batch = Batch.new(rules, from_accounts(["AC-1", "AC-2"]))
  _ = batch.next_round()
  batch.answer(:accounts, "AC-1", :found("us"))
  batch.answer(:accounts, "AC-2", :found("eu"))
  expect batch.next_round() == [request(:regions, ["eu"])]
  batch.answer(:regions, "eu", :missing)
  expect batch.finish()
    == [:invalid([Problem { field: "account", message: "is outside Europe" }], []), :valid]
}

test "a check sees the facts of the stages that it follows, once they've all passed" {
  var rules = PaymentRules.new(100)
  payer = rules.look_up(rules.field("account", [has_prefix]), :accounts, account_id, must_exist)
  _ = rules.look_up(payer, :regions, owner, :either)
  payee = rules.look_up(rules.field("payee"), :accounts, payee_id, :either)
  _ = rules.check(payee, list_facts, also_after: [payer, payer])

  pairs = [("AC-1", "AC-2"), ("AC-1", "AC-9"), ("AC-9", "AC-2"), ("AC-1", "AC-8")]
  var batch = Batch.new(rules, pairs.map(((from, to)) => Payment { account: from, payee: to }))
  expect batch.next_round() == [request(:accounts, ["AC-1", "AC-2", "AC-9", "AC-8"])]
  batch.answer(:accounts, "AC-1", :found("eu"))
  batch.answer(:accounts, "AC-2", :found("us"))
  batch.answer(:accounts, "AC-9", :missing)
  batch.answer(:accounts, "AC-8", :failed("timed out"))
  expect batch.next_round() == [request(:regions, ["eu"])]
  batch.answer(:regions, "eu", :found("Europe"))
  expect batch.finish() == [
    :invalid(
      [Problem { field: "payee", message: "account accounts AC-1 eu, payee accounts AC-2 us" }],
      [],
    ),
    :invalid([Problem { field: "payee", message: "account accounts AC-1 eu" }], []),
    :invalid([no_account("AC-9")], []),
    :unverifiable([failed(:accounts, "AC-8", "timed out", field: "payee")]),
  ]
}

test "a stage whose answer is already known doesn't cost a round" {
  var rules = PaymentRules.new(100)
  first = rules.look_up(rules.field("account"), :accounts, account_id, :either)
  again = rules.look_up(first, :accounts, account_id, :either)
  _ = rules.look_up(again, :regions, owner, :either)
  var batch = Batch.new(rules, from_accounts(["AC-1"]))
  _ = batch.next_round()
  batch.answer(:accounts, "AC-1", :found("eu"))
  expect batch.next_round() == [request(:regions, ["eu"])]
}
