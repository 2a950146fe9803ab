// A check that follows no lookup needs no outside data, so it's one of its field's local checks.
import deferred { Batch, Problem }
import ./payments {
  Facts, Payment, PaymentRules, account_id, has_prefix, must_exist, no_account, payee_id, request,
}

fn pair_id(payment: Payment, _found: Facts) -> List<Text> {
  ["{payment.account} to {payment.payee}"]
}

fn is_not_payer(payment: Payment, _found: Facts) -> Text? {
  if payment.payee == payment.account { "is the payer" } else { none }
}

const to_itself = Payment { account: "AC-1", payee: "AC-1" }
const is_the_payer = Problem { field: "payee", message: "is the payer" }

test "a field that fails a check on the record isn't looked up, whichever was declared first" {
  var rules = PaymentRules.new(100)
  payer = rules.field("account", [has_prefix])
  payee = rules.field("payee")
  is_check_first = each(true, false)
  if is_check_first { _ = rules.check(payee, is_not_payer, also_after: [payer]) }
  _ = rules.look_up(payee, :accounts, payee_id, must_exist)
  if not is_check_first { _ = rules.check(payee, is_not_payer, also_after: [payer]) }

  var batch = Batch.new(rules, [to_itself, Payment { account: "AC-1", payee: "AC-2" }])
  expect batch.next_round() == [request(:accounts, ["AC-2"])]
  batch.answer(:accounts, "AC-2", :found("eu"))
  expect batch.next_round() is none
  expect batch.finish() == [:invalid([is_the_payer], []), :valid]
}

test "nor is another field's key that's made from it, though that field's own lookups go on" {
  var rules = PaymentRules.new(100)
  payer = rules.field("account")
  payee = rules.field("payee")
  _ = rules.check(payee, is_not_payer, also_after: [payer])
  _ = rules.look_up(payer, :accounts, account_id, must_exist)
  _ = rules.look_up(payer, :references, pair_id, :either, also_after: [payee])

  var batch = Batch.new(rules, [to_itself])
  expect batch.next_round() == [request(:accounts, ["AC-1"])]
  batch.answer(:accounts, "AC-1", :missing)
  expect batch.finish() == [:invalid([is_the_payer, no_account("AC-1")], [])]
}

test "a check that's held up by another field hasn't failed, so its field is still looked up" {
  var rules = PaymentRules.new(100)
  payee = rules.field("payee")
  _ = rules.check(payee, is_not_payer, also_after: [rules.field("account", [has_prefix])])
  _ = rules.look_up(payee, :accounts, payee_id, :either)
  var batch = Batch.new(rules, [Payment { account: "oops", payee: "oops" }])
  expect batch.next_round() == [request(:accounts, ["oops"])]
}

test "a check that follows a lookup isn't local, and stops only the stages that follow it" {
  var rules = PaymentRules.new(100)
  account = rules.look_up(rules.field("payee"), :accounts, payee_id, :either)
  _ = rules.check(account, is_not_payer)
  _ = rules.look_up(account, :references, pair_id, :either)
  var batch = Batch.new(rules, [to_itself])
  _ = batch.next_round()
  batch.answer(:accounts, "AC-1", :found("eu"))
  expect batch.next_round() == [request(:references, ["AC-1 to AC-1"])]
}
