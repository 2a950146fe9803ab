// A check that follows no lookup needs no outside data, so it's one of its field's local checks.
import deferred { Batch, Problem }
import ./bank { BankRules, Facts, Transfer, no_account, payer_format, payer_id, request }

fn payee_id(transfer: Transfer, _found: Facts) -> List<Text> { [transfer.payee] }

fn pair_id(transfer: Transfer, _found: Facts) -> List<Text> {
  ["{transfer.payer} to {transfer.payee}"]
}

fn is_not_payer(transfer: Transfer, _found: Facts) -> Text? {
  if transfer.payee == transfer.payer { "is the payer" } else { none }
}

const to_herself = Transfer { payer: "ann", payee: "ann" }
const is_the_payer = Problem { field: "payee", message: "is the payer" }

test "a field that fails a check on the record isn't looked up, whichever was declared first" {
  var rules = BankRules.new(100)
  payer = rules.field("payer", [payer_format])
  payee = rules.field("payee")
  is_check_first = each(true, false)
  if is_check_first { _ = rules.check(payee, is_not_payer, also_after: [payer]) }
  _ = rules.look_up(payee, :account, payee_id, :present("no such account"))
  if not is_check_first { _ = rules.check(payee, is_not_payer, also_after: [payer]) }

  var batch = Batch.new(rules, [to_herself, Transfer { payer: "ann", payee: "bo" }])
  expect batch.next_round() == [request(:account, ["bo"])]
  batch.answer(:account, "bo", :found("eu"))
  expect batch.next_round() is none
  expect batch.finish() == [:invalid([is_the_payer], []), :valid]
}

test "nor is another field's key that's made from it, though that field's own lookups go on" {
  var rules = BankRules.new(100)
  payer = rules.field("payer")
  payee = rules.field("payee")
  _ = rules.check(payee, is_not_payer, also_after: [payer])
  _ = rules.look_up(payer, :account, payer_id, :present("no such account"))
  _ = rules.look_up(payer, :reference, pair_id, :either, also_after: [payee])

  var batch = Batch.new(rules, [to_herself])
  expect batch.next_round() == [request(:account, ["ann"])]
  batch.answer(:account, "ann", :missing)
  expect batch.finish() == [:invalid([is_the_payer, no_account("payer", "ann")], [])]
}

test "a check that's held up by another field hasn't failed, so its field is still looked up" {
  var rules = BankRules.new(100)
  payee = rules.field("payee")
  _ = rules.check(payee, is_not_payer, also_after: [rules.field("payer", [payer_format])])
  _ = rules.look_up(payee, :account, payee_id, :either)
  var batch = Batch.new(rules, [Transfer { payer: "", payee: "" }])
  expect batch.next_round() == [request(:account, [""])]
}

test "a check that follows a lookup isn't local, and stops only the stages that follow it" {
  var rules = BankRules.new(100)
  account = rules.look_up(rules.field("payee"), :account, payee_id, :either)
  _ = rules.check(account, is_not_payer)
  _ = rules.look_up(account, :reference, pair_id, :either)
  var batch = Batch.new(rules, [to_herself])
  _ = batch.next_round()
  batch.answer(:account, "ann", :found("eu"))
  expect batch.next_round() == [request(:reference, ["ann to ann"])]
}
