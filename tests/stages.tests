// Stages that check facts, or that follow more than one field.
import deferred { Batch, Problem }
import ./bank {
  BankRules, Facts, Transfer, no_account, owners, paid_by, payer_format, payer_id, request,
  timed_out,
}

fn payee_format(transfer: Transfer) -> Text? {
  if transfer.payee.is_empty() { "is blank" } else { none }
}

fn payee_id(transfer: Transfer, _found: Facts) -> List<Text> { [transfer.payee] }

fn is_in_europe(_transfer: Transfer, found: Facts) -> Text? {
  if found.all(account => account.fact == "eu") { none } else { "is outside Europe" }
}

// Always objects, so that the verdict shows whether it ran and what it saw.
fn list_facts(_transfer: Transfer, found: Facts) -> Text? {
  found.map(each => "{each.field} {each.kind} {each.key} {each.fact}").join(", ")
}

test "a lookup waits for the local checks of every field that it reads" {
  var rules = BankRules.new(100)
  payee = rules.field("payee", [payee_format])
  _ = rules.look_up(rules.field("payer"), :account, payer_id, :either, also_after: [payee])
  var batch = Batch.new(rules, [Transfer { payer: "ann", payee: "" }, Transfer { payer: "cy" }])
  expect batch.next_round() == [request(:account, ["cy"])]
}

test "a check on facts that fails stops the stages that follow it" {
  var rules = BankRules.new(100)
  account = rules.look_up(rules.field("payer"), :account, payer_id, :present("no such account"))
  _ = rules.look_up(rules.check(account, is_in_europe), :region, owners, :either)
  var batch = Batch.new(rules, paid_by(["ann", "bo"]))
  _ = batch.next_round()
  batch.answer(:account, "ann", :found("us"))
  batch.answer(:account, "bo", :found("eu"))
  expect batch.next_round() == [request(:region, ["eu"])]
  batch.answer(:region, "eu", :missing)
  expect batch.finish()
    == [:invalid([Problem { field: "payer", message: "is outside Europe" }], []), :valid]
}

test "a check sees the facts of the stages that it follows, once they've all passed" {
  var rules = BankRules.new(100)
  payer = rules.look_up(
    rules.field("payer", [payer_format]),
    :account,
    payer_id,
    :present("no such account"),
  )
  _ = rules.look_up(payer, :region, owners, :either)
  payee = rules.look_up(rules.field("payee"), :account, payee_id, :either)
  _ = rules.check(payee, list_facts, also_after: [payer, payer])

  pairs = [("ann", "bo"), ("ann", "gone"), ("gone", "bo"), ("ann", "slow")]
  var batch = Batch.new(rules, pairs.map(((from, to)) => Transfer { payer: from, payee: to }))
  expect batch.next_round() == [request(:account, ["ann", "bo", "gone", "slow"])]
  batch.answer(:account, "ann", :found("eu"))
  batch.answer(:account, "bo", :found("us"))
  batch.answer(:account, "gone", :missing)
  batch.answer(:account, "slow", :failed("timed out"))
  expect batch.next_round() == [request(:region, ["eu"])]
  batch.answer(:region, "eu", :found("EUR"))
  expect batch.finish() == [
    :invalid(
      [Problem { field: "payee", message: "payer account ann eu, payee account bo us" }],
      [],
    ),
    :invalid([Problem { field: "payee", message: "payer account ann eu" }], []),
    :invalid([no_account("payer", "gone")], []),
    :unverifiable([timed_out("payee", :account, "slow")]),
  ]
}

test "a stage whose answer is already known doesn't cost a round" {
  var rules = BankRules.new(100)
  first = rules.look_up(rules.field("payer"), :account, payer_id, :either)
  again = rules.look_up(first, :account, payer_id, :either)
  _ = rules.look_up(again, :region, owners, :either)
  var batch = Batch.new(rules, paid_by(["ann"]))
  _ = batch.next_round()
  batch.answer(:account, "ann", :found("eu"))
  expect batch.next_round() == [request(:region, ["eu"])]
}
