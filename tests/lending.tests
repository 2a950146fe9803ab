// Keeping known answers in a field, and changing them while a batch has them.
import deferred { Batch, Found, Known, Rules, Verdict }
import ./payments {
  Payment, PaymentBatch, Row, Source, from_accounts, known_of, listed, no_account, request,
}

fn account_id(payment: Payment, _found: [Found<Source, Text>]) -> List<Text> { [payment.account] }

fn account_rules() -> Rules<Payment, Source, Text> {
  var rules = Rules<Payment, Source, Text>.new(max_keys: 100)
  rules.set_max_found_age(:accounts, 600)
  _ = rules.look_up(rules.field("account"), :accounts, account_id, :present("doesn't exist"))
  rules
}

// Keeps its known answers as README.md advises.
type Service { store: Known<Source, Text> }

fn Service.new(rows: [Row]) -> Service { Service { store: known_of(rows) } }

fn Service.start(edit self, accounts: [Str], now: Int) -> PaymentBatch {
  Batch.with_known(account_rules(), from_accounts(accounts), replace(edit @store, Known.new()), now)
}

fn Service.finish(edit self, take batch: PaymentBatch) -> List<Verdict<Source>> {
  (judged, known) = batch.finish_with_known()
  @store = known
  judged.map(pair => pair.1)
}

fn Service.rows(self) -> List<Row>? { listed(@store) }

const ac1: Row = (:accounts, "AC-1", :found("eu"), 1000)

test "an answer that's forgotten while a batch runs is asked again by the next" {
  var service = Service.new([ac1])
  var first = service.start(["AC-2"], 1010)
  expect first.next_round() == [request(:accounts, ["AC-2"])]
  service.store.forget(:accounts, "AC-1")
  first.answer(:accounts, "AC-2", :found("eu"))
  expect service.finish(first) == [:valid]

  var second = service.start(["AC-1", "AC-2"], 1020)
  expect second.next_round() == [request(:accounts, ["AC-1"])]
  second.answer(:accounts, "AC-1", :missing)
  expect service.finish(second) == [no_account("AC-1"), :valid]
}
