// Keeping known answers in a field, and changing them while a batch has them.
import deferred { Batch, Finding, Found, Known, Rules, Verdict }
import ./payments {
  Payment, PaymentBatch, Row, Source, from_accounts, known_of, listed, no_account, request,
}

fn account_id(payment: Payment, _found: [Found<Source, Text>]) -> List<Text> { [payment.account] }

fn account_rules() -> Rules<Payment, Source, Text> {
  var rules = Rules<Payment, Source, Text>.new(max_keys: 100)
  rules.set_max_found_age(:accounts, 600)
  _ = rules.look_up(rules.field("account"), :accounts, account_id, :present("doesn't exist"))
  rules
}

// Keeps its known answers as README.md advises.
type Service { store: Known<Source, Text> }

fn Service.new(rows: [Row]) -> Service { Service { store: known_of(rows) } }

fn Service.start(edit self, accounts: [Str], now: Int) -> PaymentBatch {
  Batch.with_known(account_rules(), from_accounts(accounts), replace(edit @store, Known.new()), now)
}

fn Service.finish(edit self, take batch: PaymentBatch) -> List<Verdict<Source>> {
  (judged, known) = batch.finish_with_known()
  @store = known
  judged.map(pair => pair.1)
}

fn Service.rows(self) -> List<Row>? { listed(@store) }

const ac1: Row = (:accounts, "AC-1", :found("eu"), 1000)

test "an answer that's forgotten while a batch runs is asked again by the next" {
  var service = Service.new([ac1])
  var first = service.start(["AC-2"], 1010)
  expect first.next_round() == [request(:accounts, ["AC-2"])]
  service.store.forget(:accounts, "AC-1")
  first.answer(:accounts, "AC-2", :found("eu"))
  expect service.finish(first) == [:valid]

  var second = service.start(["AC-1", "AC-2"], 1020)
  expect second.next_round() == [request(:accounts, ["AC-1"])]
  second.answer(:accounts, "AC-1", :missing)
  expect service.finish(second) == [no_account("AC-1"), :valid]
}

// There are few questions and times, so that events often concern the same answer.
type Word = a | b | c
type Time = Int where 0 <= it <= 3

type Change = add(Source, Word, Word?, Time) | forget(Source, Word) | drop_before(Time)

// A batch has every Word as an account. A reply that's none is a lookup that fails.
data Turn { before: List<Change>, now: Time, during: List<Change>, replies: [Finding<Text>?; 3] }

fn finding_of(fact: Word?) -> Finding<Text> {
  if fact is some(word) { :found(word.name) } else { :missing }
}

fn Service.change(edit self, change: Change) {
  match change {
    :add(kind, key, fact, time) => @store.add(kind, key.name, finding_of(fact), time)
    :forget(kind, key) => @store.forget(kind, key.name)
    :drop_before(time) => @store.drop_before(time)
  }
}

// The model is a plain list, in which every change takes effect at once.
type Model { rows: List<Row> = [] }

fn Model.put(edit self, take new: Row) {
  @rows.retain(row => row.0 != new.0 or row.1 != new.1)
  @rows.push(new)
  @rows.sort_by(row => (Int(row.0), row.1[..]))
}

fn Model.change(edit self, change: Change) {
  match change {
    :add(kind, key, fact, time) => @put((kind, key.name, finding_of(fact), time))
    :forget(kind, key) => @rows.retain(row => row.0 != kind or row.1 != key.name)
    :drop_before(time) => @rows.retain(row => row.3 >= time)
  }
}

fn Model.has_usable(self, key: Word, now: Time) -> Bool {
  @rows.any(row => row.0 == :accounts and row.1 == key.name and row.2 is :found(_) and row.3 <= now)
}

test "changes during a batch count as made just after it, and it doesn't see them" (
  turns: List<Turn>,
) {
  var service = Service.new([]), model = Model {}
  for turn in turns {
    for change in turn.before {
      service.change(change)
      model.change(change)
    }

    var batch = service.start(Word.all.map(word => word.name), turn.now)
    for change in turn.during { service.change(change) }

    asked = Word.all.filter(word => not model.has_usable(word, turn.now))
    expect (batch.next_round() else []).flat_map(each => each.keys) == asked.map(word => "{word}")
    for word in asked {
      reply = turn.replies[Int(word)]
      batch.answer(:accounts, word.name, match reply {
        some(:found(fact)) => :found(fact)
        some(:missing) => :missing
        none => :failed("down")
      })

      if reply is some(finding) { model.put((:accounts, word.name, finding, turn.now)) }
    }

    _ = service.finish(batch)
    for change in turn.during { model.change(change) }
    expect service.rows() == model.rows
  }
}
