// Keeping known answers in a field, and changing them while a batch has them.
import deferred { Batch, DuplicateField, Finding, Known, KnownStore, LoanError, Verdict }
import tasks
import ./payments {
  PaymentBatch, Row, Source, Stub, account_rules, from_accounts, known_of, listed, no_account,
  request,
}

// Keeps its known answers as docs/known-answers.md advises.
type Service { store: KnownStore<Source, Text> }

fn Service.new(rows: [Row]) -> Service { Service { store: KnownStore.new(known_of(rows)) } }

fn Service.start(edit self, accounts: [Str], now: Int) -> PaymentBatch {
  Batch.with_known(account_rules(), from_accounts(accounts), @store.lend(), now)
}

fn Service.finish(edit self, take batch: PaymentBatch) -> List<Verdict<Source>> {
  (judged, known) = batch.finish_with_known()
  @store.take_back(known)
  judged.map(pair => pair.1)
}

fn Service.rows(self) -> List<Row>? { listed(try @store.known) }

const ac1: Row = (:accounts, "AC-1", :found("eu"), 1000)

test "an answer that's forgotten while a batch runs is asked again by the next" {
  var service = Service.new([ac1])
  var first = service.start(["AC-2"], 1010)
  expect first.next_round() == [request(:accounts, ["AC-2"])]
  service.store.forget(:accounts, "AC-1")
  if each(false, true) { expect service.start(["AC-1"], 1010) fails :already_lent }
  first.answer(:accounts, "AC-2", :found("eu"))
  expect service.finish(first) == [:valid]

  var second = service.start(["AC-1", "AC-2"], 1020)
  expect second.next_round() == [request(:accounts, ["AC-1"])]
  second.answer(:accounts, "AC-1", :missing)
  expect service.finish(second) == [:invalid([no_account("AC-1")], []), :valid]
}

test "changes apply in order, after the batch's own answers" {
  var service = Service.new([ac1, (:accounts, "AC-3", :found("eu"), 900)])
  var batch = service.start(["AC-1", "AC-2"], 1010)
  expect batch.next_round() == [request(:accounts, ["AC-2"])]
  service.store.forget(:accounts, "AC-1")
  service.store.forget(:accounts, "AC-2")
  service.store.drop_before(950)
  service.store.add(:accounts, "AC-4", :missing, 940)
  expect service.store.known is none
  batch.answer(:accounts, "AC-2", :found("eu"))
  expect service.finish(batch) == [:valid, :valid]
  expect service.rows() == [(:accounts, "AC-4", :missing, 940)]
}

test "writing off a loan keeps just what was added meanwhile, and does nothing at other times" {
  var service = Service.new([ac1])
  service.store.write_off()
  expect service.rows() == [ac1]

  _ = service.start(["AC-1"], 1010).finish()
  service.store.add(:accounts, "AC-2", :missing, 1011)
  service.store.add(:accounts, "AC-3", :missing, 1012)
  service.store.forget(:accounts, "AC-2")
  service.store.write_off()
  expect service.rows() == [(:accounts, "AC-3", :missing, 1012)]

  var next = service.start(["AC-1"], 1020)
  expect next.next_round() == [request(:accounts, ["AC-1"])]
}

test "a batch that was written off can't bring a forgotten answer back, even during another loan" {
  var service = Service.new([ac1])
  late = service.start(["AC-1"], 1010)
  service.store.forget(:accounts, "AC-1")
  service.store.write_off()
  if each(false, true) {
    expect service.finish(late) fails :not_lent
  } else {
    current = service.start(["AC-2"], 1020)
    expect service.finish(late) fails :not_lent
    _ = service.finish(current)
  }

  expect service.rows() == []
}

test "answers that were never lent are refused, and the loan goes on" {
  var store = KnownStore.new(known_of([ac1]))
  lent = store.lend()
  store.forget(:accounts, "AC-1")
  expect store.take_back(known_of([ac1])) fails :not_lent
  store.take_back(lent)
  expect listed(try store.known) == []
}

test "a fact that can't be copied can be added during a loan" {
  var store = KnownStore.new(Known<Source, Stub>.new())
  lent = store.lend()
  store.add(:references, "a", :found(Stub { cents: 100 }), 1)
  store.take_back(lent)
  expect (try store.known).get(:references, "a")?.finding is some(:found(Stub { cents: 100 }))
}

// There are few questions and times, so that events often concern the same answer.
type Word = a | b | c
type Time = Int where 0 <= it <= 3

type Change = add(Source, Word, Word?, Time) | forget(Source, Word) | drop_before(Time)

// A batch has every Word as an account. A reply that's none is a lookup that fails.
data Turn { before: List<Change>, now: Time, during: List<Change>, replies: [Finding<Text>?; 3] }

fn finding_of(fact: Word?) -> Finding<Text> {
  if fact is some(word) { :found(word.name) } else { :missing }
}

fn Service.change(edit self, change: Change) {
  match change {
    :add(kind, key, fact, time) => @store.add(kind, key.name, finding_of(fact), time)
    :forget(kind, key) => @store.forget(kind, key.name)
    :drop_before(time) => @store.drop_before(time)
  }
}

// The model is a plain list, in which every change takes effect at once.
type Model { rows: List<Row> = [] }

fn Model.put(edit self, take new: Row) {
  @rows.retain(row => row.0 != new.0 or row.1 != new.1)
  @rows.push(new)
  @rows.sort_by(row => (Int(row.0), row.1[..]))
}

fn Model.change(edit self, change: Change) {
  match change {
    :add(kind, key, fact, time) => @put((kind, key.name, finding_of(fact), time))
    :forget(kind, key) => @rows.retain(row => row.0 != kind or row.1 != key.name)
    :drop_before(time) => @rows.retain(row => row.3 >= time)
  }
}

fn Model.has_usable(self, key: Word, now: Time) -> Bool {
  @rows.any(row => row.0 == :accounts and row.1 == key.name and row.2 is :found(_) and row.3 <= now)
}

test "changes during a batch count as made just after it, and it doesn't see them" (
  turns: List<Turn>,
) {
  var service = Service.new([]), model = Model {}
  for turn in turns {
    for change in turn.before {
      service.change(change)
      model.change(change)
    }

    var batch = service.start(Word.all.map(word => word.name), turn.now)
    for change in turn.during { service.change(change) }

    asked = Word.all.filter(word => not model.has_usable(word, turn.now))
    expect (batch.next_round() else []).flat_map(each => each.keys) == asked.map(word => "{word}")
    for word in asked {
      reply = turn.replies[Int(word)]
      batch.answer(:accounts, word.name, match reply {
        some(:found(fact)) => :found(fact)
        some(:missing) => :missing
        none => :failed("down")
      })

      if reply is some(finding) { model.put((:accounts, word.name, finding, turn.now)) }
    }

    _ = service.finish(batch)
    for change in turn.during { model.change(change) }
    expect service.rows() == model.rows
  }
}

// A bank whose tasks validate payments and close accounts at the same time.
shared port Bank = Accounts { start, finish, close, is_closed }

type Accounts { service: Service, closed: Set<Text> = Set() }

fn Accounts.start(edit self) -> PaymentBatch fails DuplicateField | LoanError {
  @service.start(["AC-1", "AC-2"], 1010)
}

fn Accounts.finish(edit self, take batch: PaymentBatch) -> List<Verdict<Source>> fails LoanError {
  @service.finish(batch)
}

fn Accounts.is_closed(self, account: Str) -> Bool { @closed.has(account) }

fn Accounts.close(edit self, account: Str) {
  @closed.add(account)
  @service.store.forget(:accounts, account)
}

// Returns none if another batch has the known answers.
fn validate_slowly() -> List<Verdict<Source>>? {
  var batch = Bank.start() catch :already_lent { return none }
  for each in batch.next_round() else [] {
    for key in each.keys {
      batch.answer(each.kind, key, if Bank.is_closed(key) { :missing } else { :found("eu") })
    }
  }

  _ = tasks.sleep(1500ms)
  Bank.finish(batch)
}

test "closed accounts are invalid afterward, however batches overlap with closing them"
    with Bank = Accounts { service: Service.new([ac1]) } {
  starts = [each(0..4), each(0..4), each(0..4), each(0..4)]
  _ = tasks.map_index(starts.size, task => {
    _ = tasks.sleep(1s * starts[task])
    if task < 2 { Bank.close("AC-{task + 1}") } else { _ = validate_slowly() }
  })

  expect validate_slowly()
    == [:invalid([no_account("AC-1")], []), :invalid([no_account("AC-2")], [])]
}
