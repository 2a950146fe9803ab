// Whole stories in which the order of the keys, the replies or the changes decides what happens.
import deferred { Batch, Known, KnownStore, Problem }
import ./payments {
  Facts, Payment, PaymentBatch, PaymentRules, Source, failed, from_accounts, known_of, listed,
  must_exist, no_account, owner, request,
}

// One payment can name several accounts, with spaces between them.
fn account_ids(payment: Payment, _found: Facts) -> List<Text> {
  payment.account.words().map(id => copy id)
}

// Starts a batch in which each account has to exist, and then its region.
fn start(accounts: [Str], take known: Known<Source, Text>, now: Int) -> PaymentBatch {
  var rules = PaymentRules.new(max_keys: 2)
  rules.set_max_found_age(:accounts, 600)
  rules.set_max_missing_age(:accounts, 60)
  exists = rules.look_up(rules.field("account"), :accounts, account_ids, must_exist)
  _ = rules.look_up(exists, :regions, owner, :present("is in an unknown region"))
  Batch.with_known(rules, from_accounts(accounts), known, now)
}

test "a key that a stage returns twice is asked once, and reported twice" {
  var batch = start(["AC-9 AC-2 AC-9 AC-2"], Known.new(), 1000)
  expect batch.next_round() == [request(:accounts, ["AC-9", "AC-2"])]
  batch.answer(:accounts, "AC-9", :missing)
  batch.answer(:accounts, "AC-2", :failed("down"))
  expect batch.next_round() is none

  problem = Problem { field: "account", message: "doesn't exist", key: "AC-9" }
  down = failed(:accounts, "AC-2", "down")
  expect batch.finish() == [:invalid([problem, problem], [down, down])]
}

test "a failure keeps its first reason" {
  var batch = start(["AC-1", "AC-2"], Known.new(), 1000)
  both = request(Source.accounts, ["AC-1", "AC-2"])
  expect batch.next_round() == [both]
  batch.answer(:accounts, "AC-1", :failed("refused"))
  batch.answer_failed(both, "timed out")
  batch.answer_failed(both, "down")
  expect batch.answer(:accounts, "AC-2", :found("eu")) fails :already_answered("AC-2")
  expect batch.finish() == [
    :unverifiable([failed(:accounts, "AC-1", "refused")]),
    :unverifiable([failed(:accounts, "AC-2", "timed out")]),
  ]
}

test "keys are in the records' order, and not the replies'" {
  var batch = start(["AC-1", "AC-2", "AC-3"], Known.new(), 1000)
  expect batch.next_round() == [request(:accounts, ["AC-1", "AC-2"]), request(:accounts, ["AC-3"])]
  batch.answer(:accounts, "AC-3", :found("asia"))
  batch.answer(:accounts, "AC-1", :found("eu"))
  expect batch.next_round() == [request(:regions, ["eu", "asia"])]
  batch.answer(:regions, "eu", :found("Europe"))
  batch.answer(:regions, "asia", :found("Asia"))
  batch.answer(:accounts, "AC-2", :found("eu"))
  expect batch.next_round() is none
  expect batch.finish() == [:valid, :valid, :valid]
}

test "a reply that was cut short is remembered until it's forgotten" {
  var first = start(["AC-1", "AC-2"], Known.new(), 1000)
  both = request(Source.accounts, ["AC-1", "AC-2"])
  expect first.next_round() == [both]
  first.answer_exhaustively(both, Map.of_pairs([("AC-1", "eu")]))
  (_, known) = first.finish_with_known()
  expect listed(known)
    == [(:accounts, "AC-1", :found("eu"), 1000), (:accounts, "AC-2", :missing, 1000)]

  var second = start(["AC-2"], known, 1060)
  expect second.next_round() is none
  (judged, handed_on) = second.finish_with_known()
  expect judged.map(pair => pair.1) == [:invalid([no_account("AC-2")], [])]

  var corrected = take handed_on
  corrected.forget(:accounts, "AC-2")
  var third = start(["AC-2"], corrected, 1060)
  expect third.next_round() == [request(:accounts, ["AC-2"])]
}

test "what's added during a loan replaces the batch's own newer answer" {
  var store = KnownStore.new(known_of([]))
  var first = start(["AC-1"], store.lend(), 1000)
  expect first.next_round() == [request(:accounts, ["AC-1"])]
  store.add(:accounts, "AC-1", :missing, 990)
  first.answer(:accounts, "AC-1", :found("eu"))
  expect first.next_round() == [request(:regions, ["eu"])]
  first.answer(:regions, "eu", :found("Europe"))
  (judged, known) = first.finish_with_known()
  expect judged.map(pair => pair.1) == [:valid]
  store.take_back(known)
  expect listed(try store.known)
    == [(:accounts, "AC-1", :missing, 990), (:regions, "eu", :found("Europe"), 1000)]

  var second = start(["AC-1"], store.lend(), 1010)
  expect second.next_round() is none
  expect second.finish() == [:invalid([no_account("AC-1")], [])]
}

test "a drop waits through a write-off" {
  var store = KnownStore.new(known_of([(:accounts, "AC-1", :found("eu"), 1000)]))
  _ = store.lend()
  store.add(:accounts, "AC-2", :found("eu"), 900)
  store.add(:accounts, "AC-3", :found("eu"), 950)
  store.drop_before(950)
  store.add(:accounts, "AC-4", :missing, 800)
  store.write_off()
  store.write_off()
  expect listed(try store.known)
    == [(:accounts, "AC-3", :found("eu"), 950), (:accounts, "AC-4", :missing, 800)]
}
