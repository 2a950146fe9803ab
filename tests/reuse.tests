// Which known answers a batch uses.
import deferred { Batch, Problem }
import ./payments {
  Payment, Row, ac1_in_eu, batch_at, from_accounts, known_of, listed, no_account, payment_rules,
  request, unanswered,
}

test "a batch asks nothing while its answers are within their age" {
  var batch = batch_at(each(1050, 1100), from_accounts(["AC-1"]), known_of(ac1_in_eu))
  expect batch.next_round() is none
  expect batch.finish() == [:valid]
}

test "an answer that's too old, or dated after the batch, is asked again and never stands in" {
  var batch = batch_at(each(999, 1101), from_accounts(["AC-1"]), known_of(ac1_in_eu))
  expect batch.next_round() == [request(:accounts, ["AC-1"])]
  expect batch.finish() == [:unverifiable([unanswered(:accounts, "AC-1")])]
}

const both_missing: List<Row> = [
  (:accounts, "AC-9", :missing, 1000),
  (:references, "r1", :missing, 1000),
]

test "a missing answer with no age isn't reused, even at its own time" {
  var batch =
    batch_at(1000, [Payment { account: "AC-9", references: ["r1"] }], known_of(both_missing))
  expect batch.next_round() == [request(:references, ["r1"])]
}

test "missing answers have their own age" {
  var in_time = batch_at(1010, from_accounts(["AC-9"]), known_of(both_missing))
  expect in_time.next_round() is none
  expect in_time.finish() == [:invalid([no_account("AC-9")], [])]

  var too_late = batch_at(1011, from_accounts(["AC-9"]), known_of(both_missing))
  expect too_late.next_round() == [request(:accounts, ["AC-9"])]
}

test "setting an age again replaces it, and leaves the others alone" {
  var rules = payment_rules()
  rules.set_max_missing_age(:accounts, 0)
  rules.set_max_found_age(:regions, 0)
  known = known_of(ac1_in_eu + [(:accounts, "AC-9", :missing, 1050)])
  var batch = Batch.with_known(rules, from_accounts(["AC-9", "AC-1"]), known, 1051)
  expect batch.next_round() == [request(:accounts, ["AC-9"]), request(:regions, ["eu"])]
}

test "requests are filled without the known questions, which can't be answered" {
  known =
    known_of([(:accounts, "AC-2", :found("eu"), 1000), (:accounts, "AC-4", :found("eu"), 1000)])
  var batch = batch_at(1000, from_accounts(["AC-1", "AC-2", "AC-3", "AC-4", "AC-5"]), known)
  expect batch.next_round() == [
    request(:accounts, ["AC-1", "AC-3"]),
    request(:accounts, ["AC-5"]),
    request(:regions, ["eu"]),
  ]

  expect batch.answer(:accounts, "AC-2", :found("eu")) fails :not_asked("AC-2")
  expect batch.answer_failed(request(:accounts, ["AC-2"]), "down") fails :not_asked("AC-2")
  expect batch.answer_exhaustively(request(:accounts, ["AC-2"]), Map()) fails :not_asked("AC-2")
}

test "known answers count without a round, but don't get past a local check" {
  rows: List<Row> = [
    (:accounts, "AC-1", :found("eu"), 1000),
    (:accounts, "AC-2", :found("asia"), 1000),
    (:accounts, "oops", :missing, 1000),
    (:regions, "eu", :found("Europe"), 1000),
  ]

  payments = from_accounts(["oops", "AC-1", "AC-2"])
  verdicts = batch_at(1000, payments, known_of(rows)).finish()
  expect verdicts == [
    :invalid([Problem { field: "account", message: "has to start with AC-" }], []),
    :valid,
    :unverifiable([unanswered(:regions, "asia")]),
  ]

  (judged, known) = batch_at(1000, payments, known_of(rows)).finish_with_known()
  expect judged.map(pair => pair.0) == payments and judged.map(pair => pair.1) == verdicts
  expect listed(known) == rows
}
