// What a batch hands on to the next.
import deferred { Batch, Found, Known, Rules }
import ./payments {
  Payment, Source, Stub, ac1_in_eu, batch_at, failed, from_accounts, known_of, listed, no_account,
  payment_rules, request, unanswered,
}

const ac1 = Payment { account: "AC-1" }

test "a retry asks only what failed, and what has no age" {
  first = Payment { account: "AC-1", references: ["r1"] }
  second = Payment { account: "AC-2", references: ["r2"] }
  var batch = batch_at(1000, [first, second], Known.new())
  expect batch.next_round()
    == [request(:accounts, ["AC-1", "AC-2"]), request(:references, ["r1", "r2"])]
  batch.answer(:accounts, "AC-1", :found("eu"))
  batch.answer(:accounts, "AC-2", :found("asia"))
  batch.answer_exhaustively(request(:references, ["r1", "r2"]), Map())
  expect batch.next_round() == [request(:regions, ["eu", "asia"])]
  batch.answer(:regions, "eu", :found("Europe"))
  batch.answer(:regions, "asia", :failed("down"))
  (judged, known) = batch.finish_with_known()
  expect judged == [(first, :valid), (second, :unverifiable([failed(:regions, "asia", "down")]))]
  expect listed(known) == [
    (:accounts, "AC-1", :found("eu"), 1000),
    (:accounts, "AC-2", :found("asia"), 1000),
    (:regions, "eu", :found("Europe"), 1000),
    (:references, "r1", :missing, 1000),
    (:references, "r2", :missing, 1000),
  ]

  var retry = batch_at(1010, [second], known)
  expect retry.next_round() == [request(:regions, ["asia"]), request(:references, ["r2"])]
  retry.answer(:regions, "asia", :found("Asia"))
  retry.answer(:references, "r2", :missing)
  expect retry.next_round() is none
  (retried, known_after) = retry.finish_with_known()
  expect retried == [(second, :valid)]
  expect listed(known_after) == [
    (:accounts, "AC-1", :found("eu"), 1000),
    (:accounts, "AC-2", :found("asia"), 1000),
    (:regions, "asia", :found("Asia"), 1010),
    (:regions, "eu", :found("Europe"), 1000),
    (:references, "r1", :missing, 1000),
    (:references, "r2", :missing, 1010),
  ]
}

test "an answer doesn't get younger by being used" {
  var in_time = batch_at(1100, [ac1], known_of(ac1_in_eu))
  expect in_time.next_round() is none
  (judged, known) = in_time.finish_with_known()
  expect judged == [(ac1, :valid)]

  var too_late = batch_at(1101, [ac1], known)
  expect too_late.next_round() == [request(:accounts, ["AC-1"])]
  too_late.answer(:accounts, "AC-1", :found("eu"))
  expect too_late.next_round() is none
  (judged_again, renewed) = too_late.finish_with_known()
  expect judged_again == [(ac1, :valid)]
  expect listed(renewed) == [(:accounts, "AC-1", :found("eu"), 1101), ac1_in_eu[1]]
}

test "a lookup that fails or gets no answer is a gap, and leaves the old answer as it was" {
  has_failed = each(true, false)
  var batch = batch_at(1101, [ac1], known_of(ac1_in_eu))
  expect batch.next_round() == [request(:accounts, ["AC-1"])]
  if has_failed { batch.answer(:accounts, "AC-1", :failed("down")) }
  (judged, known) = batch.finish_with_known()
  gap = if has_failed { failed(:accounts, "AC-1", "down") } else { unanswered(:accounts, "AC-1") }
  expect judged == [(ac1, :unverifiable([gap]))]
  expect listed(known) == ac1_in_eu
}

test "a new answer replaces the old one, even if that's dated later" {
  now = each(1101, 999)
  var batch = batch_at(now, [ac1], known_of(ac1_in_eu))
  expect batch.next_round() == [request(:accounts, ["AC-1"])]
  batch.answer(:accounts, "AC-1", :missing)
  (judged, known) = batch.finish_with_known()
  expect judged == [(ac1, :invalid([no_account("AC-1")], []))]
  expect listed(known) == [(:accounts, "AC-1", :missing, now), ac1_in_eu[1]]
}

test "a batch that's started without known answers has the time 0" {
  var batch = Batch.new(payment_rules(), from_accounts(["AC-1"]))
  expect batch.next_round() == [request(:accounts, ["AC-1"])]
  batch.answer(:accounts, "AC-1", :found("eu"))
  expect listed(batch.finish_with_known().1) == [(:accounts, "AC-1", :found("eu"), 0)]
}

unique type Voucher { code: Text }

fn voucher_code(voucher: Voucher, _found: [Found<Source, Stub>]) -> List<Text> { [voucher.code] }

test "records and facts that can't be copied are handed on too" {
  var rules = Rules<Voucher, Source, Stub>.new(max_keys: 2)
  rules.set_max_found_age(:references, 5)
  _ = rules.look_up(rules.field("code"), :references, voucher_code, :present("is unknown"))
  var known = Known<Source, Stub>.new()
  known.add(:references, "a", :found(Stub { cents: 100 }), 1)

  var batch = Batch.with_known(rules, [Voucher { code: "a" }, Voucher { code: "b" }], known, 2)
  expect batch.next_round() == [request(:references, ["b"])]
  batch.answer(:references, "b", :found(Stub { cents: 200 }))
  (judged, learned) = batch.finish_with_known()
  expect learned.get(:references, "b")?.finding is some(:found(Stub { cents: 200 }))

  var vouchers = List<Voucher>()
  for (voucher, _) in take judged { vouchers.push(voucher) }
  (judged_again, handed_on) = Batch.with_known(rules, vouchers, learned, 6).finish_with_known()
  expect judged_again.map(((voucher, verdict)) => "{voucher.code} {verdict}")
    == ["a valid", "b valid"]

  var kept = take handed_on
  kept.drop_before(2)
  expect kept.answers.map((lookup, _) => lookup.key) == ["b"]
  kept.forget(:references, "b")
  expect kept.answers.is_empty()
}
