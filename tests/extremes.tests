// Keys, messages and numbers of stages that ordinary examples don't have.
import deferred { Batch, Problem, Verdict }
import ./payments {
  Facts, Payment, PaymentRules, Source, account_id, account_rules, from_accounts, must_exist,
  no_account, request,
}

// Each is one that trimming, folding, normalizing or cutting would confuse with another.
const lookalikes: List<Text> = [
  "",
  " ",
  "a",
  "a ",
  " a",
  "a\n",
  "A",
  "a\u{0}",
  "a\u{0}b",
  "\u{e9}",
  "e\u{301}",
  "1",
  "01",
  "a".repeat(5000),
  "a".repeat(5001),
]

test "keys that look alike are different questions, and an answer is only for its own" {
  var batch = Batch.new(account_rules(), lookalikes.map(account => Payment { account }))
  all = request(Source.accounts, lookalikes)
  expect batch.next_round() == [all]

  known = lookalikes[each(0..lookalikes.size)]
  if each(true, false) {
    batch.answer_exhaustively(all, Map.of_pairs([(known, "eu")]))
  } else {
    for key in lookalikes {
      batch.answer(:accounts, key, if key == known { :found("eu") } else { :missing })
    }
  }

  expect batch.finish() == lookalikes.map(key => {
    if key == known { Verdict<Source>.valid } else { :invalid([no_account(key)], []) }
  })
}

test "any key is asked just as its function returned it" (account: Text) {
  var batch = Batch.new(account_rules(), [Payment { account }])
  expect batch.next_round() == [request(:accounts, [account])]
}

fn objects(_payment: Payment, message: Str) -> Text? { message }
fn objects_to_facts(_payment: Payment, _found: Facts, message: Str) -> Text? { message }

test "an objection counts whatever its message is, and the message is kept as it is" {
  message = lookalikes[each(0..lookalikes.size)]
  var rules = PaymentRules.new(100)
  local = rules.field("local", [objects(_, message)])
  facts = rules.check(rules.field("facts"), objects_to_facts(_, _, message))
  present = rules.look_up(rules.field("present"), :accounts, account_id, :present(message))
  absent = rules.look_up(rules.field("absent"), :references, account_id, :absent(message))
  for stage in [local, facts, present, absent] {
    _ = rules.look_up(stage, :regions, account_id, :either)
  }

  var batch = Batch.new(rules, from_accounts(["AC-1"]))
  expect batch.next_round() == [request(:accounts, ["AC-1"]), request(:references, ["AC-1"])]
  batch.answer(:accounts, "AC-1", :missing)
  batch.answer(:references, "AC-1", :found("yesterday"))
  expect batch.next_round() is none
  expect batch.finish() == [
    :invalid(
      [
        Problem { field: "local", message },
        Problem { field: "facts", message },
        Problem { field: "present", message, key: "AC-1" },
        Problem { field: "absent", message, key: "AC-1" },
      ],
      [],
    ),
  ]
}

const many = 300

fn numbered(_payment: Payment, _found: Facts, number: Int) -> List<Text> { ["{number}"] }

test "hundreds of fields are all looked up in the first round" {
  var rules = PaymentRules.new(many)
  for n in 0..many {
    _ = rules.look_up(rules.field("field {n}"), :accounts, numbered(_, _, n), must_exist)
  }

  var batch = Batch.new(rules, from_accounts(["AC-1"]))
  all = request(Source.accounts, List.filled_by(many, n => "{n}"))
  expect batch.next_round() == [all]
  batch.answer_exhaustively(all, Map())
  expect batch.finish() == [:invalid(List.filled_by(many, n => no_account("{n}", "field {n}")), [])]
}

fn count_facts(_payment: Payment, found: Facts) -> List<Text> { ["{found.size}"] }

test "a chain of hundreds of lookups takes a round each, and each sees all the earlier facts" {
  var rules = PaymentRules.new(100)
  var last = rules.field("account")
  for _ in 0..many {
    last = rules.look_up(last, :accounts, count_facts, must_exist)
  }

  var batch = Batch.new(rules, from_accounts(["AC-1"]))
  for n in 0..many {
    expect batch.next_round() == [request(:accounts, ["{n}"])]
    batch.answer(:accounts, "{n}", :found("eu"))
  }

  expect batch.next_round() is none
  expect batch.finish() == [:valid]
}
