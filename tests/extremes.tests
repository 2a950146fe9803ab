// Keys, messages and numbers of stages that ordinary examples don't have.
import deferred { Batch, Problem, Verdict }
import ./bank { BankRules, Facts, Source, Transfer, no_account, paid_by, payer_id, request }

// Each is one that trimming, folding, normalizing or cutting would confuse with another.
const lookalikes: List<Text> = [
  "",
  " ",
  "a",
  "a ",
  " a",
  "a\n",
  "A",
  "a\u{0}",
  "a\u{0}b",
  "\u{e9}",
  "e\u{301}",
  "1",
  "01",
  "a".repeat(5000),
  "a".repeat(5001),
]

fn account_rules() -> BankRules {
  var rules = BankRules.new(Int.max_value())
  _ = rules.look_up(rules.field("payer"), :account, payer_id, :present("no such account"))
  rules
}

test "keys that look alike are different questions, and an answer is only for its own" {
  var batch = Batch.new(account_rules(), lookalikes.map(payer => Transfer { payer }))
  all = request(:account, lookalikes)
  expect batch.next_round() == [all]

  known = lookalikes[each(0..lookalikes.size)]
  if each(true, false) {
    batch.answer_exhaustively(all, Map.of_pairs([(known, "eu")]))
  } else {
    for key in lookalikes {
      batch.answer(:account, key, if key == known { :found("eu") } else { :missing })
    }
  }

  expect batch.finish() == lookalikes.map(key => {
    if key == known { Verdict<Source>.valid } else { :invalid([no_account("payer", key)], []) }
  })
}

test "any key is asked just as its function returned it" (payer: Text) {
  var batch = Batch.new(account_rules(), [Transfer { payer }])
  expect batch.next_round() == [request(:account, [payer])]
}

fn objects(_transfer: Transfer, message: Str) -> Text? { message }
fn objects_to_facts(_transfer: Transfer, _found: Facts, message: Str) -> Text? { message }

test "an objection counts whatever its message is, and the message is kept as it is" {
  message = lookalikes[each(0..lookalikes.size)]
  var rules = BankRules.new(100)
  local = rules.field("local", [objects(_, message)])
  facts = rules.check(rules.field("facts"), objects_to_facts(_, _, message))
  present = rules.look_up(rules.field("present"), :account, payer_id, :present(message))
  absent = rules.look_up(rules.field("absent"), :reference, payer_id, :absent(message))
  for stage in [local, facts, present, absent] {
    _ = rules.look_up(stage, :region, payer_id, :either)
  }

  var batch = Batch.new(rules, paid_by(["ann"]))
  expect batch.next_round() == [request(:account, ["ann"]), request(:reference, ["ann"])]
  batch.answer(:account, "ann", :missing)
  batch.answer(:reference, "ann", :found("yesterday"))
  expect batch.next_round() is none
  expect batch.finish() == [
    :invalid(
      [
        Problem { field: "local", message },
        Problem { field: "facts", message },
        Problem { field: "present", message, key: "ann" },
        Problem { field: "absent", message, key: "ann" },
      ],
      [],
    ),
  ]
}

const many = 300

fn numbered(_transfer: Transfer, _found: Facts, number: Int) -> List<Text> { ["{number}"] }

test "hundreds of fields are all looked up in the first round" {
  var rules = BankRules.new(many)
  for n in 0..many {
    _ = rules.look_up(
      rules.field("field {n}"),
      :account,
      numbered(_, _, n),
      :present("no such account"),
    )
  }

  var batch = Batch.new(rules, paid_by(["ann"]))
  all = request(:account, List.filled_by(many, n => "{n}"))
  expect batch.next_round() == [all]
  batch.answer_exhaustively(all, Map())
  expect batch.finish() == [:invalid(List.filled_by(many, n => no_account("field {n}", "{n}")), [])]
}

fn count_facts(_transfer: Transfer, found: Facts) -> List<Text> { ["{found.size}"] }

test "a chain of hundreds of lookups takes a round each, and each sees all the earlier facts" {
  var rules = BankRules.new(100)
  var last = rules.field("payer")
  for _ in 0..many {
    last = rules.look_up(last, :account, count_facts, :present("no such account"))
  }

  var batch = Batch.new(rules, paid_by(["ann"]))
  for n in 0..many {
    expect batch.next_round() == [request(:account, ["{n}"])]
    batch.answer(:account, "{n}", :found("eu"))
  }

  expect batch.next_round() is none
  expect batch.finish() == [:valid]
}
