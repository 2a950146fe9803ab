// What a user is told when they get something wrong.
import deferred { AnswerError, Batch, DuplicateField, LoanError, Stage }
import runtime
import sim
import tasks
import ./bank {
  BankRules, Facts, Source, Transfer, owners, paid_by, payer_format, payer_id, request,
}

test "each error says what was wrong, and with which field or key" {
  expect "{DuplicateField { name: "payer" }}" == "the field payer is already declared"
  expect "{AnswerError.not_asked("ann")}" == "the key ann wasn't asked for"
  expect "{AnswerError.already_answered("ann")}" == "the key ann already has an answer"
  expect "{LoanError.already_lent}" == "the known answers are already lent"
  expect "{LoanError.not_lent}" == "these known answers aren't the ones that are lent"
}

fn no_objection(_transfer: Transfer, _found: Facts) -> Text? { none }
fn objection(_transfer: Transfer, _found: Facts) -> Text? { "is wrong" }

// The places where a Stage can be passed.
type Use = before_lookup | before_check | also_before_lookup | also_before_check

// Returns the message of the panic, or none if the rules accept the stage.
fn refusal(rules: BankRules, stage: Stage<Source>, use: Use) -> Text? {
  tasks.isolated(() => {
    var extended = copy rules
    _ = match use {
      :before_lookup => extended.look_up(stage, :account, payer_id, :either)
      :before_check => extended.check(stage, no_objection)
      :also_before_lookup => {
        extended.look_up(extended.field("extra"), :account, payer_id, :either, [stage])
      }
      :also_before_check => extended.check(extended.field("extra"), no_objection, [stage])
    }
  }) catch tasks.StopReport(_) {
    return (runtime.last_stop() else panic("the call was stopped")).message
  }

  none
}

const is_foreign = "a Stage is from other Rules"

test "a Stage that's beyond the end of the Rules is refused" {
  sim.allow_panics(1)
  var other = BankRules.new(100)
  second = other.look_up(other.field("payer"), :account, payer_id, :either)
  third = other.look_up(second, :region, owners, :either)
  expect refusal(BankRules.new(100), each(second, third), each(Use.all)) == is_foreign
}

test "a Stage is accepted by its own Rules, and by a copy that has grown since" {
  var rules = BankRules.new(100)
  payer = rules.field("payer", [payer_format])
  account = rules.look_up(payer, :account, payer_id, :either)
  checked = rules.check(account, no_objection)
  var later = copy rules
  later.set_max_keys(:account, 1)
  _ = later.look_up(account, :region, owners, :either)
  expect refusal(each(rules, later), each(payer, account, checked), each(Use.all)) is none
}

test "a Stage from other Rules doesn't get a lookup past its field's local checks" {
  sim.allow_panics(2)
  var first = BankRules.new(100), second = BankRules.new(100)
  payer = first.field("payer", [payer_format])
  expect refusal(second, payer, :also_before_lookup) == is_foreign
  _ = second.field("note")
  _ = second.field("payer", [payer_format])
  expect refusal(second, payer, each(Use.all)) == is_foreign
}

fn never_blank(_transfer: Transfer) -> Text? { none }

type Difference = name | no_check | other_check | keys | need | message | work | followed | last

// Declares four stages, with at most one difference, and returns the last of them.
fn variation(difference: Difference?) -> (BankRules, Stage<Source>) {
  var rules = BankRules.new(100)
  payee = rules.field("payee")
  payer = rules.field(if difference == :name { "sender" } else { "payer" }, match difference {
    some(:no_check) => []
    some(:other_check) => [never_blank]
    else => [payer_format]
  })

  account = match difference {
    some(:keys) => rules.look_up(payer, :account, owners, :present("no such account"))
    some(:need) => rules.look_up(payer, :account, payer_id, :absent("no such account"))
    some(:message) => rules.look_up(payer, :account, payer_id, :present("is unknown"))
    some(:work) => rules.check(payer, no_objection)
    some(:followed) =>
      rules.look_up(payer, :account, payer_id, :present("no such account"), [payee])
    else => rules.look_up(payer, :account, payer_id, :present("no such account"))
  }

  last = rules.check(account, if difference == :last { objection } else { no_objection })
  (rules, last)
}

test "a Stage is refused if it, or a stage that it follows, is declared differently here" {
  sim.allow_panics(2)
  (usual, usual_stage) = variation(none)
  (other, other_stage) = variation(each(Difference.all))
  use = each(Use.all)
  expect refusal(usual, other_stage, use) == is_foreign
  expect refusal(other, usual_stage, use) == is_foreign
}

test "two copies share the stages from before they were copied, and not the later ones" {
  sim.allow_panics(1)
  var left = BankRules.new(100)
  payer = left.field("payer", [payer_format])
  var right = copy left
  account = left.look_up(payer, :account, payer_id, :present("no such account"))
  _ = right.check(payer, no_objection)
  expect refusal(right, payer, :before_lookup) is none
  expect refusal(right, account, :before_lookup) == is_foreign
}

fn starts_with(transfer: Transfer, prefix: Str) -> Text? {
  if transfer.payer.starts_with(prefix) { none } else { "has to start with {prefix}" }
}

test "a Stage that differs only in a filled-in argument waits for the local checks that are here" {
  var other = BankRules.new(100), rules = BankRules.new(100)
  foreign = other.field("payer", [starts_with(_, "a")])
  _ = rules.field("payer", [starts_with(_, "b")])
  _ = rules.look_up(foreign, :account, payer_id, :either)
  var batch = Batch.new(rules, paid_by(["ann", "bo"]))
  expect batch.next_round() == [request(:account, ["bo"])]
}
