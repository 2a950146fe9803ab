// What a user is told when they get something wrong.
import deferred { AnswerError, Batch, DuplicateField, LoanError, Rules, Stage }
import runtime
import sim
import tasks
import ./payments {
  Facts, Payment, PaymentRules, Source, account_id, from_accounts, has_prefix, must_exist, owner,
  request,
}

test "each error says what was wrong, and with which field or key" {
  expect "{DuplicateField { name: "account" }}" == "the field account is already declared"
  expect "{AnswerError.not_asked("AC-1")}" == "the key AC-1 wasn't asked for"
  expect "{AnswerError.already_answered("AC-1")}" == "the key AC-1 already has an answer"
  expect "{LoanError.already_lent}" == "the known answers are already lent"
  expect "{LoanError.not_lent}" == "these known answers aren't the ones that are lent"
}

fn no_objection(_payment: Payment, _found: Facts) -> Text? { none }
fn objection(_payment: Payment, _found: Facts) -> Text? { "is wrong" }

// The places where a Stage can be passed.
type Use = before_lookup | before_check | also_before_lookup | also_before_check

// Returns the message of the panic, or none if the rules accept the stage.
fn refusal(rules: PaymentRules, stage: Stage<Source>, use: Use) -> Text? {
  tasks.isolated(() => {
    var extended = copy rules
    _ = match use {
      :before_lookup => extended.look_up(stage, :accounts, account_id, :either)
      :before_check => extended.check(stage, no_objection)
      :also_before_lookup => {
        extended.look_up(extended.field("extra"), :accounts, account_id, :either, [stage])
      }
      :also_before_check => extended.check(extended.field("extra"), no_objection, [stage])
    }
  }) catch tasks.StopReport(_) {
    return (runtime.last_stop() else panic("the call was stopped")).message
  }

  none
}

const is_foreign = "a Stage is from other Rules"

test "a Stage that's beyond the end of the Rules is refused" {
  sim.allow_panics(1)
  var other = PaymentRules.new(100)
  second = other.look_up(other.field("account"), :accounts, account_id, :either)
  third = other.look_up(second, :regions, owner, :either)
  expect refusal(PaymentRules.new(100), each(second, third), each(Use.all)) == is_foreign
}

test "a Stage is accepted by its own Rules, and by a copy that has grown since" {
  var rules = PaymentRules.new(100)
  payer = rules.field("account", [has_prefix])
  account = rules.look_up(payer, :accounts, account_id, :either)
  checked = rules.check(account, no_objection)
  var later = copy rules
  later.set_max_keys(:accounts, 1)
  _ = later.look_up(account, :regions, owner, :either)
  expect refusal(each(rules, later), each(payer, account, checked), each(Use.all)) is none
}

test "a Stage from other Rules doesn't get a lookup past its field's local checks" {
  sim.allow_panics(2)
  var first = PaymentRules.new(100), second = PaymentRules.new(100)
  payer = first.field("account", [has_prefix])
  expect refusal(second, payer, :also_before_lookup) == is_foreign
  _ = second.field("note")
  _ = second.field("account", [has_prefix])
  expect refusal(second, payer, each(Use.all)) == is_foreign
}

fn never_blank(_payment: Payment) -> Text? { none }

type Difference = name | no_check | other_check | keys | need | message | work | followed | last

// Declares four stages, with at most one difference, and returns the last of them.
fn variation(difference: Difference?) -> (PaymentRules, Stage<Source>) {
  var rules = PaymentRules.new(100)
  payee = rules.field("payee")
  payer = rules.field(if difference == :name { "sender" } else { "account" }, match difference {
    some(:no_check) => []
    some(:other_check) => [never_blank]
    else => [has_prefix]
  })

  account = match difference {
    some(:keys) => rules.look_up(payer, :accounts, owner, must_exist)
    some(:need) => rules.look_up(payer, :accounts, account_id, :absent("no such account"))
    some(:message) => rules.look_up(payer, :accounts, account_id, :present("is unknown"))
    some(:work) => rules.check(payer, no_objection)
    some(:followed) => rules.look_up(payer, :accounts, account_id, must_exist, [payee])
    else => rules.look_up(payer, :accounts, account_id, must_exist)
  }

  last = rules.check(account, if difference == :last { objection } else { no_objection })
  (rules, last)
}

test "a Stage is refused if it, or a stage that it follows, is declared differently here" {
  sim.allow_panics(2)
  (usual, usual_stage) = variation(none)
  (other, other_stage) = variation(each(Difference.all))
  use = each(Use.all)
  expect refusal(usual, other_stage, use) == is_foreign
  expect refusal(other, usual_stage, use) == is_foreign
}

test "two copies share the stages from before they were copied, and not the later ones" {
  sim.allow_panics(1)
  var left = PaymentRules.new(100)
  payer = left.field("account", [has_prefix])
  var right = copy left
  account = left.look_up(payer, :accounts, account_id, must_exist)
  _ = right.check(payer, no_objection)
  expect refusal(right, payer, :before_lookup) is none
  expect refusal(right, account, :before_lookup) == is_foreign
}

fn starts_with(payment: Payment, prefix: Str) -> Text? {
  if payment.account.starts_with(prefix) { none } else { "has to start with {prefix}" }
}

test "a Stage that differs only in a filled-in argument waits for the local checks that are here" {
  var other = PaymentRules.new(100), rules = PaymentRules.new(100)
  foreign = other.field("account", [starts_with(_, "AC-1")])
  _ = rules.field("account", [starts_with(_, "AC-2")])
  _ = rules.look_up(foreign, :accounts, account_id, :either)
  var batch = Batch.new(rules, from_accounts(["AC-1", "AC-2"]))
  expect batch.next_round() == [request(:accounts, ["AC-2"])]
}
