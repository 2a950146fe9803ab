// Passing a Stage to Rules other than those that returned it.
import deferred { Batch, Problem, Rules, Stage }
import runtime
import sim
import tasks
import ./payments {
  Facts, Payment, PaymentRules, Source, account_id, from_accounts, has_prefix, must_exist, owner,
  request,
}

fn no_objection(_payment: Payment, _found: Facts) -> Text? { none }
fn objection(_payment: Payment, _found: Facts) -> Text? { "is wrong" }

// The places where a Stage can be passed.
type Use = before_lookup | before_check | also_before_lookup | also_before_check

// Returns the message of the panic, or none if the rules accept the stage.
fn refusal(rules: PaymentRules, stage: Stage<Source>, use: Use) -> Text? {
  tasks.isolated(() => {
    var extended = copy rules
    _ = match use {
      :before_lookup => extended.look_up(stage, :accounts, account_id, :either)
      :before_check => extended.check(stage, no_objection)
      :also_before_lookup => {
        extended.look_up(extended.field("extra"), :accounts, account_id, :either, [stage])
      }
      :also_before_check => extended.check(extended.field("extra"), no_objection, [stage])
    }
  }) catch tasks.StopReport(_) {
    return (runtime.last_stop() else panic("the call was stopped")).message
  }

  none
}

const is_foreign = "a Stage is from other Rules"

test "a Stage that's beyond the end of the Rules is refused" {
  sim.allow_panics(1)
  var other = PaymentRules.new(100)
  second = other.look_up(other.field("account"), :accounts, account_id, :either)
  third = other.look_up(second, :regions, owner, :either)
  expect refusal(PaymentRules.new(100), each(second, third), each(Use.all)) == is_foreign
}

test "a Stage is accepted by its own Rules, and by a copy that has grown since" {
  var rules = PaymentRules.new(100)
  payer = rules.field("account", [has_prefix])
  account = rules.look_up(payer, :accounts, account_id, :either)
  checked = rules.check(account, no_objection)
  var later = copy rules
  later.set_max_keys(:accounts, 1)
  _ = later.look_up(account, :regions, owner, :either)
  expect refusal(each(rules, later), each(payer, account, checked), each(Use.all)) is none
}

test "a Stage from other Rules doesn't get a lookup past its field's local checks" {
  sim.allow_panics(2)
  var first = PaymentRules.new(100), second = PaymentRules.new(100)
  payer = first.field("account", [has_prefix])
  expect refusal(second, payer, :also_before_lookup) == is_foreign
  _ = second.field("note")
  _ = second.field("account", [has_prefix])
  expect refusal(second, payer, each(Use.all)) == is_foreign
}

fn never_blank(_payment: Payment) -> Text? { none }

type Difference = name | no_check | other_check | keys | need | message | work | followed | last

// Declares four stages, with at most one difference, and returns the last of them.
fn variation(difference: Difference?) -> (PaymentRules, Stage<Source>) {
  var rules = PaymentRules.new(100)
  payee = rules.field("payee")
  payer = rules.field(if difference == :name { "sender" } else { "account" }, match difference {
    some(:no_check) => []
    some(:other_check) => [never_blank]
    else => [has_prefix]
  })

  account = match difference {
    some(:keys) => rules.look_up(payer, :accounts, owner, must_exist)
    some(:need) => rules.look_up(payer, :accounts, account_id, :absent("no such account"))
    some(:message) => rules.look_up(payer, :accounts, account_id, :present("is unknown"))
    some(:work) => rules.check(payer, no_objection)
    some(:followed) => rules.look_up(payer, :accounts, account_id, must_exist, [payee])
    else => rules.look_up(payer, :accounts, account_id, must_exist)
  }

  last = rules.check(account, if difference == :last { objection } else { no_objection })
  (rules, last)
}

test "a Stage is refused if it, or a stage that it follows, is declared differently here" {
  sim.allow_panics(2)
  (usual, usual_stage) = variation(none)
  (other, other_stage) = variation(each(Difference.all))
  use = each(Use.all)
  expect refusal(usual, other_stage, use) == is_foreign
  expect refusal(other, usual_stage, use) == is_foreign
}

test "two copies share the stages from before they were copied, and not the later ones" {
  sim.allow_panics(1)
  var left = PaymentRules.new(100)
  payer = left.field("account", [has_prefix])
  var right = copy left
  account = left.look_up(payer, :accounts, account_id, must_exist)
  _ = right.check(payer, no_objection)
  expect refusal(right, payer, :before_lookup) is none
  expect refusal(right, account, :before_lookup) == is_foreign
}

fn starts_with(payment: Payment, prefix: Str) -> Text? {
  if payment.account.starts_with(prefix) { none } else { "has to start with {prefix}" }
}

test "a Stage that differs only in a filled-in argument waits for the local checks that are here" {
  var other = PaymentRules.new(100), rules = PaymentRules.new(100)
  foreign = other.field("account", [starts_with(_, "AC-1")])
  _ = rules.field("account", [starts_with(_, "AC-2")])
  _ = rules.look_up(foreign, :accounts, account_id, :either)
  var batch = Batch.new(rules, from_accounts(["AC-1", "AC-2"]))
  expect batch.next_round() == [request(:accounts, ["AC-2"])]
}

fn is_unused(_payment: Payment, found: Facts) -> Text? {
  if found.any(each => each.kind == :references) { "was already used" } else { none }
}

test "another Rules' lookup of another kind is refused, and a check after my own sees its facts" {
  sim.allow_panics(1)
  var mine = PaymentRules.new(100), other = PaymentRules.new(100)
  account = mine.field("account")
  _ = mine.look_up(account, :accounts, account_id, :either)
  my_lookup = mine.look_up(account, :references, account_id, :either)
  other_lookup = other.look_up(other.field("account"), :references, account_id, :either)
  expect refusal(mine, other_lookup, each(Use.all)) == is_foreign

  _ = mine.check(my_lookup, is_unused)
  var batch = Batch.new(mine, from_accounts(["AC-1"]))
  expect batch.next_round() == [request(:accounts, ["AC-1"]), request(:references, ["AC-1"])]
  batch.answer(:accounts, "AC-1", :found("eu"))
  batch.answer(:references, "AC-1", :found("yesterday"))
  expect batch.finish()
    == [:invalid([Problem { field: "account", message: "was already used" }], [])]
}

// With only two kinds, both Rules often look up the same one.
type TwoKinds = Source where it != :regions

// One lookup, with its kind in each of two Rules. Picks count back from the latest stage, and wrap
// around.
data Step { kinds: [TwoKinds; 2], picks: [u8; 2] }
type Steps = List<Step> where it.size <= 6

fn followed_by(steps: [Step], index: Int) -> List<Int> {
  steps[index - 1].picks.map(pick => index - 1 - Int(pick) % index)
}

// Stage 0 is the field, and each step adds another.
fn declare(steps: Steps, side: Int) -> (PaymentRules, List<Stage<Source>>) {
  var rules = PaymentRules.new(100)
  var stages: List<Stage<Source>> = [rules.field("account")]
  for step in steps {
    earlier = followed_by(steps, stages.size).map(at => stages[at])
    stages.push(rules.look_up(earlier[0], step.kinds[side], account_id, :either, earlier[1..]))
  }

  (rules, stages)
}

fn has_same_kinds(steps: [Step], index: Int) -> Bool {
  if index == 0 { return true }
  kinds = steps[index - 1].kinds
  kinds[0] == kinds[1] and followed_by(steps, index).all(at => has_same_kinds(steps, at))
}

test "a Stage is accepted just if it and all that it follows have the same kinds here" (
  steps: Steps,
  use: Use,
) {
  sim.allow_panics(steps.size)
  (mine, _) = declare(steps, 0)
  (_, foreign) = declare(steps, 1)
  for index, stage in foreign {
    expected: Text? = if has_same_kinds(steps, index) { none } else { is_foreign }
    expect refusal(mine, stage, use) == expected
  }
}
