// The records, rules and helpers that the other tests share.
import deferred {
  Batch, Finding, Found, Gap, Known, Lookup, MaxKeys, Need, Problem, Request, Rules,
}

pub type Source = accounts | regions | references
pub data Payment { account: Text, payee: Text = "AC-2", references: List<Text> = [] }

// An account's fact is the region that owns it, and a region's is its name.
pub type PaymentRules = Rules<Payment, Source, Text>
pub type PaymentBatch = Batch<Payment, Source, Text>
pub type Facts = [Found<Source, Text>]

// A fact that can't be copied.
pub unique type Stub { pub cents: Int }

pub fn has_prefix(payment: Payment) -> Text? {
  if payment.account.starts_with("AC-") { none } else { "has to start with AC-" }
}

pub fn account_id(payment: Payment, _found: Facts) -> List<Text> { [payment.account] }
pub fn payee_id(payment: Payment, _found: Facts) -> List<Text> { [payment.payee] }
pub fn owner(_payment: Payment, found: Facts) -> List<Text> { found.map(account => account.fact) }
fn references(payment: Payment, _found: Facts) -> List<Text> { payment.references }

pub const must_exist = Need.present("doesn't exist")

// The account and its region have to exist, and the references mustn't. Missing regions and missing
// references have no age.
pub fn payment_rules(max_keys: MaxKeys = 2) -> PaymentRules {
  var rules = PaymentRules.new(max_keys)
  for kind in Source.all { rules.set_max_found_age(kind, 100) }
  rules.set_max_missing_age(:accounts, 10)

  account = rules.field("account", [has_prefix])
  exists = rules.look_up(account, :accounts, account_id, must_exist)
  _ = rules.look_up(exists, :regions, owner, :present("is in an unknown region"))
  _ = rules.look_up(rules.field("references"), :references, references, :absent("was already used"))
  rules
}

// The account has to exist, however it's spelled, and one request has all of the keys.
pub fn account_rules() -> PaymentRules {
  var rules = PaymentRules.new(Int.max_value())
  rules.set_max_found_age(:accounts, 600)
  _ = rules.look_up(rules.field("account"), :accounts, account_id, must_exist)
  rules
}

pub fn from_accounts(accounts: [Str]) -> List<Payment> {
  accounts.map(account => Payment { account })
}

pub fn batch_at(
  now: Int,
  take payments: List<Payment>,
  take known: Known<Source, Text>,
) -> PaymentBatch {
  Batch.with_known(payment_rules(), payments, known, now)
}

pub fn request<Kind: Key + Copy + Owned>(take kind: Kind, take keys: List<Text>) -> Request<Kind> {
  Request { kind, keys }
}

pub fn no_account(key: Str, field: Str = "account") -> Problem {
  Problem { field, message: "doesn't exist", key }
}

pub fn unanswered(kind: Source, key: Str) -> Gap<Source> {
  Gap { field: "account", lookup: Lookup { kind, key }, cause: :unanswered }
}

pub fn failed(kind: Source, key: Str, take reason: Text, field: Str = "account") -> Gap<Source> {
  Gap { field, lookup: Lookup { kind, key }, cause: :failed(Frozen.of(reason)) }
}

// A known answer's kind, key, finding and time.
pub type Row = (Source, Text, Finding<Text>, Int)

pub const ac1_in_eu: List<Row> = [
  (:accounts, "AC-1", :found("eu"), 1000),
  (:regions, "eu", :found("Europe"), 1050),
]

pub fn known_of(rows: [Row]) -> Known<Source, Text> {
  var known = Known<Source, Text>.new()
  for (kind, key, finding, time) in rows { known.add(kind, key, finding, time) }
  known
}

// Returns every answer, sorted by kind and then by key.
pub fn listed(known: Known<Source, Text>) -> List<Row> {
  known.answers
    .map((lookup, answer) => (lookup.kind, copy lookup.key, copy answer.finding, answer.time))
    .sorted_by(row => (Int(row.0), row.1[..]))
}
