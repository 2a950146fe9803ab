// What the tests of known answers share.
import deferred {
  Batch, Finding, Found, Gap, Cause, Known, Lookup, Problem, Request, Rules, Verdict,
}

pub type Source = accounts | regions | references

pub data Payment { account: Text, reference: Text? = none }
pub type PaymentBatch = Batch<Payment, Source, Text>
pub type Facts = [Found<Source, Text>]

fn has_prefix(payment: Payment) -> Text? {
  if payment.account.starts_with("AC-") { none } else { "has to start with AC-" }
}

fn account_id(payment: Payment, _found: Facts) -> List<Text> { [payment.account] }
pub fn owner(_payment: Payment, found: Facts) -> List<Text> { found.map(account => account.fact) }

fn reference(payment: Payment, _found: Facts) -> List<Text> {
  if payment.reference is some(key) { [key] } else { [] }
}

// The account and its region have to exist, and any reference mustn't. Missing regions and missing
// references have no age.
pub fn payment_rules() -> Rules<Payment, Source, Text> {
  var rules = Rules<Payment, Source, Text>.new(max_keys: 2)
  for kind in Source.all { rules.set_max_found_age(kind, 100) }
  rules.set_max_missing_age(:accounts, 10)

  account = rules.field("account", [has_prefix])
  exists = rules.look_up(account, :accounts, account_id, :present("doesn't exist"))
  _ = rules.look_up(exists, :regions, owner, :present("is in an unknown region"))
  _ = rules.look_up(rules.field("reference"), :references, reference, :absent("was already used"))
  rules
}

pub fn from_accounts(accounts: [Str]) -> List<Payment> {
  accounts.map(account => Payment { account })
}

pub fn batch_at(
  now: Int,
  take payments: List<Payment>,
  take known: Known<Source, Text>,
) -> PaymentBatch {
  Batch.with_known(payment_rules(), payments, known, now)
}

pub fn request(kind: Source, take keys: List<Text>) -> Request<Source> { Request { kind, keys } }

pub fn no_account(key: Str) -> Verdict<Source> {
  :invalid([Problem { field: "account", message: "doesn't exist", key }], [])
}

pub fn account_gap(kind: Source, key: Str, take cause: Cause) -> Verdict<Source> {
  :unverifiable([Gap { field: "account", lookup: Lookup { kind, key }, cause }])
}

// A known answer's kind, key, finding and time.
pub type Row = (Source, Text, Finding<Text>, Int)

pub const ac1_in_eu: List<Row> = [
  (:accounts, "AC-1", :found("eu"), 1000),
  (:regions, "eu", :found("Europe"), 1050),
]

pub fn known_of(rows: [Row]) -> Known<Source, Text> {
  var known = Known<Source, Text>.new()
  for (kind, key, finding, time) in rows { known.add(kind, key, finding, time) }
  known
}

// Returns every answer, sorted by kind and then by key.
pub fn listed(known: Known<Source, Text>) -> List<Row> {
  known.answers
    .map((lookup, answer) => (lookup.kind, copy lookup.key, copy answer.finding, answer.time))
    .sorted_by(row => (Int(row.0), row.1[..]))
}
