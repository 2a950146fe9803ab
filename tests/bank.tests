// Rules for bank transfers, which the other tests share.
import deferred { Batch, Found, Gap, Lookup, Problem, Request, Rules }

pub type Source = account | region | reference
pub data Transfer { payer: Text, payee: Text = "bo", references: List<Text> = [] }

// An account's fact is the region that owns it, and a region's is its currency.
pub type BankRules = Rules<Transfer, Source, Text>
pub type BankBatch = Batch<Transfer, Source, Text>
pub type Facts = [Found<Source, Text>]

pub fn payer_format(transfer: Transfer) -> Text? {
  if transfer.payer.is_empty() { "is blank" } else { none }
}

pub fn payer_id(transfer: Transfer, _found: Facts) -> List<Text> { [transfer.payer] }
pub fn references(transfer: Transfer, _found: Facts) -> List<Text> { transfer.references }

pub fn owners(_transfer: Transfer, found: Facts) -> List<Text> {
  found.map(account => copy account.fact)
}

// The payer and its region have to exist, and the references mustn't have been used.
pub fn bank_rules() -> BankRules {
  var rules = BankRules.new(max_keys: 100)
  payer = rules.field("payer", [payer_format])
  account = rules.look_up(payer, :account, payer_id, :present("no such account"))
  _ = rules.look_up(account, :region, owners, :present("no such region"))
  _ = rules.look_up(rules.field("references"), :reference, references, :absent("already used"))
  rules
}

pub fn paid_by(payers: [Str]) -> List<Transfer> { payers.map(payer => Transfer { payer }) }

pub fn request(kind: Source, take keys: List<Text>) -> Request<Source> { Request { kind, keys } }

pub fn unanswered(field: Str, kind: Source, key: Str) -> Gap<Source> {
  Gap { field, lookup: Lookup { kind, key }, cause: :unanswered }
}

pub fn timed_out(field: Str, kind: Source, key: Str) -> Gap<Source> {
  Gap { field, lookup: Lookup { kind, key }, cause: :failed(Frozen.of("timed out")) }
}

pub fn no_account(field: Str, key: Str) -> Problem {
  Problem { field, message: "no such account", key }
}
