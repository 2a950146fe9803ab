// Runs large batches through the built package, and checks the questions and the verdicts by
// counting.

// This has the package's guards proved. Their proofs rest on its claims, which an importer's
// release doesn't check, so with this line in deferred.stet that release would fail.
must only panic explicitly

import deferred { Batch, Found, Rules }

type Source = account | region
type Facts = [Found<Source, Int>]
type Accounts = List<Int>

fn ids(accounts: Accounts, _found: Facts) -> List<Text> { accounts.map(id => "{id}") }
fn owners(_accounts: Accounts, found: Facts) -> List<Text> { found.map(each => "{each.fact}") }

data Counts { questions: Int = 0, valid: Int = 0, invalid: Int = 0, unverifiable: Int = 0 }

// Account n is owned by region n % 100. Region 0 is missing, and region 1 can't be reached.
fn validate(take records: List<Accounts>) -> Counts {
  var rules = Rules<Accounts, Source, Int>.new(max_keys: 500)
  account = rules.look_up(rules.field("accounts"), :account, ids, :present("no such account"))
  _ = rules.look_up(account, :region, owners, :present("no such region"))

  var batch = Batch.new(rules, records), counts = Counts {}
  while batch.next_round() is some(requests) {
    for request in requests {
      for key in request.keys {
        counts.questions += 1
        number = key.to_int() else panic("every key is a number")
        batch.answer(request.kind, key, match (request.kind, number) {
          (:region, 0) => :missing
          (:region, 1) => :failed("timed out")
          else => :found(number % 100)
        })
      }
    }
  }

  for verdict in batch.finish() {
    match verdict {
      :valid => counts.valid += 1
      :invalid(_, _) => counts.invalid += 1
      :unverifiable(_) => counts.unverifiable += 1
    }
  }

  counts
}

fn main() {
  many_records = validate(List.filled_by(1_000_000, n => [n / 2].list()))
  if many_records
      != (Counts { questions: 500_100, valid: 980_000, invalid: 10_000, unverifiable: 10_000 }) {
    panic("a million records gave {many_records}")
  }

  many_keys = validate([List.filled_by(1_000_000, n => n)])
  if many_keys != (Counts { questions: 1_000_100, invalid: 1 }) {
    panic("a record with a million keys gave {many_keys}")
  }
}
