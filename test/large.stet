// Runs large batches through the built package, and checks the questions and the verdicts by
// counting.

// This has the package's guards proved. Their proofs rest on its claims, which an importer's
// release doesn't check, so with this line in deferred.stet that release would fail.
must only panic explicitly

import deferred { Batch, Found, Known, Need, Request, Rules }

type Source = account | region
type Facts = [Found<Source, Int>]
type Accounts = List<Int>

fn ids(accounts: Accounts, _found: Facts) -> List<Text> { accounts.map(id => "{id}") }
fn owners(_accounts: Accounts, found: Facts) -> List<Text> { found.map(each => "{each.fact}") }

data Counts { questions: Int = 0, valid: Int = 0, invalid: Int = 0, unverifiable: Int = 0 }

const all_exist = Need.present("no such account")

fn account_rules(take need: Need) -> Rules<Accounts, Source, Int> {
  var rules = Rules<Accounts, Source, Int>.new(max_keys: 500)
  account = rules.look_up(rules.field("accounts"), :account, ids, need)
  _ = rules.look_up(account, :region, owners, :present("no such region"))
  for kind in Source.all { rules.set_max_found_age(kind, 100) }
  rules.set_max_missing_age(:account, 10)
  rules
}

// Account n is owned by region n % 100, or is missing if n is negative. Region 0 is missing, and
// region 1 can't be reached.
fn validate(take records: List<Accounts>, need: Need = all_exist) -> Counts {
  var batch = Batch.new(account_rules(need), records), counts = Counts {}
  while batch.next_round() is some(requests) {
    for request in requests {
      for key in request.keys {
        counts.questions += 1
        number = key.to_int() else panic("every key is a number")
        batch.answer(request.kind, key, match (request.kind, number) {
          (:account, _) if number < 0 => :missing
          (:region, 0) => :missing
          (:region, 1) => :failed("timed out")
          else => :found(number % 100)
        })
      }
    }
  }

  for verdict in batch.finish() {
    match verdict {
      :valid => counts.valid += 1
      :invalid(_, _) => counts.invalid += 1
      :unverifiable(_) => counts.unverifiable += 1
    }
  }

  counts
}

const eu = 2

// Runs a batch of 100 known accounts and a new one, which is all that it may ask about.
fn validate_chunk(chunk: u16, take known: Known<Source, Int>) -> Known<Source, Int> {
  new_account = 1_000_000 + Int(chunk)
  var records = List<Accounts>()
  for n in 0..100 { records.push([Int(chunk) * 1000 + n]) }
  records.push([new_account])

  var batch = Batch.with_known(account_rules(all_exist), records, known, 1000)
  if batch.next_round() != [Request<Source> { kind: :account, keys: ["{new_account}"] }] {
    panic("chunk {chunk} didn't ask just about its new account")
  }

  batch.answer(:account, "{new_account}", :found(eu))
  if batch.next_round() is not none { panic("chunk {chunk} asked more") }
  (judged, handed_on) = batch.finish_with_known()
  if judged.count(pair => pair.1 is :valid) != 101 { panic("chunk {chunk} isn't all valid") }
  handed_on
}

fn validate_many_chunks() {
  var known = Known<Source, Int>.new()
  for n in 0..1_000_000 { known.add(:account, "{n}", :found(eu), 1000) }
  known.add(:region, "{eu}", :found(0), 1000)

  // These take about 0.1 s. If each copied or visited the known answers, they'd take far longer.
  start = Clock.monotonic()
  for chunk in 0..1000 { known = validate_chunk(u16(chunk), known) }
  elapsed = Clock.monotonic() - start
  if elapsed > 3s { panic("a thousand small batches took {elapsed}") }
  if known.answers.size != 1_001_001 { panic("{known.answers.size} answers are known") }

  known.forget(:account, "0")
  known.drop_before(1000)
  if known.answers.size != 1_001_000 or known.get(:account, "1")?.time != 1000 {
    panic("forgetting one answer left {known.answers.size}")
  }
}

fn main() {
  many_records = validate(List.filled_by(1_000_000, n => [n / 2].list()))
  if many_records
      != (Counts { questions: 500_100, valid: 980_000, invalid: 10_000, unverifiable: 10_000 }) {
    panic("a million records gave {many_records}")
  }

  many_keys = validate([List.filled_by(1_000_000, n => n)])
  if many_keys != (Counts { questions: 1_000_100, invalid: 1 }) {
    panic("a record with a million keys gave {many_keys}")
  }

  missing = List.filled_by(1_000_000, n => -1 - n)
  one_or_none = validate([missing + [2], missing], :any_present("has no account"))
  if one_or_none != (Counts { questions: 1_000_002, valid: 1, invalid: 1 }) {
    panic("needing one of a million keys gave {one_or_none}")
  }

  validate_many_chunks()
}
