// Checks that an outage takes about as much memory with a long reason as with a short one, however
// the reason gets from a call to the gaps.
import deferred { Batch, Found, Rules, Verdict }
import unix

type Source = accounts | regions

fn account_id(account: Int, _found: [Found<Source, Int>]) -> List<Text> { ["AC-{account}"] }

const record_count = 1_000_000

// These are in order of the memory that they need.
table Outage  | accounts: Int | fails_each_key: Bool {
  one_request | 1             | false
  one_key     | 1             | true
  many_keys   | record_count  | false
}

fn has_only_gap(verdict: Verdict<Source>, reason: Str) -> Bool {
  verdict is :unverifiable([gap]) and gap.cause is :failed(given) and given.value == reason
}

fn Outage.run(self, reason: Str, hands_on: Bool) {
  var rules = Rules<Int, Source, Int>.new(max_keys: 500)
  _ = rules.look_up(rules.field("account"), :accounts, account_id, :present("doesn't exist"))
  var batch = Batch.new(rules, List.filled_by(record_count, n => n % @accounts))
  for request in batch.next_round() else [] {
    if @fails_each_key {
      for key in request.keys { batch.answer(request.kind, key, :failed(reason)) }
    } else {
      batch.answer_failed(request, reason)
    }
  }

  whole = if hands_on {
    batch.finish_with_known().0.count(pair => has_only_gap(pair.1, reason))
  } else {
    batch.finish().count(verdict => has_only_gap(verdict, reason))
  }

  if whole != record_count {
    panic("{self}: only {whole} records were given the whole reason")
  }
}

// Finishes the outage in both ways, and returns the process's peak so far, in megabytes.
fn Outage.peak_after(self, reason: Str) -> Int {
  for hands_on in [false, true] { @run(reason, hands_on) }
  :ok(_, _, bytes) = Process.resource_usage() else panic("can't measure memory")
  bytes / 1_000_000
}

fn main() {
  for outage in Outage.all {
    // The peak never falls, so the short reason has to go first.
    short = outage.peak_after("timed out")
    long = outage.peak_after("x".repeat(4000))
    Console.print("{outage}: {short} MB with a short reason, and {long} MB with a long one")
    if long > short * 5 / 4 { panic("{outage}: a long reason took too much memory") }
  }
}
