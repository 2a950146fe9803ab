// Checks that an outage takes about as much memory with a long reason as with a short one.
import deferred { Batch, Found, Rules, Verdict }
import unix

type Source = accounts | regions

fn account_id(account: Int, _found: [Found<Source, Int>]) -> List<Text> { ["AC-{account}"] }

const record_count = 1_000_000

fn has_only_gap(verdict: Verdict<Source>, reason: Str) -> Bool {
  verdict is :unverifiable([gap]) and gap.cause is :failed(given) and given == reason
}

fn run_outage(reason: Str) {
  var rules = Rules<Int, Source, Int>.new(max_keys: 100)
  _ = rules.look_up(rules.field("account"), :accounts, account_id, :present("doesn't exist"))
  var batch = Batch.new(rules, List.filled(record_count, 1))
  for request in batch.next_round() else [] { batch.answer_failed(request, reason) }
  whole = batch.finish().count(verdict => has_only_gap(verdict, reason))
  if whole != record_count { panic("only {whole} records were given the whole reason") }
}

fn peak_megabytes() -> Int {
  :ok(_, _, bytes) = Process.resource_usage() else panic("can't measure memory")
  bytes / 1_000_000
}

fn main() {
  // The peak never falls, so the short reason has to go first.
  run_outage("timed out")
  short = peak_megabytes()
  run_outage("x".repeat(4000))
  long = peak_megabytes()
  if long > short * 5 / 4 {
    panic("a long reason took {long} MB, and a short one {short} MB")
  }
}
