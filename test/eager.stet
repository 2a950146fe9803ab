// Checks that asking for the next round after each reply takes at most a few times as long as
// asking once a round.
import deferred { Batch, Found, Request, Rules }
import unix

type Source = accounts | regions
type Facts = [Found<Source, Text>]

fn account_id(account: Int, _found: Facts) -> List<Text> { ["AC-{account}"] }
fn owners(_account: Int, found: Facts) -> List<Text> { found.map(account => account.fact) }

// Unlike the clock, this leaves out the time that other programs take.
fn cpu_ms() -> Int {
  :ok(user, system, _) = Process.resource_usage() else panic("can't measure time")
  (user + system) / 1000
}

fn find_all(edit batch: Batch<Int, Source, Text>, request: Request<Source>) {
  for key in request.keys { batch.answer(request.kind, key, :found("eu")) }
}

const eu = Request<Source> { kind: :regions, keys: ["eu"] }

// Returns the milliseconds that 400,000 different accounts took.
fn time_accounts(is_eager: Bool) -> Int {
  var rules = Rules<Int, Source, Text>.new(max_keys: 100)
  exists = rules.look_up(rules.field("account"), :accounts, account_id, :present("doesn't exist"))
  _ = rules.look_up(exists, :regions, owners, :present("is in an unknown region"))

  start = cpu_ms()
  var batch = Batch.new(rules, List.filled_by(400_000, n => n))
  requests = batch.next_round() else []
  if requests.size != 4000 { panic("the first round had {requests.size} requests") }
  for index, request in requests {
    find_all(edit batch, request)
    if is_eager and batch.next_round() != (if index == 0 { some([eu].list()) } else { none }) {
      panic("the round after reply {index} was wrong")
    }
  }

  if not is_eager and batch.next_round() != [eu] { panic("the second round was wrong") }
  find_all(edit batch, eu)
  if batch.next_round() is not none { panic("there was a third round") }
  if batch.finish().count(verdict => verdict is :valid) != 400_000 { panic("not all are valid") }
  cpu_ms() - start
}

fn compare(name: Str, once: Int, eager: Int) {
  Console.print("{name}: {once} ms asking once a round, and {eager} ms asking after each reply")
  if eager > 4 * once { panic("{name}: asking after each reply took too long") }
}

fn main() {
  compare("accounts", time_accounts(is_eager: false), time_accounts(is_eager: true))
}
