// Checks that asking for the next round after each reply takes at most a few times as long as
// asking once a round.
import deferred { Batch, Found, Request, Rules, Stage }
import unix

type Source = accounts | regions
type Facts = [Found<Source, Text>]

fn account_id(account: Int, _found: Facts) -> List<Text> { ["AC-{account}"] }
fn owners(_account: Int, found: Facts) -> List<Text> { found.map(account => account.fact) }

// Unlike the clock, this leaves out the time that other programs take.
fn cpu_ms() -> Int {
  :ok(user, system, _) = Process.resource_usage() else panic("can't measure time")
  (user + system) / 1000
}

fn find_all(edit batch: Batch<Int, Source, Text>, request: Request<Source>) {
  for key in request.keys { batch.answer(request.kind, key, :found("eu")) }
}

const eu = Request<Source> { kind: :regions, keys: ["eu"] }

// Returns the milliseconds that 400,000 different accounts took.
fn time_accounts(is_eager: Bool) -> Int {
  var rules = Rules<Int, Source, Text>.new(max_keys: 100)
  exists = rules.look_up(rules.field("account"), :accounts, account_id, :present("doesn't exist"))
  _ = rules.look_up(exists, :regions, owners, :present("is in an unknown region"))

  start = cpu_ms()
  var batch = Batch.new(rules, List.filled_by(400_000, n => n))
  requests = batch.next_round() else []
  if requests.size != 4000 { panic("the first round had {requests.size} requests") }
  for index, request in requests {
    find_all(edit batch, request)
    if is_eager and batch.next_round() != (if index == 0 { some([eu].list()) } else { none }) {
      panic("the round after reply {index} was wrong")
    }
  }

  if not is_eager and batch.next_round() != [eu] { panic("the second round was wrong") }
  find_all(edit batch, eu)
  if batch.next_round() is not none { panic("there was a third round") }
  if batch.finish().count(verdict => verdict is :valid) != 400_000 { panic("not all are valid") }
  cpu_ms() - start
}

// Each shape is large in a different way. Every field has a chain of lookups, and one last lookup
// follows them all. If the keys are shared, every reply concerns every record.
table Shape    | records: Size | fields: Size | chain: Size | keys: Size | is_shared: Bool {
  many_records | 200_000       | 1            | 1           | 1          | false
  many_keys    | 1             | 1            | 1           | 200_000    | false
  shared_keys  | 1000          | 1            | 1           | 300        | true
  many_fields  | 300           | 1000         | 1           | 1          | true
  long_chain   | 5000          | 1            | 20          | 1          | false
}

fn keys_for(record: Int, _found: Facts, shape: Shape, stage: Str) -> List<Text> {
  owner = if shape.is_shared { 0 } else { record }
  List.filled_by(shape.keys, n => "{stage}/{owner}/{n}")
}

fn last_key(record: Int, _found: Facts) -> List<Text> { ["{record % 10}"] }

fn Shape.rules(self) -> Rules<Int, Source, Text> {
  var rules = Rules<Int, Source, Text>.new(max_keys: if @is_shared { 1 } else { 100 })
  var ends = List<Stage<Source>>()
  for field in 0..@fields {
    var last = rules.field("field {field}")
    for link in 0..@chain {
      last = rules.look_up(last, :accounts, keys_for(_, _, self, "{field}/{link}"), :either)
    }

    ends.push(last)
  }

  _ = rules.look_up(rules.field("last"), :regions, last_key, :either, also_after: ends)
  rules
}

// Which of the requests that are out gets its reply next.
type Order = oldest | newest

// Returns the milliseconds that the batch took.
fn Shape.time(self, order: Order, is_eager: Bool) -> Int {
  rules = @rules()
  start = cpu_ms()
  var batch = Batch.new(rules, List.filled_by(@records, n => n)), out = Deque<Request<Source>>()
  loop {
    if is_eager or out.is_empty() {
      for request in batch.next_round() else [] { out.push_back(request) }
    }

    request = (if order == :oldest { out.pop_front() } else { out.pop_back() }) else break
    find_all(edit batch, request)
  }

  if batch.finish().count(verdict => verdict is :valid) != @records { panic("not all are valid") }
  cpu_ms() - start
}

// Takes the best of three runs each way, since a busy machine can double the time of one.
fn compare<E>(name: Str, time: fn(Bool) -> Int fails E) {
  var once = Int.max_value(), eager = Int.max_value()
  for _ in 0..3 {
    once = min(once, time(false))
    eager = min(eager, time(true))
  }

  Console.print("{name}: {once} ms asking once a round, and {eager} ms asking after each reply")
  if eager > 4 * once { panic("{name}: asking after each reply took too long") }
}

fn main() {
  for shape in Shape.all {
    for order in Order.all {
      compare("{shape}, {order} first", is_eager => shape.time(order, is_eager))
    }
  }

  compare("accounts", time_accounts)
}
