// Sets aside payments that repeat a reference, validates the rest against an imaginary account
// service and a list of regions, and then retries those that couldn't be verified.
import deferred { Batch, Found, Known, Request, Rules, Verdict }

data Payment { account: Text, cents: Int, currency: Text, reference: Text }

// The sources of outside data, and what they hold.
type Source = accounts | regions | references
type Fact = owned_by(Text) | pays_in(Text) | used
type Facts = [Found<Source, Fact>]

fn account_format(payment: Payment) -> Text? {
  if payment.account.starts_with("AC-") { none } else { "has to start with AC-" }
}

fn is_positive(payment: Payment) -> Text? {
  if payment.cents > 0 { none } else { "has to be positive" }
}

fn account_id(payment: Payment, _found: Facts) -> List<Text> { [payment.account] }
fn reference(payment: Payment, _found: Facts) -> List<Text> { [payment.reference] }

fn owning_region(_payment: Payment, found: Facts) -> List<Text> {
  [account] = found else panic("this stage follows one lookup")
  :owned_by(region) = account.fact else panic("an account's fact is its region")
  [region]
}

fn suits_region(payment: Payment, found: Facts) -> Text? {
  if found.any(each => each.fact == :pays_in(payment.currency)) { return none }
  "isn't used in the account's region"
}

fn payment_rules() -> Rules<Payment, Source, Fact> {
  var rules = Rules<Payment, Source, Fact>.new(max_keys: 3)
  rules.set_max_keys(:regions, 1)

  // Times are in seconds. References have no age, since one that was unused may be taken by now.
  rules.set_max_found_age(:accounts, 600)
  rules.set_max_found_age(:regions, 3600)

  _ = rules.field("cents", [is_positive])

  account = rules.field("account", [account_format])
  exists = rules.look_up(account, :accounts, account_id, :present("doesn't exist"))
  region = rules.look_up(exists, :regions, owning_region, :present("is in an unknown region"))
  _ = rules.check(rules.field("currency"), suits_region, also_after: [region])

  _ = rules.look_up(rules.field("reference"), :references, reference, :absent("was already used"))
  rules
}

data Outage { reason: Text }

const outside_data: Map<(Source, Text), Fact> = Map.of_pairs([
  ((:accounts, "AC-1"), :owned_by("eu")),
  ((:accounts, "AC-2"), :owned_by("eu")),
  ((:accounts, "AC-3"), :owned_by("asia")),
  ((:regions, "eu"), :pays_in("EUR")),
  ((:regions, "asia"), :pays_in("JPY")),
  ((:references, "r5"), :used),
])

// Stands in for a query that returns the rows that it finds. Each region has its own server, and
// Asia's is down until the time 1005.
fn fetch(request: Request<Source>, now: Int) -> Map<Text, Fact> {
  if request.kind == :regions and request.keys.has("asia") and now < 1005 {
    fail Outage { reason: "timed out" }
  }

  var rows = Map<Text, Fact>()
  for key in request.keys {
    if outside_data.get((request.kind, key)) is some(fact) { rows[key] = fact }
  }

  rows
}

fn describe(verdict: Verdict<Source>) -> Text {
  match verdict {
    :valid => "valid"
    :invalid(problems, _) => {
      "invalid: " + problems.map(problem => "{problem.field} {problem.message}").join(", ")
    }
    :unverifiable(gaps) => {
      "unverifiable: "
        + gaps.map(gap => "{gap.field} needs {gap.lookup.kind}/{gap.lookup.key}").join(", ")
    }
  }
}

// Returns the positions of the payments that are the first with their reference, and reports the
// others. A batch judges each payment alone, so it would let two take one unused reference.
fn set_aside_repeats(payments: [Payment]) -> List<Size> {
  var references = Set<Text>(), firsts = List<Size>()
  for position, payment in payments {
    if references.add(payment.reference) {
      firsts.push(position)
    } else {
      Console.print(
        "payment {position + 1} is set aside: it repeats the reference {payment.reference}"
      )
    }
  }

  firsts
}

// Validates the payments at these positions. Returns the positions of those that couldn't be
// verified, and the known answers for the next batch.
fn validate(
  payments: [Payment],
  positions: [Size],
  take known: Known<Source, Fact>,
  now: Int,
) -> (List<Size>, Known<Source, Fact>) {
  var batch = Batch.with_known(payment_rules(), positions.map(at => payments[at]), known, now)
  while batch.next_round() is some(requests) {
    Console.print("next round")
    for request in requests {
      Console.print("  {request.kind}: {request.keys.join(" ")}")
      rows = fetch(request, now) catch e {
        batch.answer_failed(request, e.reason)
        continue
      }

      batch.answer_exhaustively(request, rows)
    }
  }

  (judged, handed_on) = batch.finish_with_known()
  var unverified = List<Size>()
  for index, (_, verdict) in judged {
    Console.print("payment {positions[index] + 1} is {describe(verdict)}")
    if verdict is :unverifiable(_) { unverified.push(positions[index]) }
  }

  (unverified, handed_on)
}

fn process(payments: [Payment]) {
  firsts = set_aside_repeats(payments)
  (unverified, known) = validate(payments, firsts, Known.new(), now: 1000)

  // The account is known by now, so the retry asks only about its region and the reference.
  Console.print(
    "retrying {unverified.size.with_noun("payment", "payments")} with {known.answers.size} known answers"
  )
  _ = validate(payments, unverified, known, now: 1010)
}

fn main() {
  process([
    Payment { account: "AC-1", cents: 500, currency: "EUR", reference: "r1" },
    Payment { account: "AC-1", cents: 900, currency: "USD", reference: "r2" },
    Payment { account: "oops", cents: 0, currency: "EUR", reference: "r3" },
    Payment { account: "AC-9", cents: 100, currency: "EUR", reference: "r4" },
    Payment { account: "AC-2", cents: 250, currency: "EUR", reference: "r5" },
    Payment { account: "AC-3", cents: 700, currency: "JPY", reference: "r6" },
    Payment { account: "AC-1", cents: 600, currency: "EUR", reference: "r1" },
  ])
}
