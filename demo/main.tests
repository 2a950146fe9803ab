import system { FakeLog, FakeStdout }

test "the demo shows its rounds, each kind of verdict, and a retry" {
  var stdout = FakeStdout.new()
  code = with Console = edit stdout, Log = FakeLog.new() { main() }
  expect code == 0
  expect stdout.out.utf8_lossy().lines() == [
    "payment 7 is set aside: it repeats the reference r1",
    "next round",
    "  accounts: AC-1 AC-9 AC-2",
    "  accounts: AC-3",
    "  references: r1 r2 r3",
    "  references: r4 r5 r6",
    "next round",
    "  regions: eu",
    "  regions: asia",
    "payment 1 is valid",
    "payment 2 is invalid: currency isn't used in the account's region",
    "payment 3 is invalid: cents has to be positive, account has to start with AC-",
    "payment 4 is invalid: account doesn't exist",
    "payment 5 is invalid: reference was already used",
    "payment 6 is unverifiable: account needs regions/asia",
    "retrying 1 payment with 11 known answers",
    "next round",
    "  regions: asia",
    "  references: r6",
    "payment 6 is valid",
  ]
}

// Returns the lines that the demo prints about these payments.
fn reports(payments: [Payment]) -> List<Text> {
  var stdout = FakeStdout.new()
  with Console = edit stdout { process(payments) }
  printed = stdout.out.utf8_lossy()
  printed.lines().filter(line => line.starts_with("payment ")).map(line => copy line)
}

const both_r1: List<Payment> = [
  Payment { account: "AC-1", cents: 500, currency: "EUR", reference: "r1" },
  Payment { account: "AC-1", cents: 600, currency: "EUR", reference: "r1" },
]

test "the second payment with a reference is set aside" {
  expect reports(both_r1)
    == ["payment 2 is set aside: it repeats the reference r1", "payment 1 is valid"]
}

test "given straight to one batch, both are valid" {
  var batch = Batch.new(payment_rules(), both_r1)
  while batch.next_round() is some(requests) {
    for request in requests { batch.answer_exhaustively(request, fetch(request, 1000)) }
  }

  expect batch.finish() == [:valid, :valid]
}

// These accounts give a valid payment, one that's retried and an invalid one.
table Payer | account: Str | currency: Str {
  european  | "AC-1"       | "EUR"
  asian     | "AC-3"       | "JPY"
  unknown   | "AC-9"       | "EUR"
}

type Reference = r1 | r2 | r3 | r5

test "each repeat of a reference is only set aside, and each other payment fares as it would alone" (
  drawn: List<(Payer, Reference)>,
) {
  payments = drawn.map(((payer, code)) => Payment {
    account: payer.account,
    cents: 100,
    currency: payer.currency,
    reference: code.name,
  })

  lines = reports(payments)
  for index, payment in payments {
    said = lines.filter_map(line => line.strip_prefix("payment {index + 1} is "))
    if payments[..index].any(earlier => earlier.reference == payment.reference) {
      expect said == ["set aside: it repeats the reference {payment.reference}"]
    } else {
      alone = reports([payment])
      expect said == alone.filter_map(line => line.strip_prefix("payment 1 is "))
    }
  }
}
