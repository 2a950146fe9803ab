import system { FakeLog, FakeStdout }

test "the demo shows its rounds, each kind of verdict, and a retry" {
  var stdout = FakeStdout.new()
  code = with Console = edit stdout, Log = FakeLog.new() { main() }
  expect code == 0
  expect stdout.out.utf8_lossy().lines() == [
    "next round",
    "  accounts: AC-1 AC-9 AC-2",
    "  accounts: AC-3",
    "  references: r1 r2 r3",
    "  references: r4 r5 r6",
    "next round",
    "  regions: eu",
    "  regions: asia",
    "payment 1 is valid",
    "payment 2 is invalid: currency isn't used in the account's region",
    "payment 3 is invalid: cents has to be positive, account has to start with AC-",
    "payment 4 is invalid: account doesn't exist",
    "payment 5 is invalid: reference was already used",
    "payment 6 is unverifiable: account needs regions/asia",
    "retrying 1 payment with 11 known answers",
    "next round",
    "  regions: asia",
    "  references: r6",
    "payment 1 is valid",
  ]
}
