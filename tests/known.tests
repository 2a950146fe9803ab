// Looking after the collection of known answers.
import deferred { Finding, Known, KnownAnswer }
import ./payments { Source, known_of, listed }

test "answers can be added, dropped by their time, forgotten and replaced" {
  var known = Known<Source, Text>.new()
  known.add(:accounts, "AC-1", :found("eu"), 1000)
  known.add(:accounts, "AC-2", :found("eu"), 1001)
  known.add(:accounts, "AC-3", :found("eu"), 1002)
  known.drop_before(1001)
  expect listed(known)
    == [(:accounts, "AC-2", :found("eu"), 1001), (:accounts, "AC-3", :found("eu"), 1002)]

  known.forget(:accounts, "AC-3")
  known.forget(:accounts, "AC-7")
  expect listed(known) == [(:accounts, "AC-2", :found("eu"), 1001)]

  known.add(:accounts, "AC-2", :missing, 900)
  expect listed(known) == [(:accounts, "AC-2", :missing, 900)]
  expect known.get(:accounts, "AC-2") == KnownAnswer { finding: Finding<Text>.missing, time: 900 }
  expect known.get(:accounts, "AC-1") is none
}

test "a question is its kind and its key, byte for byte" {
  var known = known_of([(:accounts, "eu", :missing, 1), (:regions, "eu", :found("Europe"), 2)])
  expect known.get(:regions, "EU") is none
  known.forget(:accounts, "eu")
  expect listed(known) == [(:regions, "eu", :found("Europe"), 2)]
}
