type Source = account | region

const ann = Lookup<Source> { kind: :account, key: "ann" }

fn is_usable(finding: Finding<Int>, time: Int, now: Int, ages: Ages<Source>) -> Bool {
  var known = Known<Source, Int>.new()
  known.add(ann.kind, ann.key, finding, time)
  Memory { known, ages, now }.recall(ann) is not none
}

fn account_ages(found: MaxAge, missing: MaxAge) -> Ages<Source> {
  Ages { found: Map.of_pairs([(:account, found)]), missing: Map.of_pairs([(:account, missing)]) }
}

test "an answer is usable from its own time to the end of its age, inclusive" {
  ages = account_ages(found: 3, missing: 0)
  times = [8, 9, 10, 11, 12, 13, 14]
  expect times.filter(now => is_usable(:found(1), 10, now, ages)) == [10, 11, 12, 13]
  expect times.filter(now => is_usable(:missing, 10, now, ages)) == [10]
}

test "an age covers only its own kind, and only found or only missing" {
  of_accounts = Map<Source, MaxAge>.of_pairs([(:account, 5)])
  of_regions = Map<Source, MaxAge>.of_pairs([(:region, 5)])
  expect not is_usable(:found(1), 10, 10, Ages { found: of_regions, missing: of_accounts })
  expect not is_usable(:missing, 10, 10, Ages { found: of_accounts, missing: of_regions })
}

test "times may be negative, or too far apart to subtract" {
  earliest = Int.min_value()
  latest = Int.max_value()
  ages = account_ages(found: latest, missing: latest)
  expect is_usable(:missing, earliest, -1, ages) and is_usable(:missing, latest, latest, ages)
  expect not is_usable(:missing, earliest, each(0, latest), ages)
  expect not is_usable(:missing, latest, earliest, ages)
}
