type Source = account | region | product
type SmallLimit = Int where 1 <= it <= 4

test "lookups are grouped by kind, and split at that kind's limit" {
  pairs = [
    (Source.region, "eu"),
    (:account, "a"),
    (:region, "us"),
    (:account, "b"),
    (:account, "c"),
  ]
  lookups = pairs.map(((kind, key)) => Lookup { kind, key })
  limits = Limits<Source> { usual: 2, by_kind: Map.of_pairs([(:region, 1)]) }
  expect pack(lookups, limits) == [
    Request { kind: :region, keys: ["eu"] },
    Request { kind: :region, keys: ["us"] },
    Request { kind: :account, keys: ["a", "b"] },
    Request { kind: :account, keys: ["c"] },
  ]
}

test "each kind's keys keep their order, in the fewest requests" (
  lookups: List<Lookup<Source>>,
  limit: SmallLimit,
) {
  requests = pack(lookups, Limits<Source> { usual: limit, by_kind: Map() })
  expect requests.all(request => 1 <= request.keys.size <= limit)
  for kind in Source.all {
    keys = lookups.filter(lookup => lookup.kind == kind).map(lookup => lookup.key)
    of_kind = requests.filter(request => request.kind == kind)
    expect of_kind.flat_map(request => request.keys) == keys
    expect of_kind.size == keys.size.ceil_div(limit)
  }
}

test "the largest limit means one request for each kind" {
  lookups = ["a", "b"].map(key => Lookup<Source> { kind: :account, key })
  expect pack(lookups, Limits<Source> { usual: Int.max_value(), by_kind: Map() }).size == 1
}
