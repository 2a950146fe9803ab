// Packs lookups into requests that a source can take in one call.
import ./ledger { Lookup }

pub type MaxKeys = Int where it >= 1

pub data Request<Kind: Key + Copy + Owned> { kind: Kind, keys: List<Text> }

// The most keys that a request may have.
internal data Limits<Kind: Key + Copy + Owned> { usual: MaxKeys, by_kind: Map<Kind, MaxKeys> }

internal fn Limits.max_keys(self, kind: Kind) -> MaxKeys { @by_kind.get(kind) else @usual }

// Returns as few requests as the limits allow. Those of one kind are next to each other.
internal fn pack<Kind: Key + Copy + Owned>(
  lookups: [Lookup<Kind>],
  limits: Limits<Kind>,
) -> List<Request<Kind>> {
  claim every request in result { limits.allows(request) }
  claim every lookup: Lookup<Kind> { times_requested(result, lookup) == lookups.count_of(lookup) }

  var requests = List<Request<Kind>>()
  groups = lookups.group_by(lookup => lookup.kind)
  for kind, group in groups {
    invariant every lookup: Lookup<Kind> {
      times_requested(requests, lookup)
        == if _rest.has(lookup.kind) { 0 } else { lookups.count_of(lookup) }
    }

    prove every lookup: Lookup<Kind> {
      group.count_of(lookup) == if lookup.kind == kind { lookups.count_of(lookup) } else { 0 }
    }

    requests.append(split(kind, group, limits.max_keys(kind)))
  }

  requests
}

fn split<Kind: Key + Copy + Owned>(
  kind: Kind,
  group: [Lookup<Kind>],
  max_keys: MaxKeys,
) -> List<Request<Kind>> {
  proved require every lookup in group { lookup.kind == kind }

  claim every request in result { request.kind == kind and 1 <= request.keys.size <= max_keys }
  claim every lookup: Lookup<Kind> { times_requested(result, lookup) == group.count_of(lookup) }

  var requests = List<Request<Kind>>()
  for lookup in group {
    if edit requests.last() is some(last) and last.keys.size < max_keys {
      last.keys.push(lookup.key)
    } else {
      requests.push(Request { kind, keys: [lookup.key] })
    }
  }

  requests
}

internal spec fn Limits.allows(self, request: Request<Kind>) -> Bool {
  1 <= request.keys.size <= if @by_kind.has(request.kind) { @by_kind[request.kind] } else { @usual }
}

internal spec fn Request.includes(self, lookup: Lookup<Kind>) -> Bool {
  lookup.kind == @kind and @keys.has(lookup.key)
}

internal spec fn times_requested<Kind: Key + Copy + Owned>(
  requests: [Request<Kind>],
  lookup: Lookup<Kind>,
) -> Int {
  requests.sum(request => if request.kind == lookup.kind {
    request.keys.count_of(lookup.key)
  } else {
    0
  })
}
