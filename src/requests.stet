// Packs lookups into requests that a source can take in one call.
import ./ledger { Lookup }

pub type MaxKeys = Int where it >= 1

pub data Request<Kind: Key + Copy + Owned> { kind: Kind, keys: List<Text> }

// The most keys that a request may have.
internal data Limits<Kind: Key + Copy + Owned> { usual: MaxKeys, by_kind: Map<Kind, MaxKeys> }

internal fn Limits.max_keys(self, kind: Kind) -> MaxKeys { @by_kind.get(kind) else @usual }

// Returns as few requests as the limits allow. Those of one kind are next to each other.
internal fn pack<Kind: Key + Copy + Owned>(
  lookups: [Lookup<Kind>],
  limits: Limits<Kind>,
) -> List<Request<Kind>> {
  var requests = List<Request<Kind>>()
  for kind, group in lookups.group_by(lookup => lookup.kind) {
    for chunk in group.chunks(limits.max_keys(kind)) {
      requests.push(Request { kind, keys: chunk.map(lookup => lookup.key) })
    }
  }

  requests
}
