// Works out which records a market can't have, given that records require each other.
import ./content { RecordKey }

// What one record needs in one market. It's complete if it exists and has every required field.
pub data Needs { is_complete: Bool, requires: List<RecordKey> }

pub type Graph = Map<RecordKey, Needs>

// Whether these records could all be served, with no need for any other.
pub spec fn is_self_sufficient(graph: Graph, records: Set<RecordKey>) -> Bool {
  every key, needs in graph {
    if records.has(key) {
      needs.is_complete and every other in needs.requires { records.has(other) }
    }
  }
}

pub spec fn is_unservable(graph: Graph, key: RecordKey) -> Bool {
  every records: Set<RecordKey> {
    if is_self_sufficient(graph, records) { not records.has(key) }
  }
}

// Records that require each other in a circle are all served, unless one of them lacks something.
pub fn find_withheld(graph: Graph) -> Set<RecordKey> {
  // A record that's served has all that it requires.
  claim every key, needs in graph {
    if not result.has(key) {
      needs.is_complete and every other in needs.requires { not result.has(other) }
    }
  }

  // No record is withheld if there's any way to serve it.
  claim every key in result { is_unservable(graph, key) }

  dependents = dependents_in(graph)
  var withheld = Set<RecordKey>(), pending = List<RecordKey>()
  for key, needs in graph {
    invariant every other, its in graph {
      _rest.has(other) or its.is_complete or withheld.has(other)
    }

    invariant every other in withheld { is_unservable(graph, other) and pending.has(other) }

    if not needs.is_complete {
      withheld.add(key)
      pending.push(key)
    }
  }

  while pending.pop() is some(lost) {
    invariant every key, needs in graph { needs.is_complete or withheld.has(key) }
    invariant every key in pending { withheld.has(key) }

    // Nothing is withheld without cause, and only pending records may have dependents that aren't.
    invariant every key in withheld { is_unservable(graph, key) }
    invariant every key in withheld {
      pending.has(key) or has_dependents(withheld, dependents, key)
    }

    keys = dependents.get(lost) else continue
    for at, dependent in keys {
      invariant withheld.has(lost)
      invariant every key, needs in graph { needs.is_complete or withheld.has(key) }
      invariant every key in withheld { is_unservable(graph, key) }
      invariant every key in pending { withheld.has(key) }
      invariant every key in withheld {
        key == lost or pending.has(key) or has_dependents(withheld, dependents, key)
      }

      invariant every key in keys[..at] { withheld.has(key) }

      if not withheld.has(dependent) {
        withheld.add(dependent)
        pending.push(dependent)
      }
    }
  }

  withheld
}

spec fn has_dependents(
  withheld: Set<RecordKey>,
  dependents: Map<RecordKey, List<RecordKey>>,
  key: RecordKey,
) -> Bool {
  if dependents.get(key) is some(keys) {
    every dependent in keys { withheld.has(dependent) }
  } else {
    true
  }
}

// Returns the records that require each record.
fn dependents_in(graph: Graph) -> Map<RecordKey, List<RecordKey>> {
  claim every key, needs in graph {
    every other in needs.requires { result.get(other) is some(keys) and keys.has(key) }
  }

  claim every other, keys in result {
    every key in keys { graph.get(key) is some(needs) and needs.requires.has(other) }
  }

  var dependents = Map<RecordKey, List<RecordKey>>()
  for key, needs in graph {
    for other in needs.requires { dependents.get_or_insert(other, []).push(key) }
  }

  dependents
}
