// Works out which records a market can't have, given that records require each other.
import ./content { RecordKey }

// One record in one market. It's lacking if it's known not to be available, whatever the others
// are. `dependents` are those that require it. There may be millions of these in all, so each is
// just a pointer to a shared key.
pub data Node { is_lacking: Bool = false, dependents: List<Frozen<RecordKey>> = [] }

pub type Graph = Map<RecordKey, Node>

// Whether these records could all be served, with no need for any other.
pub spec fn is_self_sufficient(graph: Graph, records: Set<RecordKey>) -> Bool {
  every key, node in graph {
    if records.has(key) {
      not node.is_lacking
    } else {
      every dependent in node.dependents { not records.has(dependent.value) }
    }
  }
}

pub spec fn is_unservable(graph: Graph, key: RecordKey) -> Bool {
  every records: Set<RecordKey> {
    if is_self_sufficient(graph, records) { not records.has(key) }
  }
}

// Records that require each other in a circle are all served, unless one of them lacks something.
pub fn find_withheld(graph: Graph) -> Set<RecordKey> {
  // A record that's served has all that it requires.
  claim every key, node in graph {
    if result.has(key) { has_dependents(result, graph, key) } else { not node.is_lacking }
  }

  // No record is withheld if there's any way to serve it.
  claim every key in result { is_unservable(graph, key) }

  var withheld = Set<RecordKey>(), pending = List<RecordKey>()
  for key, node in graph {
    invariant every other, its in graph {
      _rest.has(other) or not its.is_lacking or withheld.has(other)
    }

    invariant every other in withheld { is_unservable(graph, other) and pending.has(other) }

    if node.is_lacking {
      withheld.add(key)
      pending.push(key)
    }
  }

  while pending.pop() is some(lost) {
    invariant every key, node in graph { not node.is_lacking or withheld.has(key) }
    invariant every key in pending { withheld.has(key) }

    // Nothing is withheld without cause, and only pending records may have dependents that aren't.
    invariant every key in withheld { is_unservable(graph, key) }
    invariant every key in withheld { pending.has(key) or has_dependents(withheld, graph, key) }

    Node { dependents, .. } = graph.get(lost) else continue
    for at, dependent in dependents {
      invariant withheld.has(lost)
      invariant every key, node in graph { not node.is_lacking or withheld.has(key) }
      invariant every key in withheld { is_unservable(graph, key) }
      invariant every key in pending { withheld.has(key) }
      invariant every key in withheld {
        key == lost or pending.has(key) or has_dependents(withheld, graph, key)
      }

      invariant every key in dependents[..at] { withheld.has(key.value) }

      if not withheld.has(dependent.value) {
        withheld.add(dependent.value)
        pending.push(dependent.value)
      }
    }
  }

  withheld
}

spec fn has_dependents(withheld: Set<RecordKey>, graph: Graph, key: RecordKey) -> Bool {
  if graph.get(key) is some(node) {
    every dependent in node.dependents { withheld.has(dependent.value) }
  } else {
    true
  }
}
