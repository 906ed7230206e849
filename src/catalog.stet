// The stored records as one market sees them. Nothing here is cached, so an edit counts at once.
import error
import ./availability { Graph, Node }
import ./content { Edition, RecordKey }
import ./due
import ./names { Name }
import ./resolution { Audience, Resolved, Slot }
import ./state { State }

// The memory limit of a request that calls `find_available`, which takes up to 16 bytes for each
// required reference. This is enough for as many as a request has time to follow.
pub const request_memory = 2 << 30

pub fn audience_of(state: State, market_name: Name, edition: Edition) -> Audience {
  claim succeeds == (state.markets.row(market_name) is not none)
  claim if succeeds {
    state.markets.row(market_name) is some(saved)
      and result.locale == saved.locale
      and result.country == saved.country
      and state.locales.row(saved.locale) is some(chain)
      and result.fallbacks == chain.fallbacks
      and result.edition == edition
  }

  market = error.found(state.markets.get(market_name))
  locale = state.locales.get(market.locale) else panic("a market's locale can't be deleted")
  Audience { locale: market.locale, fallbacks: locale.fallbacks, country: market.country, edition }
}

// A record's fields, and beside each the value that one market would get.
pub data Reading { slots: List<Slot>, resolved: List<Resolved?> } where resolved.size == slots.size

pub spec fn Reading.is_of(self, state: State, audience: Audience, key: RecordKey) -> Bool {
  slots = due.slots_of(state, audience.edition, key)
  identical(@slots[..], slots)
    and every i in 0..slots.size { @resolved[i] == due.resolved(slots, slots[i], audience) }
}

// Returns none if there's no such record, in the audience's edition.
pub fn read_record(state: State, audience: Audience, key: RecordKey) -> Reading? {
  claim (result is not none) == due.exists(state, audience.edition, key)
  claim if result is some(reading) { reading.is_of(state, audience, key) }

  slots = try read_slots(state, audience.edition, key)
  Reading { resolved: resolution.resolve(slots, audience), slots }
}

pub fn read_slots(state: State, edition: Edition, key: RecordKey) -> List<Slot>? {
  claim (result is not none) == due.exists(state, edition, key)
  claim if result is some(slots) { identical(slots[..], due.slots_of(state, edition, key)) }

  record = try state.records.get(key)
  rows = match (edition, record.stage) {
    (:drafts, _) | (:published, :published) => state.contents
    (:published, :edited) => state.set_aside
    (:published, :unpublished) => return none
  }

  content_type = try state.types.get(key.0)
  content_type.fields.map(field => Slot { field, content: rows.get((key.0, field.name, key.1)) })
}

// What one record needs in one market. It's complete if it exists and has every required field.
pub data Needs { is_complete: Bool, requires: List<RecordKey> }

pub fn needs_in(slots: [Slot], resolved: [Resolved?]) -> Needs {
  require resolved.size == slots.size
  claim result.is_complete
    == every i in 0..slots.size { not slots[i].field.is_required or resolved[i] is not none }

  claim every other: RecordKey {
    result.requires.has(other) == any i in 0..slots.size {
      slots[i].field.is_required and references_in(resolved[i]).has(other)
    }
  }

  var needs = Needs { is_complete: true, requires: [] }
  for at, slot in slots {
    if not slot.field.is_required { continue }
    if resolved[at] is none { needs.is_complete = false }
    needs.requires.extend(references_in(resolved[at]))
  }

  needs
}

pub fn references_in(resolved: Resolved?) -> [RecordKey] {
  claim every other: RecordKey {
    result.has(other) == (resolved?.value is some(:references(listed)) and listed.has(other))
  }

  if resolved is some(Resolved { value: :references(keys), .. }) { keys } else { [] }
}

pub spec fn are_needs_of(needs: Needs, state: State, audience: Audience, key: RecordKey) -> Bool {
  slots = due.slots_of(state, audience.edition, key)
  needs.is_complete
      == (due.exists(state, audience.edition, key) and due.is_complete(slots, audience))
    and every other: RecordKey {
      needs.requires.has(other)
        == (due.exists(state, audience.edition, key) and due.requires(slots, audience, other))
    }
}

pub fn needs_of(state: State, audience: Audience, key: RecordKey) -> Needs {
  claim are_needs_of(result, state, audience, key)

  reading = read_record(state, audience, key) else return Needs { is_complete: false, requires: [] }
  needs_in(reading.slots, reading.resolved)
}

// Returns those that the market may have, among `wanted` and all that they require.
pub fn find_available(state: State, audience: Audience, wanted: [RecordKey]) -> Set<RecordKey> {
  // Whatever a served record requires is served too.
  claim due.can_all_be_served(state, audience, result)

  // A wanted record is served if it could be, along with any choice of others.
  claim every records: Set<RecordKey> {
    if due.can_all_be_served(state, audience, records) {
      every key in wanted { not records.has(key) or result.has(key) }
    }
  }

  // The same, for one record at a time.
  claim every key in result { due.is_available(state, audience, key) }
  claim every key in wanted { result.has(key) == due.is_available(state, audience, key) }

  graph = explore(state, audience, wanted)
  withheld = availability.find_withheld(graph)
  keys_except(graph, withheld)
}

fn keys_except(graph: Graph, withheld: Set<RecordKey>) -> Set<RecordKey> {
  claim every key: RecordKey {
    result.has(key) == (graph.has(key) and not withheld.has(key))
  }

  var keys = Set<RecordKey>()
  for key, _ in graph {
    if not withheld.has(key) { keys.add(key) }
  }

  keys
}

// Returns a graph of the wanted records, of those that they require, and so on.
fn explore(state: State, audience: Audience, wanted: [RecordKey]) -> Graph {
  claim every key in wanted { result.has(key) }
  claim is_true_of(result, state, audience)
  claim every key, _ in result { is_explored(result, state, audience, key) }

  var graph = Graph(), pending = List<RecordKey>()
  for key in wanted { reach(edit graph, edit pending, key) }
  while pending.pop() is some(key) {
    invariant every other in pending { graph.has(other) }
    invariant is_true_of(graph, state, audience)
    invariant every other, _ in graph {
      pending.has(other) or is_explored(graph, state, audience, other)
    }

    // References to missing records stay out of the graph, since nothing limits how many differ.
    needs = needs_of(state, audience, key)
    if not needs.is_complete
        or needs.requires.any(other => not graph.has(other) and not state.records.has(other)) {
      graph[key].is_lacking = true
    } else {
      link(edit graph, edit pending, key, needs.requires)
    }
  }

  graph
}

// Lists `key` among the dependents of each record that it requires.
fn link(edit graph: Graph, edit pending: List<RecordKey>, key: RecordKey, requires: [RecordKey]) {
  claim every other: RecordKey {
    graph.has(other) == ((old graph).has(other) or requires.has(other))
      and pending.has(other)
        == ((old pending).has(other) or (graph.has(other) and not (old graph).has(other)))
      and is_lacking(graph, other) == is_lacking(old graph, other)
  }

  claim every one: RecordKey {
    every other: RecordKey {
      has_edge(graph, one, other)
        == (has_edge(old graph, one, other) or (one == key and requires.has(other)))
    }
  }

  dependent = Frozen.of(key)
  for other in requires {
    reach(edit graph, edit pending, other)
    graph[other].dependents.push(dependent)
  }
}

// Adds a record to the graph, to be explored, unless it's there already.
inline fn reach(edit graph: Graph, edit pending: List<RecordKey>, key: RecordKey) {
  if not graph.has(key) {
    graph[key] = Node {}
    pending.push(key)
  }
}

// Whether all that the graph says is so.
spec fn is_true_of(graph: Graph, state: State, audience: Audience) -> Bool {
  every key: RecordKey {
    not (is_lacking(graph, key) and due.is_available(state, audience, key))
      and every other: RecordKey {
        if has_edge(graph, key, other) {
          due.requires(due.slots_of(state, audience.edition, key), audience, other)
        }
      }
  }
}

// Whether the graph leaves out nothing that could withhold this record.
spec fn is_explored(graph: Graph, state: State, audience: Audience, key: RecordKey) -> Bool {
  slots = due.slots_of(state, audience.edition, key)
  is_lacking(graph, key)
    or (due.exists(state, audience.edition, key)
      and due.is_complete(slots, audience)
      and every other: RecordKey {
        if due.requires(slots, audience, other) { has_edge(graph, key, other) }
      })
}

spec fn is_lacking(graph: Graph, key: RecordKey) -> Bool { graph.get(key)?.is_lacking == true }

spec fn has_edge(graph: Graph, key: RecordKey, required: RecordKey) -> Bool {
  graph.get(required) is some(node) and any dependent in node.dependents { dependent.value == key }
}
