// The stored records as one market sees them. Nothing here is cached, so an edit counts at once.
import error
import ./availability { Graph, Needs }
import ./content { RecordKey }
import ./due
import ./names { Name }
import ./resolution { Audience, Resolved, Slot }
import ./state { State }

pub fn audience_of(state: State, market_name: Name) -> Audience {
  claim succeeds == (state.markets.row(market_name) is not none)
  claim if succeeds {
    state.markets.row(market_name) is some(saved)
      and result.locale == saved.locale
      and result.country == saved.country
      and state.locales.row(saved.locale) is some(chain)
      and result.fallbacks == chain.fallbacks
  }

  market = error.found(state.markets.get(market_name))
  locale = state.locales.get(market.locale) else panic("a market's locale can't be deleted")
  Audience { locale: market.locale, fallbacks: locale.fallbacks, country: market.country }
}

// A record's fields, and beside each the value that one market would get.
pub data Reading { slots: List<Slot>, resolved: List<Resolved?> } where resolved.size == slots.size

pub spec fn Reading.is_of(self, state: State, audience: Audience, key: RecordKey) -> Bool {
  slots = due.slots_of(state, key)
  identical(@slots[..], slots)
    and every i in 0..slots.size { @resolved[i] == due.resolved(slots, slots[i], audience) }
}

// Returns none if there's no such record.
pub fn read_record(state: State, audience: Audience, key: RecordKey) -> Reading? {
  claim (result is not none) == due.exists(state, key)
  claim if result is some(reading) { reading.is_of(state, audience, key) }

  content_type = try state.type_of(key)
  slots =
    content_type.fields.map(field => Slot { field, content: state.content_of(key, field.name) })
  Reading { resolved: resolution.resolve(slots, audience), slots }
}

pub fn Reading.needs(self) -> Needs {
  claim result.is_complete
    == every i in 0..@slots.size { not @slots[i].field.is_required or @resolved[i] is not none }

  claim every other: RecordKey {
    result.requires.has(other) == any i in 0..@slots.size {
      @slots[i].field.is_required and references_in(@resolved[i]).has(other)
    }
  }

  var needs = Needs { is_complete: true, requires: [] }
  for at, slot in @slots {
    if not slot.field.is_required { continue }
    if @resolved[at] is none { needs.is_complete = false }
    needs.requires.extend(references_in(@resolved[at]))
  }

  needs
}

pub fn references_in(resolved: Resolved?) -> [RecordKey] {
  claim every other: RecordKey {
    result.has(other) == (resolved?.value is some(:references(listed)) and listed.has(other))
  }

  if resolved is some(Resolved { value: :references(keys), .. }) { keys } else { [] }
}

spec fn are_needs_of(needs: Needs, state: State, audience: Audience, key: RecordKey) -> Bool {
  slots = due.slots_of(state, key)
  needs.is_complete == (due.exists(state, key) and due.is_complete(slots, audience))
    and every other: RecordKey {
      needs.requires.has(other) == (due.exists(state, key) and due.requires(slots, audience, other))
    }
}

fn needs_of(state: State, audience: Audience, key: RecordKey) -> Needs {
  claim are_needs_of(result, state, audience, key)

  read_record(state, audience, key)?.needs() else Needs { is_complete: false, requires: [] }
}

// Returns those that the market may have, among `wanted` and all that they require.
pub fn find_available(state: State, audience: Audience, wanted: [RecordKey]) -> Set<RecordKey> {
  // Whatever a served record requires is served too.
  claim due.can_all_be_served(state, audience, result)

  // A wanted record is served if it could be, along with any choice of others.
  claim every records: Set<RecordKey> {
    if due.can_all_be_served(state, audience, records) {
      every key in wanted { not records.has(key) or result.has(key) }
    }
  }

  // The same, for one record at a time.
  claim every key in result { due.is_available(state, audience, key) }
  claim every key in wanted { result.has(key) == due.is_available(state, audience, key) }

  graph = explore(state, audience, wanted)
  withheld = availability.find_withheld(graph)
  keys_except(graph, withheld)
}

fn keys_except(graph: Graph, withheld: Set<RecordKey>) -> Set<RecordKey> {
  claim every key: RecordKey {
    result.has(key) == (graph.has(key) and not withheld.has(key))
  }

  var keys = Set<RecordKey>()
  for key, _ in graph {
    if not withheld.has(key) { keys.add(key) }
  }

  keys
}

// Returns the needs of the wanted records, of those that they require, and so on.
fn explore(state: State, audience: Audience, wanted: [RecordKey]) -> Graph {
  claim every key in wanted { result.has(key) }
  claim every key, needs in result {
    are_needs_of(needs, state, audience, key)
      and every other in needs.requires { result.has(other) }
  }

  var graph = Graph(), pending = copy wanted
  while pending.pop() is some(key) {
    invariant every other in wanted { graph.has(other) or pending.has(other) }
    invariant every done, needs in graph {
      are_needs_of(needs, state, audience, done)
        and every other in needs.requires { graph.has(other) or pending.has(other) }
    }

    if graph.has(key) { continue }
    needs = needs_of(state, audience, key)
    pending.extend(needs.requires)
    graph[key] = needs
  }

  graph
}
