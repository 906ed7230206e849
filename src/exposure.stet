// Narrows the search for a publish's losses to the records that could matter.
//
// A studio is mostly text, which takes long to read and resolve for every market. This reads only
// the required references, and follows them as if each applied in every market.
part proofs/exposure

import ./availability { Graph, Number, Numbering }
import ./content { Content, RecordKey, place_of }
import ./due
import ./names { Name }
import ./publication
import ./resolution { Audience }
import ./state { State }
import ./validity

// Whether this record's published copy requires `other`, in any market that there could be.
pub spec fn may_require(state: State, key: RecordKey, other: RecordKey) -> Bool {
  any audience: Audience {
    due.requires(due.slots_of(state, :public, key), audience, other)
  }
}

// Whether each record outside `exposed` is neither named, nor may require one that's inside.
pub spec fn covers_dependents(
  exposed: Set<RecordKey>,
  named: Set<RecordKey>,
  state: State,
) -> Bool {
  every key: RecordKey {
    if state.records.row(key) is not none and not exposed.has(key) {
      not named.has(key) and every other: RecordKey {
        if state.records.row(other) is not none and may_require(state, key, other) {
          not exposed.has(other)
        }
      }
    }
  }
}

// Returns the `named` records and all that may require one, however indirectly, by type and id.
//
// This numbers every record, and walks that graph once. The numbers aren't passed on, since a
// survey walks a graph for each of up to 1,000 markets, and so has to number only the records that
// matter.
pub fn find_exposed(state: State, named: Set<RecordKey>) -> Set<RecordKey> {
  claim if validity.published_content_fits(state) { covers_dependents(result, named, state) }

  records = Set.of(state.records.all().keys())
  graph = possible_graph(state, records)
  is_named = List.filled_by(records.size, number => named.has(records.key_at(number)))
  is_exposed = availability.with_dependents(graph, is_named)
  exposed = availability.those_with(records, is_exposed, mark: true)

  // Without these steps, the proof needs the long search.
  prove every key: RecordKey { state.records.row(key) is none or records.has(key) }
  prove every key in records {
    records.position(key) is some(number) and exposed.has(key) == is_exposed[number]
  }

  exposed
}

fn possible_graph(state: State, records: Numbering) -> Graph {
  claim result.size == records.size
  claim if validity.published_content_fits(state) {
    every from in 0..records.size {
      every to in 0..records.size {
        if may_require(state, records.key_at(from), records.key_at(to)) {
          availability.has_link(result, from, to)
        }
      }
    }
  }

  no_links = Frozen.of(List<Number>())  // Most records require nothing, so they share this.
  List.filled_by(records.size, number => {
    numbers = numbers_of(possible_requirements(state, records.key_at(number)), records)
    some(if numbers.is_empty() { no_links } else { Frozen.of(numbers) })
  })
}

// Leaves out the records that don't exist.
fn numbers_of(keys: [RecordKey], records: Numbering) -> List<Number> {
  claim every number in 0..records.size {
    if keys.has(records.key_at(number)) {
      any found in result { found == number }
    }
  }

  var found = List<Number>()
  for key in keys {
    if records.position(key) is some(number) { found.push(Number(number)) }
  }

  found
}

fn possible_requirements(state: State, key: RecordKey) -> List<RecordKey> {
  claim if validity.published_content_fits(state) {
    every other: RecordKey {
      if may_require(state, key, other) { result.has(other) }
    }
  }

  fields = state.types.read(key.0, content_type => {
    content_type.fields.filter(field => field.is_required and field.kind is :references)
  }) else return []

  var keys = List<RecordKey>()
  for done, field in fields {
    invariant every earlier in fields[..done] {
      every other: RecordKey {
        not holds(state, key, earlier.name, other) or keys.has(other)
      }
    }

    if state.published_at(place_of(key, field.name)) is some(content) {
      add_references(edit keys, content)
    }
  }

  // The other kinds of field can be skipped because, where content fits, they hold no references.
  proof requirements_are_declared(state, key)
  keys
}

fn add_references(edit keys: List<RecordKey>, content: Content) {
  claim every other: RecordKey {
    keys.has(other) == ((old keys).has(other) or mentions(content, other))
  }

  match content {
    :fixed(:references(listed)) => keys.extend(listed)
    :regional(regional) => {
      if regional.default is some(:references(listed)) { keys.extend(listed) }
      for _, value in regional.by_country {
        if value is :references(listed) { keys.extend(listed) }
      }
    }
    :fixed(_) | :translatable(_) => {}
  }
}
