// Narrows the search for a publish's losses to the records that could matter.
//
// A studio is mostly text, which takes long to read and resolve for every market. This reads only
// the required references, and follows them as if each applied in every market.
part proofs/exposure

import ./availability { Graph, Number, Numbering }
import ./content { Content, RecordKey, place_of }
import ./due
import ./names { Name }
import ./publication
import ./resolution { Audience }
import ./state { State }
import ./validity

// Whether this record's published copy requires `other`, in any market that there could be.
pub spec fn may_require(state: State, key: RecordKey, other: RecordKey) -> Bool {
  any audience: Audience {
    due.requires(due.slots_of(state, :public, key), audience, other)
  }
}

// Whether each record outside `exposed` is neither named, nor may require one that's inside.
pub spec fn covers_dependents(
  exposed: Set<RecordKey>,
  named: Set<RecordKey>,
  state: State,
) -> Bool {
  every key: RecordKey {
    if state.records.row(key) is not none and not exposed.has(key) {
      not named.has(key) and every other: RecordKey {
        if state.records.row(other) is not none and may_require(state, key, other) {
          not exposed.has(other)
        }
      }
    }
  }
}

// Whether `records` has each record that's exposed, and that will have a published copy.
pub spec fn has_the_exposed(
  records: Set<RecordKey>,
  named: Set<RecordKey>,
  before: State,
  after: State,
) -> Bool {
  any exposed: Set<RecordKey> {
    covers_dependents(exposed, named, before)
      and every key in exposed { records.has(key) or not publication.has_copy(after, key) }
  }
}

// Returns the records that a publish of the `named` ones exposes, which are those and all that may
// require one, along with all that these may require. A survey would find the latter by itself, but
// here they come by type and id, and the store is read over twice as fast in that order.
//
// This numbers every record for its two walks. The numbers aren't passed on, since a survey walks a
// graph for each of up to 1,000 markets, and so has to number only the records that matter.
pub fn records_to_read(before: State, after: State, named: Set<RecordKey>) -> Set<RecordKey> {
  claim if validity.published_content_fits(before) { has_the_exposed(result, named, before, after) }

  records = Set.of(before.records.all().keys())
  graph = possible_graph(before, records)
  is_named = List.filled_by(records.size, number => named.has(records.key_at(number)))
  is_exposed = availability.with_dependents(graph, is_named)

  var will_be_required = List.filled(records.size, false)
  for key in named {
    for number in numbers_of(possible_requirements(after, key), records) {
      will_be_required[number] = true
    }
  }

  // A record that's withdrawn can't be lost, so what it requires doesn't matter.
  is_start = List.filled_by(records.size, number => {
    will_be_required[number]
      or (is_exposed[number] and after.has_published_copy(records.key_at(number)))
  })

  is_read = availability.with_requirements(graph, is_start)
  to_read = availability.those_with(records, is_read, mark: true)
  prove if validity.published_content_fits(before) {
    has_the_exposed(to_read, named, before, after)
  } by {
    marks_are_enough(is_exposed, graph, records, to_read, named, before, after)
  }

  to_read
}

fn possible_graph(state: State, records: Numbering) -> Graph {
  claim result.size == records.size
  claim if validity.published_content_fits(state) { has_every_link(result, records, state) }

  no_links = Frozen.of(List<Number>())  // Most records require nothing, so they share this.
  List.filled_by(records.size, number => {
    numbers = numbers_of(possible_requirements(state, records.key_at(number)), records)
    some(if numbers.is_empty() { no_links } else { Frozen.of(numbers) })
  })
}

// Leaves out the records that don't exist.
fn numbers_of(keys: [RecordKey], records: Numbering) -> List<Number> {
  claim every number in 0..records.size {
    if keys.has(records.key_at(number)) {
      any found in result { found == number }
    }
  }

  var found = List<Number>()
  for key in keys {
    if records.position(key) is some(number) { found.push(Number(number)) }
  }

  found
}

fn possible_requirements(state: State, key: RecordKey) -> List<RecordKey> {
  claim if validity.published_content_fits(state) {
    every other: RecordKey {
      if may_require(state, key, other) { result.has(other) }
    }
  }

  fields = state.types.read(key.0, content_type => {
    content_type.fields.filter(field => field.is_required and field.kind is :references)
  }) else return []

  var keys = List<RecordKey>()
  for done, field in fields {
    invariant every earlier in fields[..done] {
      every other: RecordKey {
        not holds(state, key, earlier.name, other) or keys.has(other)
      }
    }

    if state.published_at(place_of(key, field.name)) is some(content) {
      add_references(edit keys, content)
    }
  }

  // The other kinds of field can be skipped because, where content fits, they hold no references.
  proof requirements_are_declared(state, key)
  keys
}

fn add_references(edit keys: List<RecordKey>, content: Content) {
  claim every other: RecordKey {
    keys.has(other) == ((old keys).has(other) or mentions(content, other))
  }

  match content {
    :fixed(:references(listed)) => keys.extend(listed)
    :regional(regional) => {
      if regional.default is some(:references(listed)) { keys.extend(listed) }
      for _, value in regional.by_country {
        if value is :references(listed) { keys.extend(listed) }
      }
    }
    :fixed(_) | :translatable(_) => {}
  }
}
