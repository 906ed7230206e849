// Narrows the search for a publish's losses to the records that could matter.
//
// A studio is mostly text, which takes long to read and resolve for every market. This reads only
// the required references, and follows them as if each applied in every market.
part proofs/exposure

import ./content { Content, RecordKey }
import ./due
import ./names { Name }
import ./publication
import ./resolution { Audience }
import ./state { State }
import ./validity

// Whether this record's published copy requires `other`, in any market that there could be.
pub spec fn may_require(state: State, key: RecordKey, other: RecordKey) -> Bool {
  any audience: Audience {
    due.requires(due.slots_of(state, :published, key), audience, other)
  }
}

// Every record, with edges to others. There may be millions of those, so they go by number.
pub type Web { numbers: Map<RecordKey, Size>, edges: List<List<Size>> }

pub spec fn Web.has_edge(self, key: RecordKey, other: RecordKey) -> Bool {
  @numbers.get(key) is some(from) and @numbers.get(other) is some(to) and leads(@edges, from, to)
}

pub spec fn Web.has(self, key: RecordKey) -> Bool { @numbers.has(key) }

// Returns a web that leads from each record to all that it may require, before or after a publish
// of the `named` ones.
pub fn requirements(before: State, after: State, named: Set<RecordKey>) -> Web {
  claim every key: RecordKey { before.records.row(key) is none or result.has(key) }
  claim every key: RecordKey {
    every other: RecordKey {
      if result.has(key) and result.has(other) and is_required(before, after, named, key, other) {
        result.has_edge(key, other)
      }
    }
  }

  keys = before.records.all().keys()
  var numbers = Map<RecordKey, Size>()
  for number, key in keys {
    invariant every earlier, at in numbers { at < keys.size and keys[at] == earlier }

    numbers[key] = number
  }

  var edges = List<List<Size>>()
  for done, key in keys {
    invariant edges.size == done
    invariant every at, earlier in keys[..done] {
      every other, number in numbers {
        if is_required(before, after, named, earlier, other) { edges[at].has(number) }
      }
    }

    var required = possible_requirements(before, key)
    if named.has(key) { required.append(possible_requirements(after, key)) }
    edges.push(numbers_of(required, numbers))
  }

  Web { numbers, edges }
}

// Leaves out the records that don't exist.
fn numbers_of(keys: [RecordKey], numbers: Map<RecordKey, Size>) -> List<Size> {
  claim every key, number in numbers { not keys.has(key) or result.has(number) }

  var found = List<Size>()
  for key in keys {
    if numbers.get(key) is some(number) { found.push(number) }
  }

  found
}

pub fn Web.reversed(self) -> Web {
  claim every key: RecordKey {
    result.has(key) == @has(key) and every other: RecordKey {
      if @has_edge(key, other) { result.has_edge(other, key) }
    }
  }

  var edges = List.filled(@edges.size, List<Size>())
  for from, targets in @edges {
    invariant every i in 0..from {
      every to in @edges[i] { leads(edges, to, i) }
    }

    for to in targets { edges[to].push(from) }
  }

  Web { numbers: @numbers, edges }
}

// Returns these records, and all that they lead to, however indirectly.
pub fn Web.reached_from(self, starts: [RecordKey]) -> Set<RecordKey> {
  claim every key in starts { not @has(key) or result.has(key) }
  claim every key in result {
    every other: RecordKey {
      if @has_edge(key, other) { result.has(other) }
    }
  }

  is_reached = reach(@edges, numbers_of(starts, @numbers))
  var reached = Set<RecordKey>()
  for key, number in @numbers {
    invariant every other in reached {
      @numbers.get(other) is some(at) and is_marked(is_reached, at)
    }

    invariant every other, at in @numbers {
      _rest.has(other) or not is_marked(is_reached, at) or reached.has(other)
    }

    if is_reached[number] { reached.add(key) }
  }

  reached
}

fn reach(edges: [List<Size>], take pending: List<Size>) -> List<Bool> {
  claim result.size == edges.size
  claim every start in old pending { is_marked(result, start) }
  claim every from, targets in edges {
    if result[from] {
      every to in targets { is_marked(result, to) }
    }
  }

  var is_reached = List.filled(edges.size, false)
  while pending.pop() is some(next) {
    invariant every start in old pending { pending.has(start) or is_marked(is_reached, start) }

    invariant every from, targets in edges {
      if is_reached[from] {
        every to in targets { pending.has(to) or is_marked(is_reached, to) }
      }
    }

    if is_reached[next] { continue }
    is_reached[next] = true
    pending.extend(edges[next])
  }

  is_reached
}

fn possible_requirements(state: State, key: RecordKey) -> List<RecordKey> {
  claim if validity.is_valid(state) {
    every other: RecordKey {
      if may_require(state, key, other) { result.has(other) }
    }
  }

  fields = state.types.read(key.0, content_type => {
    content_type.fields.filter(field => field.is_required and field.kind is :references)
  }) else return []

  var keys = List<RecordKey>()
  for done, field in fields {
    invariant every earlier in fields[..done] {
      every other: RecordKey {
        not holds(state, key, earlier.name, other) or keys.has(other)
      }
    }

    if state.published_at((key.0, field.name, key.1)) is some(content) {
      add_references(edit keys, content)
    }
  }

  proof requirements_are_declared(state, key)
  keys
}

fn add_references(edit keys: List<RecordKey>, content: Content) {
  claim every other: RecordKey {
    keys.has(other) == ((old keys).has(other) or mentions(content, other))
  }

  match content {
    :fixed(:references(listed)) => keys.extend(listed)
    :regional(regional) => {
      if regional.default is some(:references(listed)) { keys.extend(listed) }
      for _, value in regional.by_country {
        if value is :references(listed) { keys.extend(listed) }
      }
    }
    :fixed(_) | :translatable(_) => {}
  }
}
