// Who requires whom, and so which records a market can't have. Reads and publishes both use this
// one shape, and this one walk along it.
import ./content { RecordKey }

// Some records, each of which goes by its position in the set.
pub type Numbering = Set<RecordKey>

// There may be millions of references, so each takes four bytes, and no lookup to follow.
pub type Number = u32

// The records that one requires, or none if it can't be served whatever the others are. The list is
// frozen so that the graphs of several markets can share it.
pub type Links = Frozen<List<Number>>?

// The links of each record in a numbering.
pub type Graph = List<Links>

pub spec fn is_numbered(records: Numbering, number: Int, key: RecordKey) -> Bool {
  0 <= number < records.size and records.key_at(number) == key
}

pub spec fn has_link(graph: Graph, dependent: Int, required: Int) -> Bool {
  0 <= dependent < graph.size
    and graph[dependent] is some(others)
    and any other in others.value { other == required }
}

pub spec fn is_marked(marks: [Bool], number: Int) -> Bool {
  0 <= number < marks.size and marks[number]
}

// Whether each record that requires a marked one is marked too.
pub spec fn marks_dependents(marks: [Bool], graph: Graph) -> Bool {
  marks.size == graph.size and every dependent in 0..graph.size {
    every required in 0..graph.size {
      if marks[required] and has_link(graph, dependent, required) { marks[dependent] }
    }
  }
}

// Whether the records that aren't marked could all be served, with no need for any other.
pub spec fn withholds_enough(marks: [Bool], graph: Graph) -> Bool {
  marks_dependents(marks, graph)
    and every number, links in graph { links is not none or marks[number] }
}

// Whether `marks` has every mark that `fewer` has.
pub spec fn is_within(fewer: [Bool], marks: [Bool]) -> Bool {
  every number in 0..fewer.size { not fewer[number] or is_marked(marks, number) }
}

// Returns whether each record is withheld. Those that require each other in a circle are all
// served, unless one of them lacks something.
pub fn find_withheld(graph: Graph) -> List<Bool> {
  // A record that's served has all that it requires.
  claim withholds_enough(result, graph)

  // No record is withheld if there's any way to serve it.
  claim every marks: List<Bool> {
    if withholds_enough(marks, graph) { is_within(result, marks) }
  }

  with_dependents(graph, graph.map(links => links is none))
}

// Marks the records that require a marked one, however indirectly, and no others.
pub fn with_dependents(graph: Graph, starts: [Bool]) -> List<Bool> {
  require starts.size == graph.size
  claim is_within(starts, result) and marks_dependents(result, graph)
  claim every marks: List<Bool> {
    if is_within(starts, marks) and marks_dependents(marks, graph) { is_within(result, marks) }
  }

  if not starts.has(true) { return starts }
  walk(dependents_in(graph), starts)
}

// Marks the records that a marked one requires, however indirectly.
pub fn with_requirements(graph: Graph, starts: [Bool]) -> List<Bool> {
  require starts.size == graph.size
  claim result.size == graph.size and is_within(starts, result)

  walk(graph.map(links => links?.value else []), starts)
}

// Whether each step from a marked record leads to another.
spec fn is_closed(marks: [Bool], steps: [List<Number>]) -> Bool {
  marks.size == steps.size and every from, targets in steps {
    not marks[from] or every to in targets { is_marked(marks, to) }
  }
}

// Marks all that can be reached from `starts`. `steps` says where each record leads.
fn walk(steps: [List<Number>], starts: [Bool]) -> List<Bool> {
  require starts.size == steps.size
  claim is_within(starts, result) and is_closed(result, steps)
  claim every marks: List<Bool> {
    if is_within(starts, marks) and is_closed(marks, steps) { is_within(result, marks) }
  }

  var is_reached = copy starts, pending = List<Size>()
  for number, is_start in starts {
    invariant every other: Size { pending.has(other) == (other < number and starts[other]) }

    if is_start { pending.push(number) }
  }

  while pending.pop() is some(from) {
    invariant every other in pending { is_marked(is_reached, other) }

    // Nothing is reached without cause.
    invariant every marks: List<Bool> {
      if is_within(starts, marks) and is_closed(marks, steps) { is_within(is_reached, marks) }
    }

    // Only a pending record may lead to one that isn't reached yet.
    invariant every i in 0..steps.size {
      if is_reached[i] and not pending.has(i) {
        every other in steps[i] { is_marked(is_reached, other) }
      }
    }

    for at, to in steps[from] {
      invariant is_reached.size == steps.size and is_within(starts, is_reached)

      invariant every i in 0..steps.size {
        if i != from and is_reached[i] and not pending.has(i) {
          every other in steps[i] { is_marked(is_reached, other) }
        }
      }

      invariant every other in steps[from][..at] { is_marked(is_reached, other) }

      if not is_reached[to] {
        is_reached[to] = true
        pending.push(to)
      }
    }
  }

  is_reached
}

// Returns, for each record, those that require it.
fn dependents_in(graph: Graph) -> List<List<Number>> {
  require graph.size <= 1 << 32  // as many as a Numbering can hold
  claim result.size == graph.size
  claim every required, listed in result {
    every dependent: Number {
      listed.has(dependent) == has_link(graph, dependent, required)
    }
  }

  var dependents = List.filled(graph.size, List<Number>())
  for number, links in graph {
    others = links else continue
    for done, other in others.value {
      invariant every required, listed in dependents {
        every dependent: Number {
          listed.has(dependent)
            == ((dependent < number and has_link(graph, dependent, required))
              or (dependent == number
                and any earlier in others.value[..done] { earlier == required }))
        }
      }

      dependents[other].push(Number(number))
    }
  }

  dependents
}

// Returns the records that have this mark, in the order of their numbers.
pub fn those_with(records: Numbering, marks: [Bool], mark: Bool) -> Set<RecordKey> {
  require marks.size == records.size
  claim every number in 0..records.size {
    marks[number] != mark or result.has(records.key_at(number))
  }

  claim every key in result {
    any number in 0..records.size { records.key_at(number) == key and marks[number] == mark }
  }

  var found = Set<RecordKey>()
  for number in 0..records.size {
    // So the set never fills up.
    invariant found.size <= number

    if marks[number] == mark { found.add(records.key_at(number)) }
  }

  found
}
