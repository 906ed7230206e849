// Steps toward the claims in exposure.stet.
part of exposure

spec fn mentions(content: Content, other: RecordKey) -> Bool {
  match content {
    :fixed(value) => value is :references(listed) and listed.has(other)
    :regional(regional) => (regional.default is some(:references(listed)) and listed.has(other))
      or any _, value in regional.by_country { value is :references(local) and local.has(other) }
    :translatable(_) => false
  }
}

spec fn holds(state: State, key: RecordKey, field: Name, other: RecordKey) -> Bool {
  publication.copy_at(state, place_of(key, field)) is some(content) and mentions(content, other)
}

proof fn requirements_are_declared(state: State, key: RecordKey) {
  claim every other: RecordKey {
    if validity.published_content_fits(state) and may_require(state, key, other) {
      state.types.row(key.0) is some(content_type) and any field in content_type.fields {
        field.is_required and field.kind is :references and holds(state, key, field.name, other)
      }
    }
  }
}

spec fn has_every_link(graph: Graph, records: Numbering, state: State) -> Bool {
  every from in 0..records.size {
    every to in 0..records.size {
      if may_require(state, records.key_at(from), records.key_at(to)) {
        availability.has_link(graph, from, to)
      }
    }
  }
}

proof fn marks_are_enough(
  is_exposed: [Bool],
  graph: Graph,
  records: Numbering,
  to_read: Set<RecordKey>,
  named: Set<RecordKey>,
  before: State,
  after: State,
) {
  require every key: RecordKey { before.records.row(key) is none or records.has(key) }
  require graph.size == records.size, has_every_link(graph, records, before)
  require availability.marks_dependents(is_exposed, graph)
  require every number in 0..records.size {
    key = records.key_at(number)
    if is_exposed[number] {
      to_read.has(key) or not publication.has_copy(after, key)
    } else {
      not named.has(key)
    }
  }

  claim has_the_exposed(to_read, named, before, after)

  spec exposed = availability.those_with(records, is_exposed, mark: true)

  prove covers_dependents(exposed, named, before)
}
