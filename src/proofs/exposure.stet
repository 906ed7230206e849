// Steps toward the claims in exposure.stet.
part of exposure

spec fn leads(edges: [List<Size>], from: Int, to: Size) -> Bool {
  0 <= from < edges.size and edges[from].has(to)
}

spec fn is_marked(marks: [Bool], at: Size) -> Bool { at < marks.size and marks[at] }

// Only in valid data is it enough to read the fields that are defined as references.
pub spec fn is_required(
  before: State,
  after: State,
  named: Set<RecordKey>,
  key: RecordKey,
  other: RecordKey,
) -> Bool {
  (validity.is_valid(before) and may_require(before, key, other))
    or (validity.is_valid(after) and named.has(key) and may_require(after, key, other))
}

spec fn mentions(content: Content, other: RecordKey) -> Bool {
  match content {
    :fixed(value) => value is :references(listed) and listed.has(other)
    :regional(regional) => (regional.default is some(:references(listed)) and listed.has(other))
      or any _, value in regional.by_country { value is :references(local) and local.has(other) }
    :translatable(_) => false
  }
}

spec fn holds(state: State, key: RecordKey, field: Name, other: RecordKey) -> Bool {
  publication.copy_at(state, (key.0, field, key.1)) is some(content) and mentions(content, other)
}

proof fn requirements_are_declared(state: State, key: RecordKey) {
  claim every other: RecordKey {
    if validity.is_valid(state) and may_require(state, key, other) {
      state.types.row(key.0) is some(content_type) and any field in content_type.fields {
        field.is_required and field.kind is :references and holds(state, key, field.name, other)
      }
    }
  }
}
