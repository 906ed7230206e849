// Steps toward the claims in exposure.stet.
part of exposure

spec fn mentions(content: Content, other: RecordKey) -> Bool {
  match content {
    :fixed(value) => value is :references(listed) and listed.has(other)
    :regional(regional) => (regional.default is some(:references(listed)) and listed.has(other))
      or any _, value in regional.by_country { value is :references(local) and local.has(other) }
    :translatable(_) => false
  }
}

spec fn holds(state: State, key: RecordKey, field: Name, other: RecordKey) -> Bool {
  publication.copy_at(state, place_of(key, field)) is some(content) and mentions(content, other)
}

proof fn requirements_are_declared(state: State, key: RecordKey) {
  claim every other: RecordKey {
    if validity.published_content_fits(state) and may_require(state, key, other) {
      state.types.row(key.0) is some(content_type) and any field in content_type.fields {
        field.is_required and field.kind is :references and holds(state, key, field.name, other)
      }
    }
  }
}
