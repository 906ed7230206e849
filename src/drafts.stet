// Keeps each record's draft apart from its published copy, and counts its versions.
import error
import ./content { Place, RecordKey, place_of, record_at }
import ./publication
import ./schema { ContentType }
import ./state { Record, Stage, State }
import ./validity

// A publish and a discard both make these two refusals.
pub fn require_drafts(state: State, key: RecordKey) {
  if not state.has_drafts(key.0) {
    fail error.conflict("its type has no drafts", code: "no_drafts")
  }
}

pub fn require_version(state: State, key: RecordKey, version: Int) {
  if state.records.get(key)?.version != version {
    fail error.conflict("that isn't its current version", code: "draft_changed")
  }
}

pub fn insert_record(edit state: State, key: RecordKey, content_type: ContentType) {
  state.last_version += 1
  stage: Stage = if content_type.has_drafts { :unpublished } else { :published }
  state.records.insert(key, Record { version: state.last_version, stage })
}

// Gives a record a new version, and keeps its published copy as it is. Call this before changing
// any of its content.
pub fn prepare_edit(edit state: State, key: RecordKey, content_type: ContentType) {
  proved require state.types.row(key.0) == content_type
  claim state.last_version == old state.last_version + 1
  claim state.records.differs_only_at(old state.records, key)
  claim (old state).records.row(key) is not none
  claim state.records.row(key) is some(record)
    and record.version == state.last_version
    and (not content_type.has_drafts or record.stage is not :published)
  claim if validity.is_valid(old state) {
    validity.is_valid(state) and publication.looks_the_same(old state, state)
  }

  var record = state.records.get(key) else panic("a record that's being edited exists")
  if content_type.has_drafts and record.stage is :published {
    set_aside(edit state, key, content_type)
    record.stage = :edited
  }

  state.last_version += 1
  record.version = state.last_version
  state.records.put(key, record)
}

fn set_aside(edit state: State, key: RecordKey, content_type: ContentType) {
  claim every place: Place {
    is_copied = record_at(place) == key
      and content_type.fields.any(field => field.name == place.1)
      and state.contents.row(place) is not none
    identical(
      state.set_aside.row(place),
      if is_copied { state.contents.row(place) } else { (old state).set_aside.row(place) },
    )
  }

  for field in content_type.fields {
    place = place_of(key, field.name)
    if state.contents.get(place) is some(content) { state.set_aside.put(place, content) }
  }
}

// Makes an edited record's draft the same as its published copy, under a new version.
pub fn restore(edit state: State, key: RecordKey, content_type: ContentType) {
  proved require state.types.row(key.0) == content_type
  proved require state.records.row(key)?.stage == :edited
  claim state.last_version == old state.last_version + 1
  claim state.records.differs_only_at(old state.records, key)
  claim state.records.row(key) == Record { version: state.last_version, stage: :published }
  claim every place: Place {
    if record_at(place) == key and content_type.fields.any(field => field.name == place.1) {
      identical(state.contents.row(place), (old state).set_aside.row(place))
        and state.set_aside.row(place) is none
    } else {
      identical(state.contents.row(place), (old state).contents.row(place))
        and identical(state.set_aside.row(place), (old state).set_aside.row(place))
    }
  }

  claim if validity.is_valid(old state) {
    validity.is_valid(state) and publication.looks_the_same(old state, state)
  }

  for field in content_type.fields {
    place = place_of(key, field.name)
    if state.set_aside.get(place) is some(content) {
      state.contents.put(place, content)
    } else {
      state.contents.remove(place)
    }
  }

  for field in content_type.fields { state.set_aside.remove(place_of(key, field.name)) }
  state.last_version += 1
  state.records.put(key, Record { version: state.last_version, stage: :published })
}

// Drops a record's published copy, and with `:published` makes its draft the new one.
pub fn set_stage(edit state: State, key: RecordKey, stage: Stage) {
  require stage is not :edited
  claim state.records.differs_only_at(old state.records, key)
  claim (old state).records.row(key) is some(was)
    and state.records.row(key) == Record { version: was.version, stage }
  claim every place: Place {
    record_at(place) == key
      or identical(state.set_aside.row(place), (old state).set_aside.row(place))
  }

  claim if validity.is_valid(old state) and publication.has_drafts(state, key) {
    validity.is_valid(state)
  }

  content_type = state.type_of(key) else panic("a record that's being published exists")
  for field in content_type.fields { state.set_aside.remove(place_of(key, field.name)) }
  _ = state.records.update(key, record => record.stage = stage)
}
