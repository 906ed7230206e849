// Keeps each record's draft apart from its published copy, and counts its versions.
import ./content { RecordKey }
import ./schema { ContentType }
import ./state { Record, Stage, State }

pub fn insert_record(edit state: State, key: RecordKey, content_type: ContentType) {
  state.last_version += 1
  stage: Stage = if content_type.has_drafts { :unpublished } else { :published }
  state.records.insert(key, Record { version: state.last_version, stage })
}

// Gives a record a new version, and keeps its published copy as it is. Call this before changing
// any of its content.
pub fn prepare_edit(edit state: State, key: RecordKey, content_type: ContentType) {
  var record = state.records.get(key) else panic("a record that's being edited exists")
  if content_type.has_drafts and record.stage is :published {
    for field in content_type.fields {
      place = (key.0, field.name, key.1)
      if state.contents.get(place) is some(content) { state.set_aside.put(place, content) }
    }

    record.stage = :edited
  }

  state.last_version += 1
  record.version = state.last_version
  state.records.put(key, record)
}

// Drops a record's published copy, and with `:published` makes its draft the new one.
pub fn set_stage(edit state: State, key: RecordKey, stage: Stage) {
  require stage is not :edited

  content_type = state.type_of(key) else panic("a record that's being published exists")
  for field in content_type.fields { state.set_aside.remove((key.0, field.name, key.1)) }
  _ = state.records.update(key, record => record.stage = stage)
}
