// What's published, and what a change may do to that and to versions. Only claims use this.
import ./authorship
import ./content { Content, Place, RecordKey, place_of, record_at }
import ./names { Name, Tag }
import ./rights { Rights }
import ./state { State }

pub spec fn has_copy(state: State, key: RecordKey) -> Bool {
  state.records.row(key) is some(record) and record.stage is not :unpublished
}

// What a field holds in its record's published copy.
pub spec fn copy_at(state: State, place: Place) -> Frozen<Content>? {
  record = try state.records.row(record_at(place))
  match record.stage {
    :published => state.contents.row(place)
    :edited => state.set_aside.row(place)
    :unpublished => none
  }
}

pub spec fn has_drafts(state: State, key: RecordKey) -> Bool {
  state.types.row(key.0)?.has_drafts == true
}

pub spec fn keeps_copy(before: State, after: State, key: RecordKey) -> Bool {
  has_copy(after, key) == has_copy(before, key) and every field: Name {
    identical(copy_at(after, place_of(key, field)), copy_at(before, place_of(key, field)))
  }
}

pub spec fn keeps_definitions(before: State, after: State) -> Bool {
  (every tag: Tag { after.locales.row(tag) == before.locales.row(tag) }) and every name: Name {
    after.markets.row(name) == before.markets.row(name)
      and after.types.row(name) == before.types.row(name)
  }
}

// Whether the two states agree in all that goes into a reply to the public.
pub spec fn looks_the_same(before: State, after: State) -> Bool {
  keeps_definitions(before, after) and every key: RecordKey { keeps_copy(before, after, key) }
}

// A change that makes or edits a draft shows the public nothing, even if it's a producer's.
pub spec fn hides_drafts(before: State, after: State) -> Bool {
  looks_the_same(before, after) or every key: RecordKey {
    not (has_drafts(before, key) and has_new_version(before, after, key))
  }
}

// No record has had a version that's over `last_version`.
pub spec fn has_new_version(before: State, after: State, key: RecordKey) -> Bool {
  after.records.row(key) is some(record) and record.version > before.last_version
}

// One version of a record always means the same draft, less any fields that were deleted.
pub spec fn counts_versions(before: State, after: State) -> Bool {
  after.last_version >= before.last_version
    and (every key: RecordKey {
      after.records.row(key) is none
        or has_new_version(before, after, key)
        or after.records.row(key)?.version == before.records.row(key)?.version
    })
    and every place: Place {
      identical(after.contents.row(place), before.contents.row(place))
        or has_new_version(before, after, record_at(place))
        or not authorship.has_place(after, place)
    }
}

pub spec fn is_left_to_producers(rights: Rights, before: State, after: State) -> Bool {
  rights.is_producer or every key: RecordKey {
    not has_drafts(before, key) or keeps_copy(before, after, key)
  }
}

// Whether a discard put this field's published copy back in its draft.
pub spec fn is_restored(before: State, after: State, place: Place) -> Bool {
  before.records.row(record_at(place))?.stage == :edited
    and after.records.row(record_at(place))?.stage == :published
    and identical(after.contents.row(place), copy_at(before, place))
}

// What an edit of one record's fields may do to versions and to published copies.
pub spec fn is_edit_of(key: RecordKey, before: State, after: State) -> Bool {
  counts_versions(before, after) and every other: RecordKey {
    (other == key or after.records.row(other) == before.records.row(other))
      and (keeps_copy(before, after, other) or (other == key and not has_drafts(before, key)))
  }
}
