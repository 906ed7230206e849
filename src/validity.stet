// What's true of the saved data at all times. store_rules.stet has every route prove that it keeps
// this true, so nothing here runs.
import ./content { Content, Place, RecordKey, Value, place_of, record_at }
import ./names { Name, Tag }
import ./publication
import ./schema { ContentType, Field, Kind }
import ./state { State }

pub spec fn is_valid(state: State) -> Bool {
  named_locales_exist(state)
    and records_have_types(state)
    and types_are_sound(state)
    and contents_fit(state)
    and set_aside_fits(state)
}

pub proof fn new_state_is_valid() { claim is_valid(State {}) }

spec fn named_locales_exist(state: State) -> Bool {
  every tag: Tag { state.locales.row(tag) is not none or is_unused(state, tag) }
}

pub spec fn is_unused(state: State, tag: Tag) -> Bool {
  in_no_chain = every other: Tag {
    if state.locales.row(other) is some(locale) { not locale.fallbacks.has(tag) }
  }

  in_no_market = every name: Name { state.markets.row(name)?.locale != tag }
  in_no_type = every name: Name { state.types.row(name)?.source_locale != tag }
  in_no_rights = every id: Text {
    if state.staff.row(id) is some(rights) { not rights.translates.has(tag) }
  }

  in_no_text = every place: Place { is_free_of(state.contents.row(place), tag) }

  in_no_copy = every place: Place { is_free_of(state.set_aside.row(place), tag) }
  in_no_chain and in_no_market and in_no_type and in_no_rights and in_no_text and in_no_copy
}

pub spec fn is_free_of(row: Frozen<Content>?, tag: Tag) -> Bool {
  if row is some(:translatable(passage)) {
    every other, wording in passage.wordings {
      other != tag and wording.lineage.last()?.locale != tag
    }
  } else {
    true
  }
}

// Only a record whose type has drafts can be pending.
spec fn records_have_types(state: State) -> Bool {
  every key: RecordKey {
    if state.records.row(key) is some(record) {
      state.types.row(key.0) is some(content_type)
        and (content_type.has_drafts or record.stage is :published)
        and record.version <= state.last_version
    }
  }
}

spec fn types_are_sound(state: State) -> Bool {
  every name: Name {
    if state.types.row(name) is some(content_type) { is_sound(content_type) }
  }
}

pub spec fn is_sound(content_type: ContentType) -> Bool {
  has_distinct_names(content_type.fields) and every field in content_type.fields {
    if field.varies_by is :language { field.kind is :text } else { field.group is none }
  }
}

pub spec fn has_distinct_names(fields: [Field]) -> Bool {
  every i in 0..fields.size {
    every j in 0..i { fields[i].name != fields[j].name }
  }
}

// All content belongs to a record and a field that exist, and is what that field should hold.
spec fn contents_fit(state: State) -> Bool {
  every place: Place {
    if state.contents.row(place) is some(content) {
      state.records.row(record_at(place)) is not none
        and state.types.row(place.0) is some(content_type)
        and any field in content_type.fields {
          field.name == place.1 and fits(content.value, field, content_type.source_locale)
        }
    }
  }
}

// So does each published copy that's set aside, and its record is one that has been edited.
spec fn set_aside_fits(state: State) -> Bool {
  every place: Place {
    if state.set_aside.row(place) is some(content) {
      state.records.row(record_at(place))?.stage == :edited
        and state.types.row(place.0) is some(content_type)
        and any field in content_type.fields {
          field.name == place.1 and fits(content.value, field, content_type.source_locale)
        }
    }
  }
}

// This is all that the search for losses assumes. Unlike `is_valid`, it's true of an earlier
// build's data in which a translation's `from` names a deleted locale.
pub spec fn published_content_fits(state: State) -> Bool {
  every key: RecordKey {
    if state.types.row(key.0) is some(content_type) {
      every field in content_type.fields {
        if publication.copy_at(state, place_of(key, field.name)) is some(content) {
          fits(content.value, field, content_type.source_locale)
        }
      }
    }
  }
}

pub proof fn valid_content_fits(state: State) {
  require is_valid(state)
  claim published_content_fits(state)
}

pub spec fn fits(content: Content, field: Field, source_locale: Tag) -> Bool {
  match content {
    :fixed(value) => field.varies_by is :nothing and kind_of(value) == field.kind
    :regional(regional) => field.varies_by is :country
      and (if regional.default is some(value) { kind_of(value) == field.kind } else { true })
      and every _, local in regional.by_country { kind_of(local) == field.kind }
    :translatable(passage) =>
      field.varies_by is :language and passage.source_locale == source_locale
  }
}

pub spec fn kind_of(value: Value) -> Kind {
  match value {
    :text(_) => :text
    :integer(_) => :integer
    :boolean(_) => :boolean
    :references(_) => :references
  }
}
