// Discarding a draft, which makes it the same as its record's published copy again.
import error
import ./access
import ./authorship
import ./content { Place, RecordKey, thawed }
import ./drafts
import ./names { Name, Tag }
import ./publication
import ./schema { ContentType }
import ./state { Rights, State }
import ./validity

// A refusal to discard words that the caller couldn't edit. `field` and `is_source` are about the
// first that were found, and `locales` covers the whole record.
pub data OthersWords { field: Name, is_source: Bool, locales: List<Tag> }

pub fn discard(edit state: State, editor: Str, key: RecordKey, version: Int) {
  claim if fails { identical(state, old state) }
  claim if validity.is_valid(old state) {
    succeeds == is_acceptable(old state, (old state).rights_of(editor), key, version)
  }

  // The draft holds exactly what's published, and the public sees no change.
  claim if succeeds and validity.is_valid(old state) {
    publication.looks_the_same(old state, state) and every field: Name {
      place = (key.0, field, key.1)
      identical(state.contents.row(place), publication.copy_at(state, place))
    }
  }

  claim if succeeds {
    state.records.row(key)?.stage == :published
      and if (old state).records.row(key)?.stage == :published {
        identical(state, old state)
      } else {
        publication.has_new_version(old state, state, key)
      }
  }

  // No other record's draft is touched.
  claim state.records.differs_only_at(old state.records, key)
  claim every place: Place {
    (place.0, place.2) == key
      or identical(state.contents.row(place), (old state).contents.row(place))
  }

  access.require_editor(state, editor)
  record = error.found(state.records.get(key))
  content_type = state.types.get(key.0) else panic("a type that has records can't be deleted")
  if not content_type.has_drafts {
    fail error.conflict("its type has no drafts", code: "no_drafts")
  }

  if record.version != version {
    fail error.conflict("that isn't its current version", code: "draft_changed")
  }

  match record.stage {
    :unpublished => fail error.conflict("it has no published copy", code: "not_published")
    :published => {}
    :edited => {
      check_words(state, state.rights_of(editor), key, content_type)
      drafts.restore(edit state, key, content_type)
    }
  }
}

spec fn is_acceptable(state: State, rights: Rights, key: RecordKey, version: Int) -> Bool {
  (rights.is_producer or rights.is_writer)
    and publication.has_drafts(state, key)
    and state.records.row(key)?.version == version
    and publication.has_copy(state, key)
    and every field: Name {
      place = (key.0, field, key.1)
      published = thawed(publication.copy_at(state, place))
      every tag: Tag {
        authorship.has_same_words(state.held_at(place), published, tag)
          or authorship.may_write(rights, state, place, tag)
      }
    }
}

// A discard is no way to change words that its caller couldn't edit.
fn check_words(state: State, rights: Rights, key: RecordKey, content_type: ContentType) {
  claim succeeds == every field in content_type.fields {
    place = (key.0, field.name, key.1)
    (draft, published) = (state.held_at(place), thawed(state.set_aside.row(place)))
    authorship.covers_words(rights, draft, published)
      and authorship.covers_words(rights, published, draft)
  }

  for field in content_type.fields {
    [locale, ..] = barred_in(state, rights, (key.0, field.name, key.1)) else continue
    fail OthersWords {
      field: field.name,
      is_source: locale == content_type.source_locale,
      locales: locales_in_the_way(state, rights, key, content_type),
    }
  }
}

fn locales_in_the_way(
  state: State,
  rights: Rights,
  key: RecordKey,
  content_type: ContentType,
) -> List<Tag> {
  claim every i in 1..result.size { result[i - 1] < result[i] }
  claim if validity.is_valid(state) {
    every tag: Tag {
      result.has(tag) == any field in content_type.fields {
        is_in_the_way(state, rights, (key.0, field.name, key.1), tag)
      }
    }
  }

  var locales = Set<Tag>()
  for done, field in content_type.fields {
    invariant if validity.is_valid(state) {
      every tag: Tag {
        locales.has(tag) == any earlier in content_type.fields[..done] {
          is_in_the_way(state, rights, (key.0, earlier.name, key.1), tag)
        }
      }
    }

    locales.extend(barred_in(state, rights, (key.0, field.name, key.1)))
  }

  in_order = locales.keys().sorted()
  prove every tag: Tag { in_order.has(tag) == locales.has(tag) }
  in_order
}

fn barred_in(state: State, rights: Rights, place: Place) -> List<Tag> {
  claim if validity.is_valid(state) {
    every tag: Tag { result.has(tag) == is_in_the_way(state, rights, place, tag) }
  }

  rights.barred_locales(state.contents.get(place), state.set_aside.get(place))
}

// Whether a discard would add, change or remove words here that these rights can't edit.
spec fn is_in_the_way(state: State, rights: Rights, place: Place, tag: Tag) -> Bool {
  not authorship.has_same_words(state.held_at(place), thawed(state.set_aside.row(place)), tag)
    and not authorship.may_write(rights, state, place, tag)
}
