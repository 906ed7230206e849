// The route that discards a draft, which makes it the same as its record's published copy again.
import error
import json { Json }
import server/http { Request, Response, SignedIn }
import server/verbs { Verbs }
import ./access
import ./authorship
import ./content { Place, RecordKey, place_of, record_at, thawed }
import ./drafts
import ./names { Name, Tag }
import ./publication
import ./rights { Rights }
import ./schema { ContentType }
import ./state { database, State }
import ./validity

pub fn add_routes(edit router: http.Router<Text>) {
  router.write("POST /records/:type_name/:id/discard", discard_draft)
}

data DraftVersion is Json { version: Int }

fn discard_draft(
  caller: SignedIn<Text>,
  request: Request,
  type_name: Name,
  id: Name,
  sent: DraftVersion,
) -> Response {
  database.write(request, caller, (state, tx) => {
    discard(edit state, tx.user_id, (type_name, id), sent.version) catch Obstacle(obstacle) {
      return obstacle.to_response()
    }

    http.empty(204)
  })
}

pub fn discard(edit state: State, editor: Str, key: RecordKey, version: Int) {
  claim if fails { identical(state, old state) }
  claim if validity.is_valid(old state) {
    succeeds == is_acceptable(old state, (old state).rights_of(editor), key, version)
  }

  // The draft holds exactly what's published, and the public sees no change.
  claim if succeeds and validity.is_valid(old state) {
    publication.looks_the_same(old state, state) and every field: Name {
      place = place_of(key, field)
      identical(state.contents.row(place), publication.copy_at(state, place))
    }
  }

  claim if succeeds {
    state.records.row(key)?.stage == :published
      and if (old state).records.row(key)?.stage == :published {
        identical(state, old state)
      } else {
        publication.has_new_version(old state, state, key)
      }
  }

  // No other record's draft is touched.
  claim state.records.differs_only_at(old state.records, key)
  claim every place: Place {
    record_at(place) == key or identical(state.contents.row(place), (old state).contents.row(place))
  }

  access.require_editor(state, editor)
  record = error.found(state.records.get(key))
  drafts.require_drafts(state, key)
  drafts.require_version(state, key, version)

  match record.stage {
    :unpublished => fail error.conflict("it has no published copy", code: "not_published")
    :published => {}
    :edited => {
      content_type = state.types.get(key.0) else panic("a type that has records can't be deleted")
      rights = state.rights_of(editor)
      if find_obstacle(state, rights, key, content_type) is some(obstacle) { fail obstacle }
      drafts.restore(edit state, key, content_type)
    }
  }
}

spec fn is_acceptable(state: State, rights: Rights, key: RecordKey, version: Int) -> Bool {
  (rights.is_producer or rights.is_writer)
    and publication.has_drafts(state, key)
    and state.records.row(key)?.version == version
    and publication.has_copy(state, key)
    and every field: Name {
      place = place_of(key, field)
      published = thawed(publication.copy_at(state, place))
      every tag: Tag {
        authorship.has_same_words(state.held_at(place), published, tag)
          or authorship.may_write(rights, state, place, tag)
      }
    }
}

// The words that a discard would change, and that its caller couldn't edit. `field` and `is_source`
// are about the first of them, and `locales` covers the whole record.
pub data Obstacle { field: Name, is_source: Bool, locales: List<Tag> }

fn find_obstacle(
  state: State,
  rights: Rights,
  key: RecordKey,
  content_type: ContentType,
) -> Obstacle? {
  claim (result is none)
    == every field in content_type.fields { is_clear(state, rights, place_of(key, field.name)) }

  claim if result is some(Obstacle { locales, .. }) {
    every i in 1..locales.size { locales[i - 1] < locales[i] }
  }

  claim if validity.is_valid(state) {
    every tag: Tag {
      (result is some(obstacle) and obstacle.locales.has(tag)) == any field in content_type.fields {
        is_in_the_way(state, rights, place_of(key, field.name), tag)
      }
    }
  }

  var first: (Name, Tag)? = none, locales = Set<Tag>()
  for done, field in content_type.fields {
    invariant (first is none) == every earlier in content_type.fields[..done] {
      is_clear(state, rights, place_of(key, earlier.name))
    }

    invariant first is not none or every tag: Tag { not locales.has(tag) }
    invariant if validity.is_valid(state) {
      every tag: Tag {
        locales.has(tag) == any earlier in content_type.fields[..done] {
          is_in_the_way(state, rights, place_of(key, earlier.name), tag)
        }
      }
    }

    found = locales_in_the_way(state, rights, place_of(key, field.name))
    if first is none and found.first() is some(locale) { first = (field.name, locale) }
    locales.extend(found)
  }

  (field, locale) = try first
  in_order = locales.keys().sorted()
  prove every tag: Tag { in_order.has(tag) == locales.has(tag) }
  Obstacle { field, is_source: locale == content_type.source_locale, locales: in_order }
}

// The first of these decides the refusal's code. They're in the order that the draft stores its
// texts, and then the published copy's. That's usually the source text first, which makes it
// `not_a_writer`. But clearing the source text puts a translation in its place, and the same
// obstacle is then `not_your_locale`. Callers can see that, so sorting these would change replies.
fn locales_in_the_way(state: State, rights: Rights, place: Place) -> List<Tag> {
  claim result.is_empty() == is_clear(state, rights, place)
  claim if validity.is_valid(state) {
    every tag: Tag { result.has(tag) == is_in_the_way(state, rights, place, tag) }
  }

  rights.others_words(state.contents.get(place), state.set_aside.get(place))
}

spec fn is_clear(state: State, rights: Rights, place: Place) -> Bool {
  authorship.covers_words(rights, state.held_at(place), thawed(state.set_aside.row(place)))
}

// Whether a discard would add, change or remove words here that these rights can't edit.
spec fn is_in_the_way(state: State, rights: Rights, place: Place, tag: Tag) -> Bool {
  not authorship.has_same_words(state.held_at(place), thawed(state.set_aside.row(place)), tag)
    and not authorship.may_write(rights, state, place, tag)
}

data Refusal is Json { error: Text, message: Text, field: Text, locales: List<Tag> }

fn Obstacle.to_response(self) -> Response {
  (code, reason) = if @is_source {
    ("not_a_writer", "only a writer may discard a change to source text")
  } else {
    ("not_your_locale", "only its translator may discard a translation")
  }

  refusal = Refusal { error: code, message: "{@field}: {reason}", field: @field, locales: @locales }
  http.json(403, json.encode(refusal))
}
