// The routes for content types.
import error
import json { Json }
import server/http { Request, Response, SignedIn }
import server/verbs { Verbs }
import ./access
import ./locales
import ./names { Name, Tag }
import ./schema { ContentType, Field, Fields }
import ./state { database, State }
import ./validity

const max_types = 1_000

pub fn add_routes(edit router: http.Router<Text>) {
  router.read("GET /types", list)
  router.read("GET /types/:type_name", show)

  // allow(mass-assignment): a producer sets every part of a content type.
  router.write("PUT /types/:type_name", put)
  router.write("DELETE /types/:type_name", delete)

  // This may remove a row for every record.
  router.with(
    http.Options { cpu: 10s },
    group => group.write("DELETE /types/:type_name/fields/:field", delete_field),
  )
}

data TypeList is Json { types: List<Name> }

fn list(_: SignedIn<Text>) -> TypeList { TypeList { types: database.state().types.all().keys() } }

fn show(_: SignedIn<Text>, type_name: Name) -> ContentType {
  error.found(database.state().types.get(type_name))
}

// Leaving out `has_drafts` keeps the type's setting.
data Definition { source_locale: Tag, fields: Fields, has_drafts: Bool? = none }
Definition is Json { null_is_none = false }

fn put(caller: SignedIn<Text>, request: Request, type_name: Str, sent: Definition) -> Response {
  database.write(request, caller, (state, tx) => {
    access.require_producer(state, tx.user_id)
    name = names.read_name(type_name)
    new = ContentType {
      source_locale: sent.source_locale,
      fields: sent.fields,
      has_drafts: sent.has_drafts else state.has_drafts(name),
    }

    locales.require_known(state, new.source_locale, "source_locale")
    check_fields(new)
    if state.types.get(name) is some(current) {
      check_keeps_content(state, name, current, new)
      if current.has_drafts and not new.has_drafts { check_none_pending(state, name) }
    }

    is_new = not state.types.has(name)
    if is_new and state.types.size() >= max_types {
      fail error.conflict("there can be at most {max_types} types", code: "over_quota")
    }

    state.types.put(name, new)
    http.json_of(if is_new { 201 } else { 200 }, new)
  })
}

fn check_fields(new: ContentType) {
  claim if succeeds { validity.is_sound(new) }

  for at, field in new.fields {
    if new.flaw_in(field) is some(flaw) {
      fail error.with_field(error.bad_request("{flaw}", code: "bad_field"), "fields[{at}]")
    }
  }
}

// A new definition mustn't drop what people have written, or change what it means.
fn check_keeps_content(state: State, name: Name, current: ContentType, new: ContentType) {
  claim if succeeds {
    every field in current.fields {
      current.stores_like(new, field) or every id: Name {
        state.contents.row((name, field.name, id)) is none
          and state.set_aside.row((name, field.name, id)) is none
      }
    }
  }

  for field in current.fields {
    if state.contents.count_under((name, field.name)) == 0
        and state.set_aside.count_under((name, field.name)) == 0 {
      continue
    }

    if not current.stores_like(new, field) {
      refusal = error.conflict(
        "has content, so it has to stay, with the same kind, varies_by and source locale",
        code: "has_content",
      )

      fail error.with_field(refusal, field.name)
    }
  }
}

// Without drafts a record has one copy, so its two have to be the same by then.
fn check_none_pending(state: State, name: Name) {
  claim if succeeds {
    every id: Name {
      if state.records.row((name, id)) is some(record) { record.stage is :published }
    }
  }

  if state.records.all().under(name).any(row => row.value().is_pending()) {
    fail error.conflict("that type has drafts that aren't published", code: "has_pending")
  }
}

// Deletes a field, along with what it holds in both copies of every record.
fn delete_field(
  caller: SignedIn<Text>,
  request: Request,
  type_name: Name,
  field: Name,
) -> Response {
  database.write(request, caller, (state, tx) => {
    access.require_producer(state, tx.user_id)
    current = error.found(state.types.get(type_name))
    _ = error.found(current.field(field))
    state.types.put(type_name, ContentType {
      ..current,
      fields: current.fields.filter(it => it.name != field),
    })

    _ = state.contents.remove_range(:under((type_name, field)))
    _ = state.set_aside.remove_range(:under((type_name, field)))
    http.empty(204)
  })
}

fn delete(caller: SignedIn<Text>, request: Request, type_name: Name) -> Response {
  database.write(request, caller, (state, tx) => {
    access.require_producer(state, tx.user_id)
    _ = error.found(state.types.get(type_name))
    if state.records.count_under(type_name) > 0 {
      fail error.conflict("that type still has records", code: "in_use")
    }

    state.types.remove(type_name)
    http.empty(204)
  })
}
