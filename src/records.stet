// The routes by which staff read and edit records.
import error
import json { Json, Tree }
import server/http { Created, Request, Response, SignedIn }
import server/verbs { Verbs }
import ./access
import ./content { Content }
import ./drafts
import ./editing
import ./long_read
import ./names { Country, Name, Tag }
import ./paging { Paging, page_of }
import ./passage { Passage }
import ./state { database }
import ./values

const max_records = 100_000

pub fn add_routes(edit router: http.Router<Text>) {
  router.read("GET /records/:type_name", list)
  router.write("POST /records/:type_name", create)
  router.read("GET /records/:type_name/:id", show)
  router.write("PATCH /records/:type_name/:id", update)
  router.write("PATCH /records/:type_name/:id/countries/:country", update_country)
  router.write("PATCH /records/:type_name/:id/translations/:locale", translate)
  router.write("DELETE /records/:type_name/:id", delete)
  router.with(long_read.staff_list, group => group.read("GET /drafts", list_pending))
}

data IdPage is Json { ids: List<Text>, next: Text? }

fn list(_: SignedIn<Text>, request: Request, type_name: Name, paging: Paging) -> IdPage {
  database.read(request, state => {
    _ = error.found(state.types.get(type_name))
    page = page_of<Text>(state, type_name, paging, ((_, id), _) => id)
    IdPage { ids: page.items, next: page.next }
  })
}

data Pending is Json { record: Text, version: Int, is_published: Bool }
data PendingPage is Json { records: List<Pending>, next: Text? }

fn list_pending(_: SignedIn<Text>, request: Request, paging: Paging) -> PendingPage {
  database.read(request, state => {
    page = page_of<Pending>(state, none, paging, (key, record) => {
      if not record.is_pending() { return none }
      Pending {
        record: content.key_text(key),
        version: record.version,
        is_published: record.stage is :edited,
      }
    })

    PendingPage { records: page.items, next: page.next }
  })
}

data NewRecord is Json { id: Name, fields: Map<Text, Tree> = Map() }
data RecordId is Json { id: Text }

fn create(caller: SignedIn<Text>, request: Request, type_name: Name, new: NewRecord) -> Response {
  database.write(request, caller, (state, tx) => {
    access.require_editor(state, tx.user_id)
    content_type = error.found(state.types.get(type_name))
    key = (type_name, new.id)
    if state.records.has(key) { fail error.conflict("that id is in use", code: "taken") }
    if state.records.size() >= max_records {
      fail error.conflict("there can be at most {max_records} records", code: "over_quota")
    }

    drafts.insert_record(edit state, key, content_type)
    editing.set_fields(edit state, tx.user_id, key, new.fields)
    Created(RecordId { id: new.id }).respond()
  })
}

data FieldValues is Json { fields: Map<Text, Tree> }

fn update(
  caller: SignedIn<Text>,
  request: Request,
  type_name: Name,
  id: Name,
  sent: FieldValues,
) -> Response {
  database.write(request, caller, (state, tx) => {
    editing.set_fields(edit state, tx.user_id, (type_name, id), sent.fields)
    http.empty(204)
  })
}

fn update_country(
  caller: SignedIn<Text>,
  request: Request,
  type_name: Name,
  id: Name,
  country: Country,
  sent: FieldValues,
) -> Response {
  database.write(request, caller, (state, tx) => {
    editing.set_country_values(edit state, tx.user_id, (type_name, id), country, sent.fields)
    http.empty(204)
  })
}

data Translations is Json { fields: Map<Text, editing.Translation?> }

fn translate(
  caller: SignedIn<Text>,
  request: Request,
  type_name: Name,
  id: Name,
  locale: Tag,
  sent: Translations,
) -> Response {
  database.write(request, caller, (state, tx) => {
    editing.set_translations(edit state, tx.user_id, (type_name, id), locale, sent.fields)
    http.empty(204)
  })
}

fn delete(caller: SignedIn<Text>, request: Request, type_name: Name, id: Name) -> Response {
  database.write(request, caller, (state, tx) => {
    access.require_producer(state, tx.user_id)
    editing.remove_record(edit state, (type_name, id))
    http.empty(204)
  })
}

pub data WordingView is Json { text: Text, revision: Int, from: Text?, is_stale: Bool }

data FieldView is Json {
  value: Tree? = none,
  default: Tree? = none,
  countries: Map<Text, Tree>? = none,
  locales: Map<Text, WordingView>? = none,
}

data RecordView is Json {
  id: Text,
  version: Int?,
  source_locale: Text,
  fields: Map<Text, FieldView>,
}

fn show(_: SignedIn<Text>, request: Request, type_name: Name, id: Name) -> RecordView {
  database.read(request, state => {
    content_type = error.found(state.type_of((type_name, id)))
    var fields = Map<Text, FieldView>()
    for field in content_type.fields {
      if state.content_of((type_name, id), field.name) is some(stored) {
        fields[field.name] = field_view(stored)
      }
    }

    version = if content_type.has_drafts {
      state.records.get((type_name, id))?.version
    } else {
      none
    }

    RecordView { id, version, source_locale: content_type.source_locale, fields }
  })
}

fn field_view(stored: Content) -> FieldView {
  match stored {
    :fixed(value) => FieldView { value: values.to_json(value) }
    :regional(regional) => FieldView {
      default: regional.default.map(value => values.to_json(value)),
      countries: Map.of_pairs(
        regional.by_country.map((country, value) => (Text(country), values.to_json(value)))
      ),
    }
    :translatable(passage) => {
      var locales = Map<Text, WordingView>()
      for tag, _ in passage.wordings {
        if wording_view(passage, tag) is some(view) { locales[tag] = view }
      }

      FieldView { locales }
    }
  }
}

pub fn wording_view(passage: Passage, locale: Tag) -> WordingView? {
  wording = try passage.wordings.get(locale)
  WordingView {
    text: wording.text,
    revision: wording.revision,
    from: wording.lineage.last()?.locale,
    is_stale: passage.is_stale(locale),
  }
}
