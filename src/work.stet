// What's left to translate into a locale.
import error
import json { Json }
import server/http { Request, SignedIn }
import server/verbs { Verbs }
import ./content { RecordKey }
import ./long_read
import ./names { Tag }
import ./paging { Paging, page_of }
import ./records { WordingView }
import ./state { database, State }

pub fn add_routes(edit router: http.Router<Text>) {
  router.with(long_read.staff_list, group => group.read("GET /locales/:locale/work", list))
}

// `translation` is the stale one, if there is one.
data FieldWork is Json { source: WordingView, translation: WordingView? }
data RecordWork is Json { record: Text, fields: Map<Text, FieldWork> }
data WorkPage is Json { records: List<RecordWork>, next: Text? }

fn list(_: SignedIn<Text>, request: Request, locale: Tag, paging: Paging) -> WorkPage {
  database.read(request, state => {
    _ = error.found(state.locales.get(locale))
    page = page_of(state, none, paging, (key, _) => work_on(state, key, locale))
    WorkPage { records: page.items, next: page.next }
  })
}

// Returns none if all of the record's source text has a fresh translation.
fn work_on(state: State, key: RecordKey, locale: Tag) -> RecordWork? {
  content_type = state.type_of(key) else panic("a type that has records can't be deleted")
  var fields = Map<Text, FieldWork>()
  for field in content_type.fields {
    some(:translatable(passage)) = state.content_of(key, field.name) else continue
    if passage.wordings.has(locale) and not passage.is_stale(locale) { continue }

    source = records.wording_view(passage, passage.source_locale) else continue
    fields[field.name] = FieldWork { source, translation: records.wording_view(passage, locale) }
  }

  if fields.is_empty() { none } else { RecordWork { record: content.key_text(key), fields } }
}
