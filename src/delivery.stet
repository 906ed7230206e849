// The public routes by which game clients get resolved records.
import error
import json { Json, Tree }
import server/http { Anyone, Request, Response }
import server/verbs { Verbs }
import ./catalog { Reading }
import ./content { RecordKey }
import ./names { Name }
import ./records { Paging }
import ./resolution { Audience }
import ./state { database, State }
import ./values

// A page ends early once its values take about this much.
const max_page_bytes = 4_000_000

pub fn add_routes(edit router: http.Router<Text>) {
  // A record may require thousands of others. Such a read goes on, but gives way to the staff's.
  router.with(http.Options { slow: :cut }, group => {
    group.read("GET /content/:market/:type_name", list)
    group.read("GET /content/:market/:type_name/:id", show)
  })
}

// `locales` says which locale each translatable field came from, as for choosing a font.
data Delivered is Json {
  id: Text,
  fields: Map<Text, Tree> = Map(),
  locales: Map<Text, Text> = Map(),
  stale: List<Text> = [],
}

data DeliveredPage is Json { records: List<Delivered>, next: Text? }

// A withheld record gets the same 404 as one that doesn't exist.
fn show(_: Anyone, request: Request, market: Name, type_name: Name, id: Name) -> Response {
  body = database.read(request, state => {
    audience = catalog.audience_of(state, market)
    key = (type_name, id)
    if not catalog.find_available(state, audience, [key]).has(key) { fail error.not_found() }
    json.encode(deliver(state, audience, [key])[0])
  })

  respond(request, body)
}

fn list(_: Anyone, request: Request, market: Name, type_name: Name, paging: Paging) -> Response {
  body = database.read(request, state => {
    audience = catalog.audience_of(state, market)
    _ = error.found(state.types.get(type_name))

    // One more than the page holds shows whether there's another page.
    keys = next_available(state, audience, type_name, paging.after, paging.limit + 1)
    records = deliver(state, audience, keys.first_items(paging.limit))
    next = if records.size < keys.size { records.last()?.id } else { none }
    json.encode(DeliveredPage { records, next })
  })

  respond(request, body)
}

// A client or a cache may keep a response, but has to ask by its etag whether it still holds.
fn respond(request: Request, take body: Text) -> Response {
  var response = http.json(200, body).header("cache-control", "no-cache")
  response.apply_conditions(request)
  response
}

// Returns the next `count` records that the market may have, or all that are left.
fn next_available(
  state: State,
  audience: Audience,
  type_name: Name,
  after: Str,
  count: Int,
) -> List<RecordKey> {
  // Looking further each time keeps the work linear, however many are withheld.
  var window = count
  loop {
    keys = state.records.all().under(type_name).after((type_name, after)).limit(window).keys()
    available = catalog.find_available(state, audience, keys)
    found = keys.filter(key => available.has(key))
    if found.size >= count or keys.size < window { return found.first_items(count) }
    window *= 4
  }
}

// Resolves records that are known to be available, as many as fit on a page and at least one.
fn deliver(state: State, audience: Audience, keys: [RecordKey]) -> List<Delivered> {
  var readings = List<Reading>(), extras = List<RecordKey>(), page_bytes = 0
  for key in keys {
    reading = catalog.read_record(state, audience, key) else panic("an available record exists")
    for at, slot in reading.slots {
      page_bytes += reading.resolved[at]?.value.weight() else 0
      if not slot.field.is_required { extras.extend(catalog.references_in(reading.resolved[at])) }
    }

    readings.push(reading)
    if page_bytes >= max_page_bytes { break }
  }

  available_extras = catalog.find_available(state, audience, extras)
  List.filled_by(readings.size, at => delivered(keys[at].1, readings[at], available_extras))
}

fn delivered(id: Str, reading: Reading, available_extras: Set<RecordKey>) -> Delivered {
  var record = Delivered { id }
  for at, slot in reading.slots {
    resolved = reading.resolved[at] else continue
    name = slot.field.name

    // An optional reference to a withheld record is dropped, so a client can follow all that it
    // gets.
    record.fields[name] = values.to_json(match resolved.value {
      :references(keys) if not slot.field.is_required =>
        :references(keys.filter(key => available_extras.has(key)))
      else => resolved.value
    })

    if resolved.origin is :locale(tag) { record.locales[name] = tag }
    if resolved.is_stale { record.stale.push(name) }
  }

  record
}
