// The public routes by which game clients get resolved records, and the staff's preview of them.
part proofs/delivery

import error
import json { Json, Tree }
import server/http { Anyone, Request, Response, SignedIn }
import server/verbs { Verbs }
import ./catalog { Reading }
import ./content { Edition, RecordKey }
import ./due
import ./long_read
import ./names { Name }
import ./paging { PageSize, Paging, read_after }
import ./resolution { Audience, Resolved, Slot }
import ./state { database, State }
import ./survey
import ./validity
import ./values

// A page ends early once its values take about this much.
const max_page_bytes = 4_000_000

pub fn add_routes(edit router: http.Router<Text>) {
  // A record may require thousands of others.
  router.with(long_read.content, group => {
    group.read("GET /content/:market/:type_name", list)
    group.read("GET /content/:market/:type_name/:id", show)
    group.read("GET /preview/:market/:type_name", list_preview)
    group.read("GET /preview/:market/:type_name/:id", show_preview)
  })
}

// `locales` says which locale each translatable field came from, as for choosing a font.
data Delivered is Json {
  id: Text,
  fields: Map<Text, Tree> = Map(),
  locales: Map<Text, Text> = Map(),
  stale: List<Text> = [],
}

data DeliveredPage is Json { records: List<Delivered>, next: Text? }

// Whether this has all that the market is due of that record, and nothing else.
spec fn Delivered.is_due(self, state: State, audience: Audience, key: RecordKey) -> Bool {
  slots = due.slots_of(state, audience.edition, key)
  @id == key.1
    and (every slot in slots {
      @shows(slot.field.name, due.delivered(state, audience, slots, slot))
    })
    and every name: Text {
      slots.any(slot => slot.field.name == name) or @shows(name, none)
    }
}

spec fn Delivered.shows(self, name: Text, resolved: Resolved?) -> Bool {
  match resolved {
    none => not @fields.has(name) and not @locales.has(name) and not @stale.has(name)
    some(Resolved { value, origin, is_stale }) => @fields.get(name) is some(tree)
      and values.is_json_of(tree, value)
      and @stale.has(name) == is_stale
      and if origin is :locale(tag) { @locales.get(name) == tag } else { not @locales.has(name) }
  }
}

fn show(_: Anyone, request: Request, market: Name, type_name: Name, id: Name) -> Response {
  send_record(request, market, :public, (type_name, id))
}

fn show_preview(
  _: SignedIn<Text>,
  request: Request,
  market: Name,
  type_name: Name,
  id: Name,
) -> Response {
  send_record(request, market, :drafts, (type_name, id))
}

fn send_record(request: Request, market: Name, edition: Edition, key: RecordKey) -> Response {
  body = database.read(request, state => {
    json.encode(record_for(state, catalog.audience_of(state, market, edition), key))
  })

  respond(request, body)
}

// A withheld or unpublished record gets the same 404 as one that doesn't exist.
fn record_for(state: State, audience: Audience, key: RecordKey) -> Delivered {
  claim succeeds == due.is_available(state, audience, key)
  claim if succeeds and validity.is_valid(state) { result.is_due(state, audience, key) }

  if not survey.find_available(state, audience, [key]).has(key) { fail error.not_found() }
  deliver(state, audience, [key])[0]
}

fn list(_: Anyone, request: Request, market: Name, type_name: Name, paging: Paging) -> Response {
  send_page(request, market, :public, type_name, paging)
}

fn list_preview(
  _: SignedIn<Text>,
  request: Request,
  market: Name,
  type_name: Name,
  paging: Paging,
) -> Response {
  send_page(request, market, :drafts, type_name, paging)
}

fn send_page(
  request: Request,
  market: Name,
  edition: Edition,
  type_name: Name,
  paging: Paging,
) -> Response {
  body = database.read(request, state => {
    audience = catalog.audience_of(state, market, edition)
    _ = error.found(state.types.get(type_name))
    after = read_after(paging.after, text => Name.of(text))
    json.encode(page_for(state, audience, type_name, after else "", paging.limit))
  })

  respond(request, body)
}

fn page_for(
  state: State,
  audience: Audience,
  type_name: Name,
  after: Str,
  limit: PageSize,
) -> DeliveredPage {
  claim if validity.is_valid(state) {
    every record in result.records {
      any key: RecordKey {
        key.0 == type_name
          and due.is_available(state, audience, key)
          and record.is_due(state, audience, key)
      }
    }
  }

  // One more than the page holds shows whether there's another page.
  keys = next_available(state, audience, type_name, after, limit + 1)
  records = deliver(state, audience, keys.first_items(limit))
  next = if records.size < keys.size { records.last()?.id } else { none }
  DeliveredPage { records, next }
}

// A client or a cache may keep a response, but has to ask by its etag whether it still holds.
fn respond(request: Request, take body: Text) -> Response {
  var response = http.json(200, body).header("cache-control", "no-cache")
  response.apply_conditions(request)
  response
}

// Returns the next `count` records that the market may have, or all that are left.
fn next_available(
  state: State,
  audience: Audience,
  type_name: Name,
  after: Str,
  count: Int,
) -> List<RecordKey> {
  claim every key in result {
    key.0 == type_name and due.is_available(state, audience, key)
  }

  // Looking further each time keeps the work linear, however many are withheld.
  var window = count
  loop {
    keys = state.records.all().under(type_name).after((type_name, after)).limit(window).keys()
    available = survey.find_available(state, audience, keys)
    found = keys.filter(key => available.has(key))
    if found.size >= count or keys.size < window { return found.first_items(count) }
    window *= 4
  }
}

// Resolves records that are known to be available, as many as fit on a page and at least one.
fn deliver(state: State, audience: Audience, keys: [RecordKey]) -> List<Delivered> {
  claim min(keys.size, 1) <= result.size <= keys.size
  claim if validity.is_valid(state) {
    every at, record in result { record.is_due(state, audience, keys[at]) }
  }

  var readings = List<Reading>(), extras = List<RecordKey>(), page_bytes = 0
  for done, key in keys {
    invariant readings.size == done
    invariant every at, earlier in readings { earlier.is_of(state, audience, keys[at]) }
    invariant every earlier in readings {
      every at, slot in earlier.slots {
        slot.field.is_required or every other: RecordKey {
          if due.refers_to(earlier.resolved[at], other) { extras.has(other) }
        }
      }
    }

    reading = catalog.read_record(state, audience, key) else panic("an available record exists")
    for at, slot in reading.slots {
      page_bytes += reading.resolved[at]?.value.weight() else 0
      if not slot.field.is_required { extras.extend(catalog.references_in(reading.resolved[at])) }
    }

    readings.push(reading)
    if page_bytes >= max_page_bytes { break }
  }

  available_extras = survey.find_available(state, audience, extras)
  prove every done, reading in readings {
    is_trimmed_right(reading, available_extras, state, audience, keys[done])
  } by {
    trimming_is_right(reading, available_extras, state, audience, keys[done])
  }

  List.filled_by(readings.size, at => delivered(keys[at].1, readings[at], available_extras))
}

fn delivered(id: Str, reading: Reading, available_extras: Set<RecordKey>) -> Delivered {
  claim result.id == id
  claim if has_distinct_names(reading.slots) {
    every at, slot in reading.slots {
      result.shows(slot.field.name, trimmed(reading, at, available_extras))
    }
  }

  claim every name: Text {
    reading.slots.any(slot => slot.field.name == name) or result.shows(name, none)
  }

  var record = Delivered { id }
  for at, slot in reading.slots {
    invariant every other: Text {
      record.shows(other, none) or any i in 0..at { reading.slots[i].field.name == other }
    }

    invariant if has_distinct_names(reading.slots) {
      every i in 0..at {
        record.shows(reading.slots[i].field.name, trimmed(reading, i, available_extras))
      }
    }

    resolved = reading.resolved[at] else continue
    name = slot.field.name

    // An optional reference to a withheld record is dropped, so a client can follow all that it
    // gets.
    record.fields[name] = values.to_json(match resolved.value {
      :references(keys) if not slot.field.is_required =>
        :references(keys.filter(key => available_extras.has(key)))
      else => resolved.value
    })

    if resolved.origin is :locale(tag) { record.locales[name] = tag }
    if resolved.is_stale { record.stale.push(name) }
  }

  record
}
