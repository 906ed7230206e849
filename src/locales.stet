// The routes for locales and their fallback chains, and for the markets that use them.
import error
import json { Json }
import server/http { Anyone, Request, Response, SignedIn }
import server/store
import server/verbs { Verbs }
import ./access
import ./content { Content, Place }
import ./names { Country, Name, Tag }
import ./state { database, Locale, Market, State }
import ./validity

const max_locales = 200
const max_markets = 1_000

pub fn add_routes(edit router: http.Router<Text>) {
  router.read("GET /locales", list_locales)
  router.write("PUT /locales/:locale", put_locale)
  router.read("GET /markets", list_markets)
  router.write("PUT /markets/:market", put_market)
  router.write("DELETE /markets/:market", delete_market)

  // This looks through every field of every record.
  router.with(
    http.Options { cpu: 10s },
    group => group.write("DELETE /locales/:locale", delete_locale),
  )
}

// Fails with 400 unless the locale that a request gives in this field exists.
pub fn require_known(state: State, tag: Tag, field: Str) {
  if not state.locales.has(tag) {
    fail error.with_field(
      error.bad_request("there's no such locale", code: "unknown_locale"),
      field,
    )
  }
}

data LocaleBody is Json { fallbacks: List<Tag> }
data LocaleView is Json { tag: Text, fallbacks: List<Tag> }
data LocaleList is Json { locales: List<LocaleView> }

fn list_locales(_: SignedIn<Text>, request: Request) -> LocaleList {
  database.read(request, state => LocaleList {
    locales: state.locales.all().map(row => {
      LocaleView { tag: row.key(), fallbacks: row.value().fallbacks }
    }),
  })
}

fn put_locale(caller: SignedIn<Text>, request: Request, locale: Str, body: LocaleBody) -> Response {
  database.write(request, caller, (state, tx) => {
    access.require_producer(state, tx.user_id)
    tag = Tag.of(locale) else fail error.bad_request(
      "a tag looks like fr, fr-CA, es-419 or zh-Hant-TW",
      code: "bad_tag",
    )

    if body.fallbacks.has(tag) or Set.of(body.fallbacks).size < body.fallbacks.size {
      fail error.bad_request("a chain can have each locale only once", code: "repeated_locale")
    }

    for fallback in body.fallbacks { require_known(state, fallback, "fallbacks") }

    is_new = not state.locales.has(tag)
    if is_new and state.locales.size() >= max_locales {
      fail error.conflict("there can be at most {max_locales} locales", code: "over_quota")
    }

    state.locales.put(tag, Locale { fallbacks: body.fallbacks })
    http.json_of(if is_new { 201 } else { 200 }, LocaleView { tag, fallbacks: body.fallbacks })
  })
}

fn delete_locale(caller: SignedIn<Text>, request: Request, locale: Tag) -> Response {
  database.write(request, caller, (state, tx) => {
    access.require_producer(state, tx.user_id)
    _ = error.found(state.locales.get(locale))
    if use_of(state, locale) is some(user) {
      fail error.conflict("{user} still uses that locale", code: "in_use")
    }

    state.locales.remove(locale)
    http.empty(204)
  })
}

// Returns something that would be left naming a locale that's gone.
fn use_of(state: State, tag: Tag) -> Literal? {
  claim if result is none { validity.is_unused(state, tag) }

  if state.locales.all().any(row => row.value().fallbacks.has(tag)) { return "a fallback chain" }
  prove every other: Tag {
    if state.locales.row(other) is some(locale) { not locale.fallbacks.has(tag) }
  }

  if state.markets.all().any(row => row.value().locale == tag) { return "a market" }
  prove every name: Name { state.markets.row(name)?.locale != tag }
  if state.staff.all().any(row => row.value().translates.has(tag)) { return "a translator" }
  prove every id: Text {
    if state.staff.row(id) is some(rights) { not rights.translates.has(tag) }
  }

  if state.types.all().any(row => row.value().source_locale == tag) { return "a content type" }
  if has_text_naming(state.contents, tag) { return "a translation" }
  if has_text_naming(state.set_aside, tag) { return "a published translation" }
  none
}

fn has_text_naming(rows: store.Table<Place, Frozen<Content>>, tag: Tag) -> Bool {
  claim result or every place: Place { validity.is_free_of(rows.row(place), tag) }

  for row in rows.all() {
    if row.value() is :translatable(passage) and passage.names(tag) { return true }
  }

  false
}

data MarketBody is Json { locale: Tag, country: Country }
data MarketView is Json { name: Text, locale: Text, country: Text }
data MarketList is Json { markets: List<MarketView> }

fn market_view(name: Str, market: Market) -> MarketView {
  MarketView { name, locale: market.locale, country: market.country }
}

// This is public, so that a game client can find the market for its player.
fn list_markets(_: Anyone, request: Request) -> MarketList {
  database.read(request, state => MarketList {
    markets: state.markets.all().map(row => market_view(row.key(), row.value())),
  })
}

fn put_market(caller: SignedIn<Text>, request: Request, market: Str, body: MarketBody) -> Response {
  database.write(request, caller, (state, tx) => {
    access.require_producer(state, tx.user_id)
    name = names.read_name(market)
    require_known(state, body.locale, "locale")

    is_new = not state.markets.has(name)
    if is_new and state.markets.size() >= max_markets {
      fail error.conflict("there can be at most {max_markets} markets", code: "over_quota")
    }

    saved = Market { locale: body.locale, country: body.country }
    state.markets.put(name, saved)
    http.json_of(if is_new { 201 } else { 200 }, market_view(name, saved))
  })
}

fn delete_market(caller: SignedIn<Text>, request: Request, market: Name) -> Response {
  database.write(request, caller, (state, tx) => {
    access.require_producer(state, tx.user_id)
    _ = error.found(state.markets.get(market))
    state.markets.remove(market)
    http.empty(204)
  })
}
