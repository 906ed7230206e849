// Helpers for the tests that run the real server on a simulated network, disk and clock.
import json { Json }
import server/scenarios { Reply, TestClient, anonymous, as_user }
import ./main

const first_producer = ["PRODUCER_NAME=pat", "PRODUCER_PASSWORD=pat password"]

pub fn with_server(scene: fn()) { scenarios.run(main.main, settings: first_producer, scene) }

pub fn log_in(name: Str) -> TestClient {
  as_user(name)
    .with_login(anonymous().post("/login", "name={name}&password={name}+password", :form))
}

pub fn add_person(pat: TestClient, name: Str, rights: Str) -> Reply {
  pat.post("/staff", "\{\"name\":\"{name}\",\"password\":\"{name} password\",\"rights\":{rights}}")
}

pub fn hire(pat: TestClient, name: Str, rights: Str) -> TestClient {
  expect add_person(pat, name, rights).status() == 201
  log_in(name)
}

pub fn id_of(person: TestClient) -> Text { person.get("/me").text_at("id") }

// The status and the error's code, as in "409 in_use".
pub fn refusal(reply: Reply) -> Text { "{reply.status()} {reply.text_at("error")}" }

// What a player gets, as in `fetch("france/item/sword")`.
pub fn fetch(path: Str) -> Reply { anonymous().get("/content/{path}") }

// The items of one of a reply's lists. Of objects it gives these members, with spaces between.
pub fn listed(reply: Reply, list: Str, members: [Str] = []) -> List<Text> {
  List.filled_by(reply.int_at("{list}.size"), at => {
    if members.is_empty() { return reply.text_at("{list}.{at}") }
    members.map(member => reply.text_at("{list}.{at}.{member}")).join(" ")
  })
}

// The markets that a test's studio starts with.
pub type Markets =
  | two     // usa and france, which falls back to English
  | four    // us, france, quebec, which falls back to French first, and germany, which never does
  | thirty  // en, and 29 that fall back to it, each named after its locale

fn add_market(pat: TestClient, name: Str, country: Str, locale: Str, fallbacks: [Text]) {
  chain = json.object().put("fallbacks", fallbacks)
  expect pat.put("/locales/{locale}", chain.finish()).status() == 201
  market = json.object().put("locale", locale).put("country", country)
  expect pat.put("/markets/{name}", market.finish()).status() == 201
}

pub fn add_locales_and_markets(pat: TestClient, markets: Markets = :four) {
  match markets {
    :two => {
      add_market(pat, "usa", "US", "en", [])
      add_market(pat, "france", "FR", "fr", ["en"])
    }
    :four => {
      add_market(pat, "us", "US", "en", [])
      add_market(pat, "france", "FR", "fr", ["en"])
      add_market(pat, "quebec", "CA", "fr-CA", ["fr", "en"])
      add_market(pat, "germany", "DE", "de", [])
    }
    :thirty => {
      add_market(pat, "en", "US", "en", [])
      others = List.filled_by(26, number => "xx-{number.zero_pad(3)}")
      for tag in ["de", "es", "fr"].map(it => Text(it)) + others {
        add_market(pat, tag, "US", tag, ["en"])
      }
    }
  }
}

pub fn type_with(fields: [Text]) -> Text {
  `{"source_locale":"en","fields":[` + fields.join(",") + "]}"
}

pub fn text_field(name: Str) -> Text {
  json.object().put("name", name).put("kind", "text").put("varies_by", "language").finish()
}

pub const item_type = `
  {"source_locale":"en","fields":[
    {"name":"name","kind":"text","varies_by":"language","group":"card"},
    {"name":"blurb","kind":"text","varies_by":"language","group":"card","is_required":false},
    {"name":"power","kind":"integer"}
  ]}
  `

pub const quest_type = `
  {"source_locale":"en","fields":[
    {"name":"title","kind":"text","varies_by":"language","may_serve_stale":true},
    {"name":"needs","kind":"references"},
    {"name":"bonus","kind":"references","is_required":false}
  ]}
  `

pub const offer_type = `
  {"source_locale":"en","fields":[
    {"name":"terms","kind":"text","varies_by":"language","may_fall_back":false},
    {"name":"price","kind":"integer","varies_by":"country","may_fall_back":false},
    {"name":"is_featured","kind":"boolean","varies_by":"country","is_required":false}
  ]}
  `

const usual_types: List<(Text, Text)> = [
  ("item", item_type),
  ("quest", quest_type),
  ("offer", offer_type),
]

// Each type is a name and a definition.
pub fn add_types(pat: TestClient, types: [(Text, Text)] = usual_types) {
  for (name, definition) in types { expect pat.put("/types/{name}", definition).status() == 201 }
}

// Pat is a producer, Wes a writer, and Tia translates into fr, and into fr-CA where there is one.
pub data Studio { pat: TestClient, wes: TestClient, tia: TestClient }

pub fn with_studio_of(markets: Markets, types: [(Text, Text)], scene: fn(Studio)) {
  with_server(() => {
    pat = log_in("pat")
    add_locales_and_markets(pat, markets)
    add_types(pat, types)
    french = if markets is :four {
      `{"translates":["fr","fr-CA"]}`
    } else {
      `{"translates":["fr"]}`
    }

    scene(Studio {
      pat,
      wes: hire(pat, "wes", `{"is_writer":true}`),
      tia: hire(pat, "tia", french),
    })
  })
}

pub fn with_studio(scene: fn(Studio)) { with_studio_of(:four, usual_types, scene) }

// `key` is a type and an id, as in "item/sword".
pub fn add_record(editor: TestClient, key: Str, fields: Str) -> Reply {
  (type_name, id) = key.cut('/')
  editor.post("/records/{type_name}", "\{\"id\":\"{id else ""}\",\"fields\":{fields}}")
}

pub fn set_fields(editor: TestClient, key: Str, fields: Str) -> Reply {
  editor.patch("/records/{key}", "\{\"fields\":{fields}}")
}

pub fn set_in_country(editor: TestClient, key: Str, country: Str, fields: Str) -> Reply {
  set_fields(editor, "{key}/countries/{country}", fields)
}

pub fn revision_of(reader: TestClient, key: Str, field: Str, locale: Str) -> Int {
  reader.get("/records/{key}").int_at("fields.{field}.locales.{locale}.revision")
}

pub fn translation(field: Str, text: Str, from: Str, revision: Int) -> Text {
  sent = json.object().put("text", text).put("from", from).put("from_revision", revision)
  json.object().object(field, sent).finish()
}

// Translates one field from the text that `from` has now.
pub fn translate_field(
  translator: TestClient,
  key: Str,
  field: Str,
  locale: Str,
  text: Str,
  from: Str = "en",
) -> Reply {
  sent = translation(field, text, from, revision_of(translator, key, field, from))
  set_fields(translator, "{key}/translations/{locale}", sent)
}

pub fn add_sword(wes: TestClient) {
  expect add_record(wes, "item/sword", `{"name":"Sword","blurb":"Sharp.","power":7}`).status()
    == 201
}

pub fn with_drafts(definition: Str) -> Text {
  definition.replace(`"fields"`, `"has_drafts":true,"fields"`)
}

pub fn without_drafts(definition: Str) -> Text {
  definition.replace(`"fields"`, `"has_drafts":false,"fields"`)
}

// Items have drafts, and the sword is published in English.
pub fn with_published_sword(scene: fn(Studio)) {
  with_studio(studio => {
    add_sword(studio.wes)
    expect studio.pat.put("/types/item", with_drafts(item_type)).status() == 200
    scene(studio)
  })
}

pub const spring = "offer/spring"
pub const summer = "offer/summer"
pub const hunt = "quest/hunt"

// Adds an offer with these English terms, and a price for usa and for france.
pub fn add_offer(wes: TestClient, key: Str, terms: Str) {
  fields = json.object().put("terms", terms).put("price", 499)
  expect add_record(wes, key, fields.finish()).status() == 201
  for country in ["US", "FR"] {
    expect set_in_country(wes, key, country, `{"price":499}`).status() == 204
  }
}

// There are two markets, and only offers have drafts. The spring offer is neither translated nor
// published, and the hunt needs it.
pub fn with_unpublished_offer(scene: fn(Studio)) {
  with_studio_of(:two, [("offer", with_drafts(offer_type)), ("quest", quest_type)], studio => {
    add_offer(studio.wes, spring, "Ends Monday")
    expect add_record(studio.wes, hunt, `{"title":"Hunt","needs":["offer/spring"]}`).status() == 201
    expect translate_field(studio.tia, hunt, "title", "fr", "Chasse").status() == 204
    scene(studio)
  })
}

// The same, once the offer is published with its French terms.
pub fn with_published_offer(scene: fn(Studio)) {
  with_unpublished_offer(studio => {
    expect translate_field(studio.tia, spring, "terms", "fr", "Finit lundi").status() == 204
    expect publish_current(studio.pat, [spring]).status() == 204
    scene(studio)
  })
}

// Which of the two offers and the hunt this market gets.
pub fn served_in(market: Str) -> List<Text> {
  keys: List<Text> = [spring, summer, hunt]
  keys.filter(key => {
    status = fetch("{market}/{key}").status()
    expect status is 200 | 404
    status == 200
  })
}

pub fn spring_etags() -> List<Text> {
  ["france", "usa"].map(market => fetch("{market}/{spring}").header("etag"))
}

pub fn version_of(reader: TestClient, key: Str) -> Int {
  reader.get("/records/{key}").int_at("version")
}

// Each pending record and whether it has a published copy, as in "item/sword true".
pub fn pending(reader: TestClient) -> List<Text> {
  listed(reader.get("/drafts"), "records", ["record", "is_published"])
}

pub data Draft is Json { record: Text, version: Int }

pub fn draft_of(reader: TestClient, key: Str) -> Draft {
  Draft { record: key, version: version_of(reader, key) }
}

pub fn send_publish(producer: TestClient, drafts: [Draft], withdraw: [Text] = []) -> Reply {
  producer.post("/publish", json.object().put("publish", drafts).put("withdraw", withdraw).finish())
}

// Publishes the versions that these records have now.
pub fn publish_current(producer: TestClient, keys: [Str]) -> Reply {
  send_publish(producer, keys.map(key => draft_of(producer, key)))
}

pub fn send_discard(editor: TestClient, key: Str, version: Int) -> Reply {
  editor.post("/records/{key}/discard", json.object().put("version", version).finish())
}

pub fn discard_current(editor: TestClient, key: Str) -> Reply {
  send_discard(editor, key, version_of(editor, key))
}
