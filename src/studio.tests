// Helpers for the tests that run the real server on a simulated network, disk and clock.
import json { Json }
import server/scenarios { Reply, TestClient, anonymous, as_user }
import ./main

const first_producer = ["PRODUCER_NAME=pat", "PRODUCER_PASSWORD=pat password"]

pub fn with_server(scene: fn()) { scenarios.run(main.main, settings: first_producer, scene) }

pub fn log_in(name: Str) -> TestClient {
  as_user(name)
    .with_login(anonymous().post("/login", "name={name}&password={name}+password", :form))
}

pub fn add_person(pat: TestClient, name: Str, rights: Str) -> Reply {
  pat.post("/staff", "\{\"name\":\"{name}\",\"password\":\"{name} password\",\"rights\":{rights}}")
}

pub fn hire(pat: TestClient, name: Str, rights: Str) -> TestClient {
  expect add_person(pat, name, rights).status() == 201
  log_in(name)
}

pub fn id_of(person: TestClient) -> Text { person.get("/me").text_at("id") }

// The status and the error's code, as in "409 in_use".
pub fn refusal(reply: Reply) -> Text { "{reply.status()} {reply.text_at("error")}" }

pub fn add_locales_and_markets(pat: TestClient) {
  for (path, body) in [
    ("/locales/en", `{"fallbacks":[]}`),
    ("/locales/fr", `{"fallbacks":["en"]}`),
    ("/locales/fr-CA", `{"fallbacks":["fr","en"]}`),
    ("/locales/de", `{"fallbacks":[]}`),
    ("/markets/us", `{"locale":"en","country":"US"}`),
    ("/markets/france", `{"locale":"fr","country":"FR"}`),
    ("/markets/quebec", `{"locale":"fr-CA","country":"CA"}`),
    ("/markets/germany", `{"locale":"de","country":"DE"}`),
  ] {
    expect pat.put(path, body).status() == 201
  }
}

pub const item_type = `
  {"source_locale":"en","fields":[
    {"name":"name","kind":"text","varies_by":"language","group":"card"},
    {"name":"blurb","kind":"text","varies_by":"language","group":"card","is_required":false},
    {"name":"power","kind":"integer"}
  ]}
  `

pub const quest_type = `
  {"source_locale":"en","fields":[
    {"name":"title","kind":"text","varies_by":"language","may_serve_stale":true},
    {"name":"needs","kind":"references"},
    {"name":"bonus","kind":"references","is_required":false}
  ]}
  `

pub const offer_type = `
  {"source_locale":"en","fields":[
    {"name":"terms","kind":"text","varies_by":"language","may_fall_back":false},
    {"name":"price","kind":"integer","varies_by":"country","may_fall_back":false},
    {"name":"is_featured","kind":"boolean","varies_by":"country","is_required":false}
  ]}
  `

pub fn add_types(pat: TestClient) {
  for (name, body) in [("item", item_type), ("quest", quest_type), ("offer", offer_type)] {
    expect pat.put("/types/{name}", body).status() == 201
  }
}

// Pat is a producer, Wes a writer, and Tia translates into fr and fr-CA.
pub data Studio { pat: TestClient, wes: TestClient, tia: TestClient }

pub fn set_up_studio() -> Studio {
  pat = log_in("pat")
  add_locales_and_markets(pat)
  add_types(pat)
  Studio {
    pat,
    wes: hire(pat, "wes", `{"is_writer":true}`),
    tia: hire(pat, "tia", `{"translates":["fr","fr-CA"]}`),
  }
}

pub fn with_studio(scene: fn(Studio)) { with_server(() => scene(set_up_studio())) }

// A smaller studio, with just france and usa, and these definitions of its two types.
pub fn set_up_two_markets(offer: Str, quest: Str) -> Studio {
  pat = log_in("pat")
  for (path, body) in [
    ("/locales/en", `{"fallbacks":[]}`),
    ("/locales/fr", `{"fallbacks":["en"]}`),
    ("/markets/france", `{"locale":"fr","country":"FR"}`),
    ("/markets/usa", `{"locale":"en","country":"US"}`),
    ("/types/offer", offer),
    ("/types/quest", quest),
  ] {
    expect pat.put(path, body).status() == 201
  }

  Studio {
    pat,
    wes: hire(pat, "wes", `{"is_writer":true}`),
    tia: hire(pat, "tia", `{"translates":["fr"]}`),
  }
}

// `key` is a type and an id, as in "item/sword".
pub fn add_record(editor: TestClient, key: Str, fields: Str) -> Reply {
  (type_name, id) = key.cut('/')
  editor.post("/records/{type_name}", "\{\"id\":\"{id else ""}\",\"fields\":{fields}}")
}

pub fn set_fields(editor: TestClient, key: Str, fields: Str) -> Reply {
  editor.patch("/records/{key}", "\{\"fields\":{fields}}")
}

pub fn set_in_country(editor: TestClient, key: Str, country: Str, fields: Str) -> Reply {
  set_fields(editor, "{key}/countries/{country}", fields)
}

pub fn revision_of(reader: TestClient, key: Str, field: Str, locale: Str) -> Int {
  reader.get("/records/{key}").int_at("fields.{field}.locales.{locale}.revision")
}

pub fn translation(field: Str, text: Str, from: Str, revision: Int) -> Text {
  sent = json.object().put("text", text).put("from", from).put("from_revision", revision)
  json.object().object(field, sent).finish()
}

// Translates one field from the text that `from` has now.
pub fn translate_field(
  translator: TestClient,
  key: Str,
  field: Str,
  locale: Str,
  text: Str,
  from: Str = "en",
) -> Reply {
  sent = translation(field, text, from, revision_of(translator, key, field, from))
  set_fields(translator, "{key}/translations/{locale}", sent)
}

pub fn add_sword(wes: TestClient) {
  expect add_record(wes, "item/sword", `{"name":"Sword","blurb":"Sharp.","power":7}`).status()
    == 201
}

pub fn with_drafts(definition: Str) -> Text {
  definition.replace(`"fields"`, `"has_drafts":true,"fields"`)
}

pub fn without_drafts(definition: Str) -> Text {
  definition.replace(`"fields"`, `"has_drafts":false,"fields"`)
}

// Items have drafts, and the sword is published in English.
pub fn with_published_sword(scene: fn(Studio)) {
  with_studio(studio => {
    add_sword(studio.wes)
    expect studio.pat.put("/types/item", with_drafts(item_type)).status() == 200
    scene(studio)
  })
}

pub fn version_of(reader: TestClient, key: Str) -> Int {
  reader.get("/records/{key}").int_at("version")
}

pub data Draft is Json { record: Text, version: Int }

pub fn draft_of(reader: TestClient, key: Str) -> Draft {
  Draft { record: key, version: version_of(reader, key) }
}

pub fn send_publish(producer: TestClient, drafts: [Draft], withdraw: [Text] = []) -> Reply {
  producer.post("/publish", json.object().put("publish", drafts).put("withdraw", withdraw).finish())
}

// Publishes the versions that these records have now.
pub fn publish_current(producer: TestClient, keys: [Str]) -> Reply {
  send_publish(producer, keys.map(key => draft_of(producer, key)))
}

pub fn send_discard(editor: TestClient, key: Str, version: Int) -> Reply {
  editor.post("/records/{key}/discard", json.object().put("version", version).finish())
}

pub fn discard_current(editor: TestClient, key: Str) -> Reply {
  send_discard(editor, key, version_of(editor, key))
}

// Adds en and 29 locales that fall back to it, each with a market of the same name.
pub fn add_thirty_markets(pat: TestClient) {
  others = List.filled_by(26, number => "xx-{number.zero_pad(3)}")
  for tag in ["en", "de", "es", "fr"].map(it => Text(it)) + others {
    fallbacks = if tag == "en" { `{"fallbacks":[]}` } else { `{"fallbacks":["en"]}` }
    expect pat.put("/locales/{tag}", fallbacks).status() == 201
    market = json.object().put("locale", tag).put("country", "US")
    expect pat.put("/markets/{tag}", market.finish()).status() == 201
  }
}
