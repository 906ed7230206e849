// Runs the built server at the largest sizes that it allows, on real sockets and files.
import exec
import json
import tasks
import web
import ./built { check, definition, fetch, id_of, publish, send, start, writers }

const max_locales = 200
const max_records = 100_000
const max_fields = 100
const longest_text = 20_000
const prerequisites = 25
const markets = 30
const max_named_records = 1_000

fn is_over_quota(api: web.Client, method: Str, path: Url, body: Str) -> Bool {
  api.send(path, web.Request { method, body: :bytes("application/json", body) }) is :response(reply)
    and reply.body.contains("over_quota")
}

fn tag(number: Int) -> Text { "xx-{number.zero_pad(3)}" }

// The market's chain has every locale, and ends with English.
fn add_locales(api: web.Client) {
  tags = List.filled_by(max_locales - 1, tag)
  send(api, "PUT", "/locales/en", `{"fallbacks":[]}`)
  for name in tags { send(api, "PUT", "/locales/{name}", `{"fallbacks":[]}`) }
  send(api, "PUT", "/locales/{tag(0)}", json.object().put("fallbacks", tags[1..] + ["en"]).finish())
  send(
    api,
    "PUT",
    "/markets/far",
    json.object().put("locale", tag(0)).put("country", "FR").finish(),
  )
  check(is_over_quota(api, "PUT", "/locales/fr", `{"fallbacks":[]}`), "locales are limited")

  id = fetch(api, "/me").at("id").text()
  rights = json.object().put("is_producer", true).put("is_writer", true).put("translates", tags)
  send(api, "PUT", "/staff/{id}", rights.finish())
}

fn every_field(value: Str) -> Text {
  "\{" + List.filled_by(max_fields, number => "\"f{number}\":{value}").join(",") + "}"
}

// One group of the most fields, each nearly as long as it may be, in as many locales as will fit.
fn try_largest_record(api: web.Client) {
  texts = List.filled_by(max_fields, number => "f{number}")
  send(
    api,
    "PUT",
    "/types/book",
    definition(texts, has_needs: false, has_drafts: true, group: "all"),
  )
  text = json.quote("a".repeat(longest_text - 100))  // The rest of the body needs some room.
  send(api, "POST", "/records/book", `{"id":"saga","fields":` + every_field(text) + "}")

  revision = fetch(api, "/records/book/saga")
    .at("fields")
    .at("f0")
    .at("locales")
    .at("en")
    .at("revision")
    .int()
  body = `{"fields":` + every_field("\{\"text\":{text},\"from_revision\":{revision}}") + "}"
  for number in 101..105 {
    send(api, "PATCH", "/records/book/saga/translations/{tag(number)}", body)
  }

  check(
    is_over_quota(api, "PATCH", "/records/book/saga/translations/{tag(105)}", body),
    "a record holds 10 MB",
  )

  // The first edit sets all of the published copy aside.
  publish(api, ["book/saga"])
  send(api, "PATCH", "/records/book/saga", `{"fields":` + every_field(text.replace("a", "b")) + "}")
  saga = fetch(api, "/content/far/book/saga")
  check(saga.at("locales").at("f99").text() == tag(101), "the chain is followed")

  // A discard puts all of it back.
  built.discard(api, "book", "saga")
  check(fetch(api, "/preview/far/book/saga") == saga, "the draft is what's published")
}

fn define_quests(api: web.Client, has_drafts: Bool) {
  send(api, "PUT", "/types/quest", definition(["title"], has_needs: true, has_drafts))
}

// Fills the server with quests that each require those just before, which is millions of
// references.
fn add_quests(api: web.Client, count: Int) {
  built.add_records(api, "quest", ["title"], count, prerequisites)
  check(is_over_quota(api, "POST", "/records/quest", `{"id":"more"}`), "records are limited")
}

fn withheld_count(api: web.Client) -> Int {
  fetch(api, "/markets/far/readiness").at("total").at("withheld").int()
}

// Gives the quests drafts for a while, in every market.
fn try_largest_publish(api: web.Client, quests: Int) {
  for number in 1..markets {
    send(api, "PUT", "/markets/near-{number}", `{"locale":"en","country":"US"}`)
  }

  define_quests(api, has_drafts: true)
  reply = built.withdraw(api, "quest/{id_of(0)}")
  check(
    json.parse(reply.body).at("loss_count").int() == markets * (quests - 1),
    "every other quest would be lost everywhere",
  )

  _ = tasks.map_index(
    writers,
    first => for number in first..max_named_records by writers {
      send(api, "PATCH", "/records/quest/{id_of(number)}", `{"fields":{"title":"Revised"}}`)
    },
  )

  check(fetch(api, "/drafts?limit=1000").list_at("records")?.size == 1_000, "the edits are pending")
  publish(api, List.filled_by(max_named_records, number => "quest/{id_of(number)}"))
  check(
    fetch(api, "/content/far/quest/{id_of(999)}").at("fields").at("title").text() == "Revised",
    "the edits are published",
  )

  define_quests(api, has_drafts: false)
}

fn main() {
  var server = start()
  api = built.log_in()
  quests = max_records - 1
  add_locales(api)
  try_largest_record(api)
  add_quests(api, quests)

  // It's all really on the disk.
  _ = exec.stop(server, :kill, 0s)
  server = start()
  check(
    fetch(api, "/content/far/quest/{id_of(quests - 1)}").at("locales").at("title").text() == "en",
    "the last quest is served",
  )
  check(
    fetch(api, "/content/far/quest?limit=1000").list_at("records")?.size == 1_000,
    "a page is full",
  )
  check(fetch(api, "/locales/en/work").list_at("records")?.size == 0, "the source needs no work")
  check(withheld_count(api) == 0, "nothing is withheld")
  try_largest_publish(api, quests)

  send(api, "PATCH", "/records/quest/{id_of(0)}", `{"fields":{"title":null}}`)
  check(withheld_count(api) == quests, "every quest goes with the first")
  check(fetch(api, "/content/far/quest").list_at("records")?.size == 0, "no quest is listed")

  send(api, "DELETE", "/types/quest/fields/title", "")
  check(withheld_count(api) == 0, "a deleted field isn't required")
  check(exec.stop(server, :term, 20s) is :exited(0), "the server stops cleanly")
}
