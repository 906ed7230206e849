// Withdraws single records from a studio of 100,000, nearly all of which have 100 texts. The server
// needs about 4 GB.
import exec
import json
import web
import /test/built { check, send }

const items = 99_998

fn withdraw_in_time(api: web.Client, key: Text) -> web.Response {
  began = Clock.monotonic()
  reply = built.withdraw(api, key)
  taken = Clock.monotonic() - began
  Console.print("withdrawing {key} got {reply.status} in {taken}")
  check(taken < 10s, "a withdrawal takes under 10 s")
  reply
}

fn player_gets(id: Str, status: Int) -> Bool {
  built.player().send("/content/fr/item/{id}", web.Request {}) is :response(reply)
    and reply.status == status
}

fn main() {
  server = built.start()
  api = built.log_in()
  texts = List.filled_by(100, at => "f{at}")
  built.add_thirty_markets(api)
  built.add_records(api, "item", texts, items, prerequisites: 0)
  send(api, "PUT", "/types/item", built.definition(texts, has_needs: false, has_drafts: true))
  send(api, "PUT", "/types/quest", built.definition([], has_needs: true))
  send(api, "POST", "/records/quest", `{"id":"hunt","fields":{"needs":["item/000001"]}}`)
  send(api, "POST", "/records/quest", `{"id":"feast","fields":{"needs":["quest/hunt"]}}`)

  check(withdraw_in_time(api, "item/000000").status == 204, "a spare item can be withdrawn")
  check(player_gets("000000", 404), "it's then gone")

  refused = withdraw_in_time(api, "item/000001")
  refusal = json.parse(refused.body)
  check(
    refused.status == 409 and refusal.at("error").text() == "would_withhold",
    "an item that's needed can't be",
  )

  var expected = List<Text>(), listed = List<Text>()
  for market in built.fetch(api, "/markets").at("markets").items() {
    for quest in ["feast", "hunt"] { expected.push("{market.at("name").text()} quest/{quest}") }
  }

  for loss in refusal.at("losses").items() {
    listed.push("{loss.at("market").text()} {loss.at("record").text()}")
  }

  check(refusal.at("loss_count").int() == 60 and listed == expected, "both quests would be lost")
  check(player_gets("000001", 200), "it's still served")
  check(exec.stop(server, :term, 60s) is :exited(0), "the server stops cleanly")
}
