// Stops the built server, and starts it on a copy of its data folder, as after restoring a backup.
import exec
import io
import web
import ./built { check, fetch, send }

fn add_items(api: web.Client) {
  send(api, "PUT", "/locales/en", `{"fallbacks":[]}`)
  send(api, "PUT", "/locales/fr", `{"fallbacks":["en"]}`)
  send(api, "PUT", "/markets/france", `{"locale":"fr","country":"FR"}`)
  id = fetch(api, "/me").at("id").text()
  send(api, "PUT", "/staff/{id}", `{"is_producer":true,"is_writer":true,"translates":["fr"]}`)
  send(api, "PUT", "/types/item", built.definition(["name"], has_needs: false, has_drafts: true))

  send(api, "POST", "/records/item", `{"id":"bow","fields":{"name":"Bow"}}`)
  send(api, "POST", "/records/item", `{"id":"axe","fields":{"name":"Axe"}}`)
  send(api, "POST", "/records/item", `{"id":"sword","fields":{"name":"Sword"}}`)
  arc = `{"fields":{"name":{"text":"Arc","from_revision":1}}}`
  send(api, "PATCH", "/records/item/bow/translations/fr", arc)
  built.publish(api, ["item/axe", "item/bow"])
  send(api, "PATCH", "/records/item/bow", `{"fields":{"name":"Longbow"}}`)
}

fn names_in(api: web.Client, path: Url) -> Text {
  fetch(api, path).at("records").items().map(item => item.at("fields").at("name").text()).join(" ")
}

fn swap_in_a_copy() {
  io.rename("data", "original")
  io.make_private_folders("data")
  for name in io.list_names("original") { io.copy_file("original/{name}", "data/{name}") }
}

fn main() {
  var server = built.start()
  api = built.log_in()
  add_items(api)
  next = fetch(api, "/drafts?limit=1").at("next").text()
  check(next == "item/bow~", "the first page of drafts ends at the bow")

  check(exec.stop(server, :term, 20s) is :exited(0), "the server stops cleanly")
  swap_in_a_copy()
  server = built.start()

  check(names_in(api, "/content/france/item") == "Axe Arc", "the published copies are kept")
  check(names_in(api, "/preview/france/item") == "Axe Longbow Sword", "the drafts are kept")
  rest = fetch(api, "/drafts?after={next}").at("records").items().map(it => it.at("record").text())
  check(rest == ["item/sword"], "an earlier next still works")

  built.discard(api, "item", "bow")
  check(names_in(api, "/preview/france/item") == "Axe Arc Sword", "a draft can be discarded")
  check(exec.stop(server, :term, 20s) is :exited(0), "the server stops cleanly")
}
