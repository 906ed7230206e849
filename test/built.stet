// Helpers for the scripts here and in slow/, which run the built server on real sockets and files.
//
// A script runs in an empty folder, with the program's path in PROGRAM, a free port in PORT, and
// its address in URL.
import error
import exec
import json { Json }
import settings
import tasks
import web

pub const writers = 50
pub const log_file: Path = "server.log"

// Starts the server, and waits until it says that it's ready.
pub fn start() -> exec.Child {
  program = settings.program("PROGRAM") else panic("PROGRAM isn't set")
  options = exec.Start {
    output: :pipe,
    error: :file(log_file, :append),
    overrides: exec.any_environment(),
    env: [
      exec.Variable { name: "PRODUCER_NAME", value: "pat" },
      exec.Variable { name: "PRODUCER_PASSWORD", value: "pat password" },
    ],
  }

  :started(server) = exec.start(program, options) else panic("the server didn't start")
  if Exec.stream(server, :output)?.next() is none { panic("the server didn't start") }
  server
}

fn server_url() -> Url { settings.url("URL") else panic("URL isn't set") }

pub fn player() -> web.Client { web.Client { site: web.site(server_url()), timeout: 60s } }

// Returns a client for the first producer.
pub fn log_in() -> web.Client {
  var api = player()
  login = api.post_json<json.Tree>("/login", `{"name":"pat","password":"pat password"}`)
  api.auth = web.bearer_from_secret(login.at("token").text(), server_url())
  api
}

pub fn send(api: web.Client, method: Str, path: Url, body: Str) {
  _ = api.request(path, web.Request { method, body: :bytes("application/json", body) })
}

pub fn fetch(api: web.Client, path: Url) -> json.Tree { api.get_json<json.Tree>(path) }

data Draft is Json { record: Text, version: Int }

pub fn publish(api: web.Client, keys: [Text]) {
  drafts = keys.map(key => {
    (type_name, id) = key.cut('/')
    Draft {
      record: key,
      version: fetch(api, "/records/{type_name}/{id else ""}").at("version").int(),
    }
  })

  send(api, "POST", "/publish", json.object().put("publish", drafts).finish())
}

pub fn discard(api: web.Client, type_name: Str, id: Str) {
  version = fetch(api, "/records/{type_name}/{id}").at("version").int()
  body = json.object().put("version", version).finish()
  send(api, "POST", "/records/{type_name}/{id}/discard", body)
}

pub fn withdraw(api: web.Client, key: Text) -> web.Response {
  body = json.object().put("withdraw", [key]).finish()
  request = web.Request { method: "POST", body: :bytes("application/json", body) }
  :response(reply) = api.send("/publish", request) else fail error.other("there was no reply")
  reply
}

pub fn check(holds: Bool, what: Literal) {
  if not holds { fail error.other("it isn't true that {what}") }
}

// Adds en and 29 locales that fall back to it, each with a market of the same name, and makes the
// producer a writer too.
pub fn add_thirty_markets(api: web.Client) {
  others = List.filled_by(26, number => "xx-{number.zero_pad(3)}")
  for tag in ["en", "de", "es", "fr"].map(it => Text(it)) + others {
    fallbacks = if tag == "en" { `{"fallbacks":[]}` } else { `{"fallbacks":["en"]}` }
    send(api, "PUT", "/locales/{tag}", fallbacks)
    market = json.object().put("locale", tag).put("country", "US")
    send(api, "PUT", "/markets/{tag}", market.finish())
  }

  id = fetch(api, "/me").at("id").text()
  send(api, "PUT", "/staff/{id}", `{"is_producer":true,"is_writer":true}`)
}

pub fn id_of(number: Int) -> Text { number.zero_pad(6) }

// Adds a type with these texts, and `count` records with "Text" in each. Each record also needs as
// many of those just before it as `prerequisites` says.
pub fn add_records(api: web.Client, type_name: Str, texts: [Text], count: Int, prerequisites: Int) {
  has_needs = prerequisites > 0
  send(api, "PUT", "/types/{type_name}", definition(texts, has_needs))
  _ = tasks.map_index(
    writers,
    first => for number in first..count by writers {
      var fields = json.object()
      for name in texts { fields = fields.put(name, "Text") }
      if has_needs {
        needs = List.filled_by(min(number, prerequisites), back => {
          "{type_name}/{id_of(number - 1 - back)}"
        })

        fields = fields.put("needs", needs)
      }

      record = json.object().put("id", id_of(number)).object("fields", fields)
      send(api, "POST", "/records/{type_name}", record.finish())
    },
  )
}

pub fn definition(
  texts: [Text],
  has_needs: Bool,
  has_drafts: Bool = false,
  group: Text? = none,
) -> Text {
  var fields = texts.map(name => {
    text = json.object().put("name", name).put("kind", "text").put("varies_by", "language")
    text.put("group", group).finish()
  })

  if has_needs { fields.push(`{"name":"needs","kind":"references"}`) }
  "\{\"source_locale\":\"en\",\"has_drafts\":{has_drafts},\"fields\":[{fields.join(",")}]}"
}
