// Helpers for the scripts here and in slow/, which run the built server on real sockets and files.
//
// A script runs in an empty folder, with the program's path in PROGRAM, a free port in PORT, and
// its address in URL.
import error
import exec
import json
import settings
import web

// Starts the server, and waits until it says that it's ready.
pub fn start() -> exec.Child {
  program = settings.program("PROGRAM") else panic("PROGRAM isn't set")
  options = exec.Start {
    output: :pipe,
    overrides: exec.any_environment(),
    env: [
      exec.Variable { name: "PRODUCER_NAME", value: "pat" },
      exec.Variable { name: "PRODUCER_PASSWORD", value: "pat password" },
    ],
  }

  :started(server) = exec.start(program, options) else panic("the server didn't start")
  if Exec.stream(server, :output)?.next() is none { panic("the server didn't start") }
  server
}

fn server_url() -> Url { settings.url("URL") else panic("URL isn't set") }

pub fn player() -> web.Client { web.Client { site: web.site(server_url()), timeout: 60s } }

// Returns a client for the first producer.
pub fn log_in() -> web.Client {
  var api = player()
  login = api.post_json<json.Tree>("/login", `{"name":"pat","password":"pat password"}`)
  api.auth = web.bearer_from_secret(login.at("token").text(), server_url())
  api
}

pub fn send(api: web.Client, method: Str, path: Url, body: Str) {
  _ = api.request(path, web.Request { method, body: :bytes("application/json", body) })
}

pub fn fetch(api: web.Client, path: Url) -> json.Tree { api.get_json<json.Tree>(path) }

pub fn withdraw(api: web.Client, key: Text) -> web.Response {
  body = json.object().put("withdraw", [key]).finish()
  request = web.Request { method: "POST", body: :bytes("application/json", body) }
  :response(reply) = api.send("/publish", request) else fail error.other("there was no reply")
  reply
}

pub fn check(holds: Bool, what: Literal) {
  if not holds { fail error.other("it isn't true that {what}") }
}
