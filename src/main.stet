// Serves a studio's game content to each market. NOTES.md lists the rules that must always hold,
// and README.md says how each is checked.

import cores
import settings
import system
import server/auth
import server/config
import server/http
import server/members
import server/saved_state
import ./accounts
import ./delivery
import ./discarding
import ./locales
import ./publishing
import ./readiness
import ./records
import ./staff
import ./state { database }
import ./types
import ./work

fn add_routes(edit router: http.Router<Text>) {
  accounts.add_routes(edit router)
  staff.add_routes(edit router)
  locales.add_routes(edit router)
  types.add_routes(edit router)
  records.add_routes(edit router)
  discarding.add_routes(edit router)
  publishing.add_routes(edit router)
  delivery.add_routes(edit router)
  readiness.add_routes(edit router)
  work.add_routes(edit router)
  router.health("/healthz", () => true)
}

fn sign_in(request: http.SignInRequest) -> auth.SignIn<Text> {
  members.identify_caller(request, database.members())
}

fn main() {
  system.private_file_modes()  // so that this machine's other users can't read what it saves
  host = settings.host("HOST") else "127.0.0.1"
  port = settings.port("PORT") else 8080

  http_config = http.Config {
    // The log shows these for each write, so none may be a secret.
    logged_params: ["id", "locale", "market", "type_name", "field", "country"],
  }

  // Check the settings first, since opening the data may upgrade it, and that can't be undone.
  http_config.validate(host)
  with saved_state.Store = database.open() {
    accounts.add_first_producer()
    cores.each(config.core_count(port), _ => {
      http.serve(
        host,
        port,
        http_config,
        sign_in,
        http.coded_errors,
        add_routes,
        store: database.upkeep(),
      )
    })
  }
}
