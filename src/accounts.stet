// Logging in and out. Nobody signs up by themselves.
import error
import json { Json }
import server/http { Anyone, NoLimit, Request, Response, SignedIn }
import server/members
import server/verbs { Verbs }
import ./state { database, operator_role, Rights }

pub fn add_routes(edit router: http.Router<Text>) {
  router.read("GET /me", show_me)
  router.write("POST /logout", log_out)

  // This hashes a password, so it gets a longer time limit.
  router.with(members.slow, group => group.write("POST /login", log_in))
}

// Adds the producer whom the operator names, unless an earlier start already did.
pub fn add_first_producer() {
  members.add_admin_from_env_with(
    "PRODUCER_NAME",
    "PRODUCER_PASSWORD",
    database,
    operator_role,
    (draft, member) => draft.state.staff.put(member.id, Rights { is_producer: true }),
  )
}

data Person is Json { id: Text, name: Text, is_producer: Bool, is_writer: Bool }

fn show_me(caller: SignedIn<Text>) -> Person {
  member = error.found(database.members().get(caller.id))
  Rights { is_producer, is_writer } = database.state().rights_of(caller.id)
  Person { id: member.id, name: member.name, is_producer, is_writer }
}

// server/members limits the rate of this itself.
fn log_in(_: Anyone<NoLimit>, request: Request) -> Response {
  members.log_in_by_name(request, database)
}

fn log_out(caller: SignedIn<Text>, request: Request) -> Response {
  members.log_out(request, caller, database)
}
