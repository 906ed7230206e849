// Logging in and out, and changing a password. Nobody signs up by themselves.
import json { Json }
import server/account { Password }
import server/http { Anyone, NoLimit, Request, Response, SignedIn }
import server/members
import server/verbs { Verbs }
import ./rights { Rights }
import ./state { database, operator_role }

pub fn add_routes(edit router: http.Router<Text>) {
  router.write("POST /logout", log_out)

  // These hash a password, so they get a longer time limit.
  router.with(members.slow, group => {
    group.write("POST /login", log_in)
    group.write("POST /me/password", change_password)
  })
}

// Adds the producer whom the operator names, unless an earlier start already did.
pub fn add_first_producer() {
  members.add_admin_from_env_with(
    "PRODUCER_NAME",
    "PRODUCER_PASSWORD",
    database,
    operator_role,
    (draft, member) => {
      // The library promises this, but proofs don't know that.
      if draft.tx.user_id != member.id or draft.tx.role != operator_role {
        panic("the first producer is added in a change of their own")
      }

      draft.state.staff.insert(member.id, Rights { is_producer: true })
    },
  )
}

// server/members limits the rate of this itself.
fn log_in(_: Anyone<NoLimit>, request: Request) -> Response {
  members.log_in_by_name(request, database)
}

fn log_out(caller: SignedIn<Text>, request: Request) -> Response {
  members.log_out(request, caller, database)
}

data PasswordChange is Json { old_password: Password, new_password: Password }

// This ends all of the caller's sessions, and responds with a new token.
fn change_password(caller: SignedIn<Text>, request: Request, change: PasswordChange) -> Response {
  members.new_password(
    request,
    caller,
    change.old_password,
    change.new_password,
    database,
    (_, member) => member.to_response(),
  )
}
