// The routes by which producers add people, and say what each may do.
import error
import json { Json }
import server/http { Created, Request, Response, SignedIn }
import server/members
import server/verbs { Verbs }
import ./access
import ./locales
import ./names { Tag }
import ./rights { Rights }
import ./state { database, State }

pub fn add_routes(edit router: http.Router<Text>) {
  router.read("GET /me", show_me)
  router.read("GET /staff", list)
  router.write("PUT /staff/:id", set_rights)
  router.write("DELETE /staff/:id", remove)

  // This hashes a password, so it gets a longer time limit.
  router.with(
    http.Options { ..members.slow, sensitive: true },
    group => group.write("POST /staff", add),
  )
}

data Grant is Json {
  is_producer: Bool = false,
  is_writer: Bool = false,
  translates: List<Tag> = [],
}

data Person is Json { id: Text, name: Text, rights: Grant }
data People is Json { staff: List<Person> }
data NewPerson is Json { name: Text, password: Text, rights: Grant }

fn person(state: State, member: members.Member) -> Person {
  Rights { is_producer, is_writer, translates } = state.rights_of(member.id)
  Person { id: member.id, name: member.name, rights: Grant { is_producer, is_writer, translates } }
}

fn Grant.to_rights(self, state: State) -> Rights {
  var translates = List<Tag>()
  for tag in @translates {
    locales.require_known(state, tag, "translates")
    translates.push_unique(tag)
  }

  Rights { is_producer: @is_producer, is_writer: @is_writer, translates }
}

fn show_me(caller: SignedIn<Text>) -> Person {
  person(database.state(), error.found(database.members().get(caller.id)))
}

fn list(caller: SignedIn<Text>) -> People {
  state = database.state()
  access.require_producer(state, caller.id)
  People { staff: database.members().list().items.map(member => person(state, member)) }
}

fn add(caller: SignedIn<Text>, request: Request, new: NewPerson) -> Response {
  access.require_producer(database.state(), caller.id)  // Hashing is too costly to do for anyone.
  hash = members.hash_password(new.password, database)
  database.write(request, caller, (state, tx) => {
    access.require_producer(state, tx.user_id)
    rights = new.rights.to_rights(state)
    member = members.add_account(edit tx, new.name, hash, database).to_member()
    state.staff.insert(member.id, rights)
    Created(person(state, member)).respond()
  })
}

fn set_rights(caller: SignedIn<Text>, request: Request, id: Str, grant: Grant) -> Response {
  database.write(request, caller, (state, tx) => {
    access.require_producer(state, tx.user_id)
    member = error.found(tx.members.get(id))
    if id == tx.user_id and not grant.is_producer { fail stepping_down() }
    state.staff.put(id, grant.to_rights(state))
    http.json_of(200, person(state, member))
  })
}

fn remove(caller: SignedIn<Text>, request: Request, id: Str) -> Response {
  database.write(request, caller, (state, tx) => {
    access.require_producer(state, tx.user_id)
    _ = error.found(tx.members.get(id))
    if id == tx.user_id { fail stepping_down() }
    members.remove_account(edit tx, id, members.allowed_by_app(), database)
    state.staff.remove(id)
    http.empty(204)
  })
}

// Whoever takes a producer's right away keeps their own, so the studio always has a producer.
fn stepping_down() -> error.Error {
  error.conflict("only another producer can take that right from you", code: "own_right")
}
