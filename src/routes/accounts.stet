// The studio's people. Nobody can sign themselves up: the owner adds and removes them.
import json { Json }
import server/account
import server/http { Anyone, Created, NoLimit, Reply, Request, Response }
import server/members
import server/verbs { Verbs }
import ../access { Designer, Owner, Role }
import ../state { database }

pub fn add_routes(edit router: http.Router<Text>) {
  router.write("POST /logout", log_out)
  router.read("GET /people", list)
  router.write("DELETE /people/:id", remove)

  // These hash a password, so they get a longer time limit.
  router.with(members.slow, group => {
    group.write("POST /login", log_in)
    group.write("PUT /password", change_password)
    group.write("POST /people", add)
  })
}

// server/members limits the rate of logins itself.
fn log_in(_: Anyone<NoLimit>, request: Request) -> Response {
  members.log_in_by_name(request, database)
}

fn log_out(caller: Designer, request: Request) -> Response {
  members.log_out(request, caller, database)
}

data Passwords is Json { old_password: account.Password, password: account.Password }

fn change_password(caller: Designer, request: Request, given: Passwords) -> Response {
  members.new_password(request, caller, given.old_password, given.password, database, (_, _) => {
    http.json(200, "\{}")  // The library adds a new token.
  })
}

data Person is Json { id: Text, name: Text, role: Role }
data People is Json { people: List<Person> }

fn list(_: Designer) -> People {
  people = database.members().list().items.map(member => {
    Person { id: member.id, name: member.name, role: Role.with_rank(member.role) }
  })

  People { people }
}

// One owner can't remove another, so a second one would be there for good.
type HiredRole = Role where it is not :owner, "must be designer or art_director"

data NewPerson is Json { name: Text, password: Text, role: HiredRole }

fn add(caller: Owner, request: Request, new: NewPerson) -> Response {
  hash = members.hash_password(new.password, database)
  database.write(request, caller, (_, tx) => {
    member = members.add_account(edit tx, new.name, hash, database)
    members.set_role(edit tx, member.id, new.role.rank, members.as_staff(caller), database)
    Created(Person { id: member.id, name: member.name, role: new.role }).respond()
  })
}

// Their work and their acceptances belong to the studio, and stay.
fn remove(caller: Owner, request: Request, id: Str) -> Response {
  database.write(request, caller, (_, tx) => {
    members.remove_account(edit tx, id, members.as_staff(caller), database)
    http.empty(204)
  })
}
