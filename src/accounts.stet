// Logging in, and the admin's routes for accounts. Nobody can sign themselves up.
import error
import json { Json }
import server/account
import server/http { Anyone, Created, NoLimit, Reply, Request, Response, SignedIn, Staff }
import server/members
import server/verbs { Verbs }
import ./access
import ./role { Role }
import ./state { database }

pub fn add_routes(edit router: http.Router<Text>) {
  router.write("POST /logout", log_out)
  router.read("GET /people", list)
  router.write("DELETE /people/:id", disable)

  // These hash a password, so they get a longer time limit.
  router.with(members.slow, group => {
    group.write("POST /login", log_in)
    group.write("POST /password", change_password)
    group.write("POST /people", add)
    group.write("PUT /people/:id/password", reset_password)
  })
}

// server/members limits this route itself.
fn log_in(_: Anyone<NoLimit>, request: Request) -> Response {
  members.log_in_by_name(request, database)
}

fn log_out(caller: SignedIn<Text>, request: Request) -> Response {
  members.log_out(request, caller, database)
}

data PasswordChange is Json { password: account.Password, new_password: account.Password }

fn change_password(caller: SignedIn<Text>, request: Request, change: PasswordChange) -> Response {
  members.new_password(
    request,
    caller,
    change.password,
    change.new_password,
    database,
    (_, member) => { member.to_response() },
  )
}

data Person is Json { id: Text, name: Text, role: Role, disabled: Bool }
data People is Json { people: List<Person> }

// Caseworkers need this to find a donor's id, or a colleague's.
fn list(_: Staff<Text>) -> People {
  People {
    people: database.members().list().items.map(member => Person {
      id: member.id,
      name: member.name,
      role: Role.of_rank(member.role),
      disabled: member.disabled,
    }),
  }
}

pub fn require_admin(caller: Staff<Text>) {
  if not access.is_admin(caller) { fail error.forbidden("only an admin can do that") }
}

data NewPerson is Json { name: Text, password: Text, role: Role }

fn add(caller: Staff<Text>, request: Request, body: http.Later<NewPerson>) -> Response {
  require_admin(caller)
  new = body.read()
  hash = members.hash_password(new.password, database)
  database.write(request, caller, (_, tx) => {
    member = members.add_account(edit tx, new.name, hash, database)
    members.set_role(edit tx, member.id, new.role.rank, members.as_staff(caller), database)
    Created(Person { id: member.id, name: member.name, role: new.role, disabled: false }).respond()
  })
}

data NewPassword is Json { password: Text }

// Without this, a donor who forgot their password would need a new account, and the vault would
// lose track of what they've seen.
fn reset_password(
  caller: Staff<Text>,
  request: Request,
  id: Str,
  body: http.Later<NewPassword>,
) -> Response {
  require_admin(caller)
  hash = members.hash_password(body.read().password, database)
  database.write(request, caller, (_, tx) => {
    members.set_password(edit tx, id, hash, members.as_staff(caller), database)
    http.empty(204)
  })
}

// The account is kept, so that the records which name it still make sense.
//
// The store checks inside the change that the caller is still an active admin. So as long as they
// can't disable themselves, the fund keeps one.
fn disable(caller: Staff<Text>, request: Request, id: Str) -> Response {
  require_admin(caller)
  database.write(request, caller, (_, tx) => {
    if id == tx.user_id {
      fail error.new(403, "you can't disable yourself", code: "outranked")
    }

    members.disable(edit tx, id, members.allowed_by_app(), database)
    http.empty(204)
  })
}
