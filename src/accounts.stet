// Signing up, logging in and out, and changing a password.
import error
import json { Json }
import server/account
import server/http { Anyone, NoLimit, Request, Response, SignedIn }
import server/members
import server/verbs { Verbs }
import ./state { database, Role, State }

pub fn add_routes(edit router: http.Router<Text>) {
  router.read("GET /me", show_caller)
  router.write("POST /logout", log_out)

  // These hash a password, so they get a longer time limit.
  router.with(members.slow, group => {
    group.write("POST /join", join)
    group.write("POST /login", log_in)
    group.write("PUT /me/password", change_password)
  })
}

pub data Person is Json { id: Text, name: Text, role: Role }

pub fn Person.of(state: State, member: members.Member) -> Person {
  Person { id: member.id, name: member.name, role: state.role_of(member.id) }
}

// Outside a change, read `everyone` after the State that the id came from, so that it's as new.
pub fn name_of(everyone: members.Members, id: Str) -> Text {
  member = everyone.get(id) else panic("accounts are never removed")
  member.name
}

pub data Named { id: Text, name: Text }

pub fn Named.of(everyone: members.Members, id: Str) -> Named {
  Named { id, name: name_of(everyone, id) }
}

fn show_caller(caller: SignedIn<Text>) -> Person {
  Person.of(database.state(), error.found(database.members().get(caller.id)))
}

// server/members limits the rate of these two itself.
fn join(_: Anyone<NoLimit>, request: Request) -> Response {
  members.sign_up_by_name(request, database)
}

fn log_in(_: Anyone<NoLimit>, request: Request) -> Response {
  members.log_in_by_name(request, database)
}

fn log_out(caller: SignedIn<Text>, request: Request) -> Response {
  members.log_out(request, caller, database)
}

data PasswordChange is Json { old_password: account.Password, password: account.Password }

// This ends all of the caller's sessions, and the response has a new token.
fn change_password(caller: SignedIn<Text>, request: Request, change: PasswordChange) -> Response {
  members.new_password(
    request,
    caller,
    change.old_password,
    change.password,
    database,
    (_, member) => member.to_response(),
  )
}
