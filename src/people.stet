// The routes by which an admin says who is a dispatcher, an agent or a pilot.
import error
import json { Json }
import server/http { Request, Response, SignedIn }
import server/members
import server/saved_state { Tx }
import server/verbs { Verbs }
import ./access
import ./accounts { Person }
import ./licenses { Name }
import ./paging { Page, PageSize }
import ./rotation
import ./state { database, Role, State }

pub fn add_routes(edit router: http.Router<Text>) {
  router.read("GET /people", list)
  router.write("PUT /people/:id/role", appoint)
}

data Wanted is http.Query { from: Text = "", limit: PageSize = 50 }

fn list(caller: SignedIn<Text>, wanted: Wanted) -> Page<Person> {
  state = database.state()
  _ = access.permit(state, caller.id, :manage_people)
  page = database.members().list(wanted.from, wanted.limit)
  Page { items: page.items.map(member => Person.of(state, member)), next: page.next }
}

data Appointment is Json { role: Role, license: Name? }
  where (role is :pilot) == (license is not none),
    "must have a license if the role is pilot, and not otherwise"

fn appoint(
  caller: SignedIn<Text>,
  request: Request,
  id: Str,
  appointment: Appointment,
) -> Response {
  database.write(request, caller, (state, tx) => {
    _ = access.permit(state, tx.user_id, :manage_people)
    member = error.found(tx.members.get(id))

    // This also means that there's always an admin left.
    if id == tx.user_id {
      fail error.conflict("you can't change your own role", code: "own_role")
    }

    if appointment.license is some(license) {
      error.check(
        state.port.has_class(license),
        "the port has no such license class",
        code: "unknown_license",
      )
      rotation.license_pilot(edit state, id, license)
    }

    tx.allow_when_full()
    give_role(edit state, edit tx, id, appointment.role)
    http.json_of(200, Person.of(state, member))
  })
}

// The safeguards let only an admin do this, and only to someone else.
fn give_role(edit state: State, edit tx: Tx, id: Str, role: Role) {
  claim state.roles.row(id) == role

  // Otherwise they could repeat an old request, and be sent what their old role let them see.
  claim if (old state).roles.row(id) is some(former) and former != role {
    Tx.withhold_stored_responses(user: id) called
  }

  // Otherwise a stolen token would work again once its owner was given a role.
  claim if succeeds and role is :unassigned { members.end_sessions(id: id) returned _ }
  claim before members.end_sessions(_, ended, _, _) { ended == id and role is :unassigned }

  if state.role_of(id) != role { tx.withhold_stored_responses(id) }
  state.roles.put(id, role)
  if role is :unassigned {
    members.end_sessions(edit tx, id, members.allowed_by_app(), database)
  }
}
