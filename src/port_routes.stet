// The routes for the port's rules and the line of pilots.
import error
import json { Json }
import server/http { Request, Response, SignedIn }
import server/members { Members }
import server/verbs { Verbs }
import ./access
import ./accounts
import ./pilots { Pilot }
import ./port_rules { PortRules }
import ./rest { RestRules }
import ./rotation
import ./state { database }

pub fn add_routes(edit router: http.Router<Text>) {
  router.read("GET /rules", show_rules)
  router.read("GET /pilots", show_line)
  router.write("PUT /pilots/:id/leave", set_leave)
}

fn show_rules(caller: SignedIn<Text>) -> PortRules {
  state = database.state()
  _ = access.permit(state, caller.id, :see_rules)
  state.port
}

// `resting_until` is when the pilot could take a job of the port's least length, if they can't yet.
data PilotView {
  id: Text,
  name: Text,
  license: Text,
  on_leave: Bool,
  job: Text?,
  resting_until: Moment?,
}

fn PilotView.of(
  everyone: Members,
  id: Str,
  pilot: Pilot,
  rules: RestRules,
  now: Moment,
) -> PilotView {
  claim result.id == id
    and result.license == pilot.license
    and result.on_leave == pilot.is_on_leave
    and result.job == pilot.job
  claim if result.resting_until is some(at) { at > now }
  claim every later: Moment {
    if rest.is_ahead(later, now) {
      rules.is_rested(pilot.work, later, rules.least_job_minutes)
        == ((result.resting_until else now) <= later)
    }
  }

  rested_at = rules.earliest_start(pilot.work, now, rules.least_job_minutes)
  PilotView {
    id,
    name: accounts.name_of(everyone, id),
    license: pilot.license,
    on_leave: pilot.is_on_leave,
    job: pilot.job,
    resting_until: if rested_at is some(at) and at > now { at } else { none },
  }
}

data LineView is Json { pilots: List<PilotView> }

fn show_line(caller: SignedIn<Text>) -> LineView {
  state = database.state()
  _ = access.permit(state, caller.id, :see_line)
  everyone = database.members()
  now = Clock.now()
  LineView {
    pilots: rotation.line(state)
      .map(((id, pilot)) => PilotView.of(everyone, id, pilot, state.port.rest, now)),
  }
}

data Leave is Json { on_leave: Bool }

fn set_leave(caller: SignedIn<Text>, request: Request, id: Str, leave: Leave) -> Response {
  database.write(request, caller, (state, tx) => {
    _ = access.permit(state, tx.user_id, :set_leave)
    if not state.pilots.update(id, pilot => { pilot.is_on_leave = leave.on_leave }) {
      fail error.not_found()
    }

    http.empty(204)
  })
}
