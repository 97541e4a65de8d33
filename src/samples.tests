// Stored data for the tests that need no server.
import time
import ./jobs { Job, Movement }
import ./licenses { LicenseClass, Ship }
import ./pilots { Pilot }
import ./port_rules { PortRules }
import ./rest { RestRules }
import ./state { State }

// A port with an admin, a dispatcher, an agent and two pilots, of whom Pia is first in line.
pub fn staffed() -> State {
  var state = State.new()
  state.adopt(PortRules {
    rest: RestRules { minutes_after_job: 120, work_limits: [] },
    license_classes: [LicenseClass { name: "any" }],
  })

  state.roles.put("boss", :admin)
  state.roles.put("dee", :dispatcher)
  state.roles.put("ann", :agent)
  for turn, id in ["pia", "pat"] {
    state.roles.put(id, :pilot)
    state.pilots.put(id, Pilot { license: "any", turn })
  }

  state
}

pub fn new_job() -> Job {
  ship = Ship { name: "Tern", length_m: 100, draft_m: 7, gross_tonnage: 9000 }
  movement = Movement {
    ship,
    from: "sea",
    to: "berth",
    starts_at: time.Date { year: 2027, month: 3, day: 1 }.start_of_day(),
    expected_minutes: 60,
  }

  Job { agent: "ann", movement, requested_at: Moment.epoch() }
}
