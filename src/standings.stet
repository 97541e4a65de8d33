// What stops each pilot in the line from taking a job. This is shown when an assignment is refused
// because nobody qualifies, and in a forecast for a job that has to wait.
import server/members { Members }
import ./accounts
import ./jobs { Movement }
import ./pilots { Obstacle, Pilot }
import ./port_rules { PortRules }
import ./rest
import ./rotation
import ./state { State }

// `rested_at` comes with `needs_rest`, unless no rest would be enough for a job this long. It goes
// by finished work, so it will move if the pilot is also busy.
pub data Standing { id: Text, reasons: List<Obstacle>, rested_at: Moment? }

fn Standing.of(
  id: Str,
  pilot: Pilot,
  port: PortRules,
  movement: Movement,
  now: Moment,
) -> Standing {
  claim result.id == id and result.reasons == pilot.obstacles(port, movement, now)
  claim if not result.reasons.has(:needs_rest) { result.rested_at is none }

  // A dispatcher who waits until `rested_at` finds the pilot rested for this job, and no sooner.
  claim every later: Moment {
    if result.reasons.has(:needs_rest) and rest.is_ahead(later, now) {
      port.rest.is_rested(pilot.work, later, movement.expected_minutes)
        == (result.rested_at is some(at) and at <= later)
    }
  }

  reasons = pilot.obstacles(port, movement, now)
  rested_at = if reasons.has(:needs_rest) {
    port.rest.earliest_start(pilot.work, now, movement.expected_minutes)
  } else {
    none
  }

  Standing { id, reasons, rested_at }
}

pub fn of_line(state: State, movement: Movement, now: Moment) -> List<Standing> {
  spec line = rotation.line(state)
  claim result.size == line.size
  claim every i in 0..line.size {
    result[i] == Standing.of(line[i].0, line[i].1, state.port, movement, now)
  }

  rotation.line(state).map(((id, pilot)) => Standing.of(id, pilot, state.port, movement, now))
}

// A standing as a reply shows it.
pub data StandingView { id: Text, name: Text, reasons: List<Obstacle>, rested_at: Moment? }

pub fn with_names(everyone: Members, line: [Standing]) -> List<StandingView> {
  claim result.size == line.size
  claim every i in 0..line.size {
    result[i].id == line[i].id
      and result[i].reasons == line[i].reasons
      and result[i].rested_at == line[i].rested_at
  }

  line.map(standing => {
    Standing { id, reasons, rested_at } = standing
    StandingView { id, name: accounts.name_of(everyone, id), reasons, rested_at }
  })
}
