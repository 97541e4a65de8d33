// What a dispatcher is told of each pilot when nobody qualifies for a job.
import server/members { Members }
import ./accounts
import ./jobs { Movement }
import ./pilots { Obstacle, Pilot }
import ./port_rules { PortRules }
import ./rest
import ./rotation
import ./state { State }

// `rested_at` comes with `needs_rest`, unless no rest would be enough for a job this long. It goes
// by finished work, so it will move if the pilot is also busy.
pub data PassedOver { id: Text, name: Text, reasons: List<Obstacle>, rested_at: Moment? }

fn PassedOver.of(
  everyone: Members,
  id: Str,
  pilot: Pilot,
  port: PortRules,
  movement: Movement,
  now: Moment,
) -> PassedOver {
  claim result.id == id and result.reasons == pilot.obstacles(port, movement, now)
  claim if not result.reasons.has(:needs_rest) { result.rested_at is none }

  // A dispatcher who waits until `rested_at` finds the pilot rested for this job, and no sooner.
  claim every later: Moment {
    if result.reasons.has(:needs_rest) and rest.is_ahead(later, now) {
      port.rest.is_rested(pilot.work, later, movement.expected_minutes)
        == (result.rested_at is some(at) and at <= later)
    }
  }

  reasons = pilot.obstacles(port, movement, now)
  rested_at = if reasons.has(:needs_rest) {
    port.rest.earliest_start(pilot.work, now, movement.expected_minutes)
  } else {
    none
  }

  PassedOver { id, name: accounts.name_of(everyone, id), reasons, rested_at }
}

pub fn whole_line(
  state: State,
  everyone: Members,
  movement: Movement,
  now: Moment,
) -> List<PassedOver> {
  spec line = rotation.line(state)
  claim result.size == line.size
  claim every i in 0..line.size {
    result[i] == PassedOver.of(everyone, line[i].0, line[i].1, state.port, movement, now)
  }

  rotation.line(state)
    .map(((id, pilot)) => PassedOver.of(everyone, id, pilot, state.port, movement, now))
}
