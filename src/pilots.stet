// A pilot, as the rotation sees them.
import ./jobs { Movement }
import ./licenses { Name }
import ./port_rules { PortRules }
import ./rest { WorkLog }

pub data Pilot {
  license: Name,
  // The line is in order of turn, lowest first. It's like a numbered ticket, which doesn't change
  // as others come and go, so it can be handed back.
  turn: Int,
  is_on_leave: Bool = false,
  job: Text? = none,  // the one that they're on, if they aren't free
  work: WorkLog = WorkLog {},
}

pub type Obstacle = on_leave | busy | not_licensed | needs_rest

// Every reason why the pilot can't take this movement now. They qualify if there are none.
pub fn Pilot.obstacles(self, port: PortRules, movement: Movement, now: Moment) -> List<Obstacle> {
  claim result.is_empty() == @qualifies(port, movement, now)
  claim result.has(:on_leave) == @is_on_leave
    and result.has(:busy) == (@job is not none)
    and result.has(:not_licensed) == not port.licenses(@license, movement.ship)
    and result.has(:needs_rest) == not port.rest.is_rested(@work, now, movement.expected_minutes)

  var found = List<Obstacle>()
  if @is_on_leave { found.push(:on_leave) }
  if @job is not none { found.push(:busy) }
  if not port.licenses(@license, movement.ship) { found.push(:not_licensed) }
  if not port.rest.allow(@work, now, movement.expected_minutes) { found.push(:needs_rest) }
  found
}

// "Free, licensed for that ship and rested."
pub spec fn Pilot.qualifies(self, port: PortRules, movement: Movement, now: Moment) -> Bool {
  @job is none
    and not @is_on_leave
    and (any class in port.license_classes {
      class.name == @license and class.covers(movement.ship)
    })
    and port.rest.is_rested(@work, now, movement.expected_minutes)
}
