// The line of pilots.
import ./jobs { Movement }
import ./licenses { Name }
import ./pilots { Pilot }
import ./state { State }

// The pilots and their ids, starting with the one whose turn is next.
pub fn line(state: State) -> List<(Text, Pilot)> {
  claim every (id, pilot) in result {
    state.roles.row(id) is some(:pilot) and state.pilots.row(id) == pilot
  }

  claim every id: Text {
    if state.roles.row(id) is some(:pilot) and state.pilots.row(id) is some(pilot) {
      result.has((id, pilot))
    }
  }

  claim every i in 0..result.size {
    every j in i..result.size { result[i].1.turn <= result[j].1.turn }
  }

  // This works in place, since each copy of a pilot copies their log.
  var pilots = state.pilots.all().to_list()
  pilots.retain(((id, _)) => state.role_of(id) is :pilot)
  pilots.sort_by(((_, pilot)) => pilot.turn)
  pilots
}

pub spec fn is_candidate(state: State, id: Str, movement: Movement, now: Moment) -> Bool {
  state.roles.row(id) is some(:pilot)
    and state.pilots.row(id) is some(pilot)
    and pilot.qualifies(state.port, movement, now)
}

// Whether this pilot qualifies, and nobody ahead of them does.
pub spec fn is_next(state: State, id: Str, movement: Movement, now: Moment) -> Bool {
  is_candidate(state, id, movement, now)
    and state.pilots.row(id) is some(pilot)
    and every other: Text {
      if state.pilots.row(other) is some(ahead) and ahead.turn < pilot.turn {
        not is_candidate(state, other, movement, now)
      }
    }
}

// Returns the id of the first pilot in line who qualifies for this movement.
pub fn next_pilot(state: State, movement: Movement, now: Moment) -> Text? {
  claim if result is some(id) {
    is_next(state, id, movement, now)
  } else {
    every id: Text { not is_candidate(state, id, movement, now) }
  }

  for (id, pilot) in line(state) {
    if pilot.job is not none { continue }  // This saves going through their log.
    if pilot.obstacles(state.port, movement, now).is_empty() { return id }
  }

  none
}

// Returns a turn that's behind everyone's.
pub fn last_turn(state: State) -> Int {
  claim every id: Text {
    if state.pilots.row(id) is some(pilot) { pilot.turn < result }
  }

  (state.pilots.all().values().map(pilot => pilot.turn).max() else 0) + 1
}

// A new pilot joins the back of the line. One who is known already keeps all but their license.
pub fn license_pilot(edit state: State, id: Str, license: Name) {
  if not state.pilots.update(id, pilot => { pilot.license = license }) {
    state.pilots.insert(id, Pilot { license, turn: last_turn(state) })
  }
}
