// The line of pilots.
import ./jobs { Movement }
import ./licenses { Name }
import ./pilots { Pilot }
import ./state { State }

// The pilots and their ids, starting with the one whose turn is next.
pub fn line(state: State) -> List<(Text, Pilot)> {
  claim every (id, pilot) in result {
    state.roles.row(id) is some(:pilot) and state.pilots.row(id) == pilot
  }

  claim every id: Text {
    if state.roles.row(id) is some(:pilot) and state.pilots.row(id) is some(pilot) {
      result.has((id, pilot))
    }
  }

  claim every i in 0..result.size {
    every j in i..result.size { result[i].1.turn <= result[j].1.turn }
  }

  // This works in place, since each copy of a pilot copies their log.
  var pilots = state.pilots.all().to_list()
  pilots.retain(((id, _)) => state.role_of(id) is :pilot)
  pilots.sort_by(((_, pilot)) => pilot.turn)
  pilots
}

pub spec fn is_candidate(state: State, id: Str, movement: Movement, now: Moment) -> Bool {
  state.roles.row(id) is some(:pilot)
    and state.pilots.row(id) is some(pilot)
    and pilot.qualifies(state.port, movement, now)
}

// Whether this pilot qualifies, and nobody ahead of them does.
pub spec fn is_next(state: State, id: Str, movement: Movement, now: Moment) -> Bool {
  is_candidate(state, id, movement, now)
    and state.pilots.row(id) is some(pilot)
    and every other: Text {
      if state.pilots.row(other) is some(ahead) and ahead.turn < pilot.turn {
        not is_candidate(state, other, movement, now)
      }
    }
}

// Whether this pilot is in the line and on leave, and would qualify if they weren't.
spec fn is_kept_out_by_leave(state: State, id: Str, movement: Movement, now: Moment) -> Bool {
  state.roles.row(id) is some(:pilot)
    and state.pilots.row(id) is some(pilot)
    and pilot.is_on_leave
    and (Pilot { ..pilot, is_on_leave: false }).qualifies(state.port, movement, now)
}

// Whether `passed` has just the pilots whom leave alone cost a job that went to the one with
// `turn`.
pub spec fn were_passed_on_leave(
  state: State,
  passed: [Text],
  turn: Int,
  movement: Movement,
  now: Moment,
) -> Bool {
  (every id in passed {
    is_kept_out_by_leave(state, id, movement, now)
      and state.pilots.row(id) is some(pilot)
      and pilot.turn <= turn
  })
    and every id: Text {
      if is_kept_out_by_leave(state, id, movement, now)
          and state.pilots.row(id) is some(pilot)
          and pilot.turn < turn {
        passed.has(id)
      }
    }
}

pub data Choice { pilot: Text, passed_on_leave: List<Text> }

// Returns the first pilot in line who qualifies for this movement, and those ahead of them who
// would but for their leave.
pub fn choose(state: State, movement: Movement, now: Moment) -> Choice? {
  claim if result is some(choice) {
    is_next(state, choice.pilot, movement, now)
      and state.pilots.row(choice.pilot) is some(chosen)
      and were_passed_on_leave(state, choice.passed_on_leave, chosen.turn, movement, now)
  } else {
    every id: Text { not is_candidate(state, id, movement, now) }
  }

  var passed_on_leave = List<Text>()
  waiting = line(state)
  for done, (id, pilot) in waiting {
    invariant every passed in passed_on_leave {
      is_kept_out_by_leave(state, passed, movement, now)
        and any i in 0..done { waiting[i].0 == passed }
    }

    invariant every i in 0..done {
      not is_candidate(state, waiting[i].0, movement, now)
        and if is_kept_out_by_leave(state, waiting[i].0, movement, now) {
          passed_on_leave.has(waiting[i].0)
        }
    }

    if pilot.job is not none { continue }  // This saves going through their log.
    obstacles = pilot.obstacles(state.port, movement, now)
    if obstacles.is_empty() { return Choice { pilot: id, passed_on_leave } }
    if obstacles.all(obstacle => obstacle is :on_leave) { passed_on_leave.push(id) }
  }

  none
}

// Returns a turn that's behind everyone's.
pub fn last_turn(state: State) -> Int {
  claim every id: Text {
    if state.pilots.row(id) is some(pilot) { pilot.turn < result }
  }

  (state.pilots.all().values().map(pilot => pilot.turn).max() else 0) + 1
}

// A new pilot joins the back of the line. One who is known already keeps all but their license.
pub fn license_pilot(edit state: State, id: Str, license: Name) {
  if not state.pilots.update(id, pilot => { pilot.license = license }) {
    state.pilots.insert(id, Pilot { license, turn: last_turn(state) })
  }
}
