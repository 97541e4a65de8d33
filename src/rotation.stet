// The line of pilots.
import ./licenses { Name }
import ./pilots { Pilot }
import ./state { State }

// The pilots and their ids, starting with the one whose turn is next.
pub fn line(state: State) -> List<(Text, Pilot)> {
  state.pilots.all()
    .to_list()
    .filter(((id, _)) => state.role_of(id) is :pilot)
    .sorted_by(((_, pilot)) => pilot.turn)
}

// Returns a turn that's behind everyone's.
pub fn last_turn(state: State) -> Int {
  claim every id: Text {
    if state.pilots.row(id) is some(pilot) { pilot.turn < result }
  }

  (state.pilots.all().values().map(pilot => pilot.turn).max() else 0) + 1
}

// A new pilot joins the back of the line. One who is known already keeps all but their license.
pub fn license_pilot(edit state: State, id: Str, license: Name) {
  if not state.pilots.update(id, pilot => { pilot.license = license }) {
    state.pilots.insert(id, Pilot { license, turn: last_turn(state) })
  }
}
