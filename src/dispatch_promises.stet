// What's promised of several steps together. Each function here takes some steps only so that its
// claim can say what comes of them. Nothing calls them, and they're private so that no route can.
part of dispatch

// A job that's canceled before boarding costs nobody anything.
fn assigned_and_canceled(take state: State, id: Str, cancellation: Cancellation) -> State {
  claim every pilot: Text { result.pilots.row(pilot) == (old state).pilots.row(pilot) }

  assign(edit state, id, cancellation.at) catch _ { return state }
  cancel(edit state, id, cancellation) catch _ { return state }
  state
}

// No amendment stops a pilot from reporting that they've boarded, so none can strand a ship, or
// keep time aboard from counting.
fn can_board_after_amendment(
  take state: State,
  id: Str,
  by: Str,
  now: Moment,
  starts_at: Moment?,
  draft_m: Meters?,
  reported_at: Moment,
  at: Moment?,
) -> Bool {
  claim result

  var unamended = copy state

  // allow(lost-edit): this only asks whether they could have boarded.
  board(edit unamended, id, reported_at, at) catch _ { return true }
  amend(edit state, id, by, now, starts_at, draft_m) catch _ {}
  board(edit state, id, reported_at, at) catch _ { return false }
  true
}

// Whoever is rested in `state`, for any job at any time, is rested for it in `other` too.
spec fn rests_no_sooner(state: State, other: State) -> Bool {
  state.port == other.port and every id: Text {
    if state.pilots.row(id) is some(pilot) {
      other.pilots.row(id) is some(same) and state.port.rest.rests_no_sooner(pilot.work, same.work)
    }
  }
}

// A late report leaves nobody rested sooner than no report would.
fn report_late_and_finish(edit state: State, id: Str, at: Moment, now: Moment, ends: Moment) {
  claim rests_no_sooner(state, old state)

  board(edit state, id, now, at)
  finish(edit state, id, ends)
}

// A late report leaves nobody rested sooner than a report that gave no time would.
fn reported_both_ways(
  state: State,
  id: Str,
  at: Moment,
  now: Moment,
  ends: Moment,
) -> (State, State) {
  claim if succeeds { rests_no_sooner(result.0, result.1) }

  var late = copy state, plain = copy state
  board(edit late, id, now, at)
  finish(edit late, id, ends)
  board(edit plain, id, now)
  finish(edit plain, id, ends)
  prove rests_no_sooner(late, plain) by {
    if state.jobs.row(id)?.assignment is some(given)
        and late.pilots.row(given.pilot)?.work is some(more)
        and plain.pilots.row(given.pilot)?.work is some(less) {
      rest.longer_spell_needs_more_rest(state.port.rest, more, less)
    }
  }

  (late, plain)
}
