// The forecast's warnings: the assigned jobs whose pilots would be refused boarding. Each boarding
// is tried by itself on a copy of the data, at the time that forecast.stet assumes.
import ./dispatch
import ./forecast { boarding_time, jobs_with }
import ./jobs { Job }
import ./state { State }

pub type BlockReason = not_a_pilot | not_licensed | needs_rest

// An assigned job whose pilot would be refused boarding.
pub data Blocked { id: Text, job: Job, pilot: Text, reason: BlockReason }

// Every such job, however far ahead it starts. Nothing that's played forward can change these,
// since their pilots are busy until they board.
pub fn all(state: State, now: Moment) -> List<Blocked> {
  jobs_with(state, :assigned)
    .filter_map(((id, job)) => {
      given = job.assignment else panic("it's assigned")
      at = boarding_time(state.port, job.movement, given.at, now)
      Blocked { id, job, pilot: given.pilot, reason: try why_refused(state, id, given.pilot, at) }
    })
    .sorted_by(found => found.job.movement.starts_at)
}

fn why_refused(state: State, id: Str, pilot: Str, boards_at: Moment) -> BlockReason? {
  if state.role_of(pilot) is not :pilot { return :not_a_pilot }
  var trial = copy state

  // allow(lost-edit): a forecast saves nothing.
  dispatch.board(edit trial, id, boards_at) catch refusal {
    return match refusal {
      :not_licensed => :not_licensed
      :needs_rest => :needs_rest
      else => panic("nothing else stops a pilot from boarding an assigned job")
    }
  }

  none
}
