// The steps of a job. Each changes the job and its pilot together, or fails and changes nothing.
// Who may take a step is up to access.stet.
import ./jobs { Assignment, Job }
import ./pilots { Pilot }
import ./rotation
import ./state { State }

pub table Refusal  | message: Literal {
  not_open         | "the job isn't open"
  nobody_qualifies | "no pilot is free, licensed for this ship and rested"
}

pub fn stored_job(state: State, id: Str) -> Job {
  state.jobs.get(id) else panic("the caller has found this job")
}

fn stored_pilot(state: State, id: Str) -> Pilot {
  state.pilots.get(id) else panic("a pilot is never forgotten")
}

// Gives the job to the first pilot in line who qualifies, and sends them to the back.
pub fn assign(edit state: State, id: Str, now: Moment) {
  spec before = old state
  claim if fails { identical(state, before) }

  // An open job is refused only if nobody in the line qualifies.
  claim if fails and before.jobs.row(id) is some(job) and job.status() is :open {
    every other: Text { not rotation.is_candidate(before, other, job.movement, now) }
  }

  claim if succeeds {
    before.jobs.row(id) is some(job)
      and job.status() is :open
      and state.jobs.row(id)?.assignment is some(given)
      and rotation.is_next(before, given.pilot, job.movement, now)
      and before.pilots.row(given.pilot) is some(was)
      and state.pilots.row(given.pilot) is some(pilot)
      and given.turn == was.turn
      and pilot == Pilot { ..was, job: id, turn: pilot.turn }
      and every other: Text {
        if other != given.pilot {
          state.pilots.row(other) == before.pilots.row(other)
            and if state.pilots.row(other) is some(waiting) { waiting.turn < pilot.turn }
        }
      }
  }

  var job = stored_job(state, id)
  if job.status() is not :open { fail Refusal.not_open }
  chosen = rotation.next_pilot(state, job.movement, now) else fail Refusal.nobody_qualifies

  var pilot = stored_pilot(state, chosen)
  job.assignment = Assignment { pilot: chosen, at: now, turn: pilot.turn }
  pilot.job = id
  pilot.turn = rotation.last_turn(state)
  state.jobs.put(id, job)
  state.pilots.put(chosen, pilot)
}
