// The steps of a job. Each changes the job and its pilot together, or fails and changes nothing.
// Who may take a step is up to access.stet.
part dispatch_promises

import ./jobs { Amendment, Assignment, Cancellation, Job, max_amendments, Movement }
import ./licenses { Meters, Ship }
import ./pilots { Pilot }
import ./refusals { Refusal }
import ./rest { Spell }
import ./rotation { Choice }
import ./state { State }

pub fn stored_job(state: State, id: Str) -> Job {
  state.jobs.get(id) else panic("the caller has found this job")
}

pub fn stored_pilot(state: State, id: Str) -> Pilot {
  state.pilots.get(id) else panic("a pilot is never forgotten")
}

// Gives the job to the first pilot in line who qualifies, and sends them to the back.
pub fn assign(edit state: State, id: Str, now: Moment) {
  spec before = old state
  claim if fails { identical(state, before) }
  claim state.jobs.differs_only_at(before.jobs, id)

  // An open job is refused only if nobody in the line qualifies.
  claim if fails and before.jobs.row(id) is some(job) and job.status() is :open {
    every other: Text { not rotation.is_candidate(before, other, job.movement, now) }
  }

  claim if succeeds {
    before.jobs.row(id) is some(job)
      and job.status() is :open
      and state.jobs.row(id)?.assignment is some(given)
      and rotation.is_next(before, given.pilot, job.movement, now)
      and before.pilots.row(given.pilot) is some(was)
      and state.pilots.row(given.pilot) is some(pilot)
      and given.at == now
      and given.turn == was.turn
      and rotation.were_passed_on_leave(before, given.passed_on_leave, was.turn, job.movement, now)
      and pilot == Pilot { ..was, job: id, turn: pilot.turn }
      and every other: Text {
        if other != given.pilot {
          state.pilots.row(other) == before.pilots.row(other)
            and if state.pilots.row(other) is some(waiting) { waiting.turn < pilot.turn }
        }
      }
  }

  var job = stored_job(state, id)
  if job.status() is not :open { fail Refusal.not_open }
  Choice { pilot: chosen, passed_on_leave } =
    rotation.choose(state, job.movement, now) else fail Refusal.nobody_qualifies

  var pilot = stored_pilot(state, chosen)
  job.assignment = Assignment { pilot: chosen, at: now, turn: pilot.turn, passed_on_leave }
  pilot.job = id
  pilot.turn = rotation.last_turn(state)
  state.jobs.put(id, job)
  state.pilots.put(chosen, pilot)
}

// A late report says when the pilot boarded, in `at`, and may come after a cancellation. The pilot
// is checked again, since their license or the port's rules may have changed.
pub fn board(edit state: State, id: Str, now: Moment, at: Moment? = none) {
  spec before = old state
  claim if fails { identical(state, before) }
  claim state.jobs.differs_only_at(before.jobs, id)

  // A report is accepted if, and only if, the job was waiting for a pilot who was fit for it.
  claim succeeds
    == (before.jobs.row(id) is some(job)
      and job.boarded_at is none
      and job.assignment is some(given)
      and before.pilots.row(given.pilot) is some(pilot)
      and (if at is some(time) { given.at <= time <= now })
      and (if job.cancellation is some(cancellation) {
        at is some(time)
          and time <= cancellation.at
          and pilot.job is none
          and every spell in pilot.work.spells { spell.from < given.at }
      })
      and before.port.licenses(pilot.license, job.movement.ship)
      and before.port.rest.is_rested(pilot.work, at else now, job.movement.expected_minutes))

  claim if succeeds and before.jobs.row(id) is some(job) {
    state.jobs.row(id) == Job {
      ..job,
      boarded_at: at else now,
      boarding_reported_at: if at is none { none } else { now },
    }
  }

  // After a cancellation, the pilot is on the job again and goes to the back. Nobody's work
  // changes.
  claim if succeeds and before.jobs.row(id) is some(job) and job.assignment is some(given) {
    if job.cancellation is none {
      identical(state.pilots, before.pilots)
    } else {
      before.pilots.row(given.pilot) is some(was)
        and state.pilots.row(given.pilot) is some(pilot)
        and pilot == Pilot { ..was, job: id, turn: rotation.last_turn(before) }
        and state.pilots.differs_only_at(before.pilots, given.pilot)
    }
  }

  var job = stored_job(state, id)
  given = job.assignment else fail Refusal.not_assigned
  is_canceled = job.status() is :canceled
  if job.boarded_at is not none or (is_canceled and at is none) { fail Refusal.not_assigned }

  pilot = stored_pilot(state, given.pilot)
  if is_canceled and (pilot.job is not none or pilot.work.has_start_since(given.at)) {
    fail Refusal.other_job
  }

  if at is some(time) and not job.could_be_boarded_at(time, now) { fail Refusal.bad_time }
  if not state.port.licenses(pilot.license, job.movement.ship) { fail Refusal.not_licensed }
  boarded_at = at else now
  if not state.port.rest.allow(pilot.work, boarded_at, job.movement.expected_minutes) {
    fail Refusal.needs_rest
  }

  if is_canceled {
    state.pilots.put(given.pilot, Pilot { ..pilot, job: id, turn: rotation.last_turn(state) })
  }

  job.boarded_at = boarded_at
  if at is not none { job.boarding_reported_at = now }
  state.jobs.put(id, job)
}

// Frees the pilot, and starts their rest.
pub fn finish(edit state: State, id: Str, now: Moment) {
  spec before = old state
  claim if fails { identical(state, before) }
  claim state.jobs.differs_only_at(before.jobs, id)

  // A pilot who is aboard can always finish, even if the job was canceled.
  claim succeeds
    == (before.jobs.row(id) is some(job) and job.boarded_at is not none and job.finished_at is none)

  // All the time aboard counts as work, and no more, and the pilot's turn stays spent.
  claim if succeeds {
    before.jobs.row(id) is some(job)
      and job.assignment is some(given)
      and before.pilots.row(given.pilot) is some(was)
      and state.pilots.row(given.pilot) is some(pilot)
      and pilot.work.spells.last() is some(spell)
      and job.boarded_at == spell.from
      and spell.to == max(now, job.boarding_reported_at else spell.from)
      and state.jobs.row(id) == Job { ..job, finished_at: spell.to }
      and pilot == Pilot { ..was, job: none, work: was.work.plus(spell) }
      and state.pilots.differs_only_at(before.pilots, given.pilot)
  }

  var job = stored_job(state, id)
  aboard = job.held_pilot() else fail Refusal.not_aboard
  (some(from), some(to)) = (job.boarded_at, job.finishing_time(now)) else fail Refusal.not_aboard

  spell = Spell { from, to }
  var pilot = stored_pilot(state, aboard)
  job.finished_at = spell.to
  pilot.job = none
  pilot.work = pilot.work.plus(spell)
  state.jobs.put(id, job)
  state.pilots.put(aboard, pilot)
}

// Before boarding, this frees the pilot and gives back their turn. After it, they have still to
// report finishing, or a cancellation would start their rest while they were on the ship.
pub fn cancel(edit state: State, id: Str, cancellation: Cancellation) {
  spec before = old state
  claim if fails { identical(state, before) }
  claim state.jobs.differs_only_at(before.jobs, id)
  claim if before.jobs.row(id) is some(job) {
    fails == (job.finished_at is not none or job.cancellation is not none)
  }

  claim if succeeds and before.jobs.row(id) is some(job) {
    state.jobs.row(id) == Job { ..job, cancellation }
      and if job.assignment is some(given) and job.boarded_at is none {
        before.pilots.row(given.pilot) is some(was)
          and state.pilots.row(given.pilot) == Pilot { ..was, job: none, turn: given.turn }
          and state.pilots.differs_only_at(before.pilots, given.pilot)
      } else {
        identical(state.pilots, before.pilots)
      }
  }

  var job = stored_job(state, id)
  if job.status() is :finished | :canceled { fail Refusal.already_over }
  if job.assignment is some(given) and job.boarded_at is none {
    state.pilots.put(given.pilot, Pilot {
      ..stored_pilot(state, given.pilot),
      job: none,
      turn: given.turn,
    })
  }

  job.cancellation = cancellation
  state.jobs.put(id, job)
}

// Changes the job's start, its draft or both, and records what they were. It keeps any pilot, so
// the ship can be made deeper only within their license. Rest doesn't go by the start.
pub fn amend(
  edit state: State,
  id: Str,
  by: Str,
  now: Moment,
  starts_at: Moment?,
  draft_m: Meters?,
) {
  spec before = old state
  claim if fails { identical(state, before) }
  claim state.jobs.differs_only_at(before.jobs, id)
  claim identical(state.pilots, before.pilots)
    and identical(state.roles, before.roles)
    and state.port == before.port

  // It's refused only if it's too late, the list is full, or the ship gets too deep for its pilot.
  claim if before.jobs.row(id) is some(job) {
    was = job.movement
    ship = Ship { ..was.ship, draft_m: draft_m else was.ship.draft_m }
    asked = Movement { ..was, ship, starts_at: starts_at else was.starts_at }
    entry = Amendment { by, at: now, old_starts_at: was.starts_at, old_draft_m: was.ship.draft_m }
    succeeds
        == (job.status() is :open | :assigned
          and (asked == was or job.amendments.size < 50)
          and if job.assignment is some(given) and ship.draft_m > was.ship.draft_m {
            before.pilots.row(given.pilot) is some(pilot)
              and before.port.licenses(pilot.license, ship)
          })
      and if succeeds {
        state.jobs.row(id) is some(amended)
          and amended == Job { ..job, movement: asked, amendments: amended.amendments }
          and if asked == was {
            amended.amendments == job.amendments
          } else {
            amended.amendments == job.amendments + [entry]
          }
      }
  }

  var job = stored_job(state, id)
  if job.status() is not :open | :assigned { fail Refusal.too_late }

  (old_starts_at, old_draft_m) = (job.movement.starts_at, job.movement.ship.draft_m)
  movement =
    job.movement.with_start_and_draft(starts_at else old_starts_at, draft_m else old_draft_m)
  if movement == job.movement { return }
  if job.amendments.size == max_amendments { fail Refusal.too_many_amendments }
  if job.assignment is some(given)
      and movement.ship.draft_m > old_draft_m
      and not state.port.licenses(stored_pilot(state, given.pilot).license, movement.ship) {
    fail Refusal.too_deep
  }

  job.movement = movement
  job.amendments.push(Amendment { by, at: now, old_starts_at, old_draft_m })
  state.jobs.put(id, job)
}
