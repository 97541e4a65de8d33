// A job as a reply shows it.
import json { Json }
import server/members { Members }
import ./access { Viewer }
import ./accounts { Named }
import ./jobs { Amendment, Job, Movement, Status }
import ./licenses { Meters, Ship }

pub data AmendmentView { by: Named, at: Moment, old_starts_at: Moment, old_draft_m: Meters }

fn AmendmentView.of(everyone: Members, amendment: Amendment) -> AmendmentView {
  Amendment { by, at, old_starts_at, old_draft_m } = amendment
  AmendmentView { by: Named.of(everyone, by), at, old_starts_at, old_draft_m }
}

pub data JobView is Json {
  id: Text,
  status: Status,
  ship: Ship,
  from: Text,
  to: Text,
  starts_at: Moment,
  expected_minutes: Int,
  agent: Named,
  requested_at: Moment,
  pilot: Named?,
  assigned_at: Moment?,
  passed_on_leave: List<Named>?,
  boarded_at: Moment?,
  boarding_reported_at: Moment?,
  finished_at: Moment?,
  canceled_by: Named?,
  canceled_at: Moment?,
  amendments: List<AmendmentView>?,
}

// Every reply that shows a job is made here, so each route has to prove that its viewer may see it.
pub fn JobView.of(viewer: Viewer, everyone: Members, id: Str, job: Job) -> JobView {
  proved require viewer.is_entitled_to(job)

  // It shows what was recorded, each thing under its own name.
  claim result.id == id and result.status == job.status()
  claim result.ship == job.movement.ship
    and result.from == job.movement.from
    and result.to == job.movement.to
    and result.starts_at == job.movement.starts_at
    and result.expected_minutes == job.movement.expected_minutes
  claim result.agent.id == job.agent
    and result.pilot?.id == job.assignment?.pilot
    and result.canceled_by?.id == job.cancellation?.by
  claim result.requested_at == job.requested_at
    and result.assigned_at == job.assignment?.at
    and result.boarded_at == job.boarded_at
    and result.boarding_reported_at == job.boarding_reported_at
    and result.finished_at == job.finished_at
    and result.canceled_at == job.cancellation?.at
  claim (result.amendments is none) == job.amendments.is_empty()
  claim if result.amendments is some(shown) {
    shown.size == job.amendments.size and every i in 0..shown.size {
      shown[i].by.id == job.amendments[i].by
        and shown[i].at == job.amendments[i].at
        and shown[i].old_starts_at == job.amendments[i].old_starts_at
        and shown[i].old_draft_m == job.amendments[i].old_draft_m
    }
  }

  // Only the port's own people are told who was on leave.
  claim (result.passed_on_leave is not none)
    == ((viewer.has_role(:dispatcher) or viewer.has_role(:admin))
      and job.assignment is some(given)
      and not given.passed_on_leave.is_empty())
  claim if result.passed_on_leave is some(shown) {
    job.assignment is some(given)
      and shown.size == given.passed_on_leave.size
      and every i in 0..shown.size { shown[i].id == given.passed_on_leave[i] }
  }

  Movement { ship, from, to, starts_at, expected_minutes } = job.movement
  passed = if viewer.sees_passed_on_leave() and job.assignment is some(given) {
    given.passed_on_leave.map(pilot => Named.of(everyone, pilot))
  } else {
    []
  }

  amendments = job.amendments.map(amendment => AmendmentView.of(everyone, amendment))
  JobView {
    id,
    status: job.status(),
    ship,
    from,
    to,
    starts_at,
    expected_minutes,
    agent: Named.of(everyone, job.agent),
    requested_at: job.requested_at,
    pilot: job.assignment.map(given => Named.of(everyone, given.pilot)),
    assigned_at: job.assignment?.at,
    passed_on_leave: if passed.is_empty() { none } else { passed },
    boarded_at: job.boarded_at,
    boarding_reported_at: job.boarding_reported_at,
    finished_at: job.finished_at,
    canceled_by: job.cancellation.map(cancellation => Named.of(everyone, cancellation.by)),
    canceled_at: job.cancellation?.at,
    amendments: if amendments.is_empty() { none } else { amendments },
  }
}
