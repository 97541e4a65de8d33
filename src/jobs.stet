// A job is one ship movement, and the record of what became of it.
import time
import ./licenses { Meters, Name, Ship }
import ./rest { Minutes, Spell }

// `starts_at` is the agent's plan. The forecast goes by it, but no step of a job does.
pub data Movement { ship: Ship, from: Name, to: Name, starts_at: Moment, expected_minutes: Minutes }

pub fn Movement.with_start_and_draft(self, starts_at: Moment, draft_m: Meters) -> Movement {
  Movement { ..self, starts_at, ship: Ship { ..@ship, draft_m } }
}

// Whether a job may be given this start, which is in the years 2000 to 2099 in UTC. Movement
// doesn't require this, since some stored jobs are outside those years.
pub fn is_allowed_start(at: Moment) -> Bool { 2000 <= time.date(at).year <= 2099 }

pub data Assignment {
  pilot: Text,
  at: Moment,
  turn: Int,  // the one that the pilot spent on the job
  // Those ahead in the line who would have qualified but for their leave, in its order then.
  passed_on_leave: List<Text> = [],
}

pub data Cancellation { by: Text, at: Moment }

// Who changed a job's start or draft and when, with both as they were just before.
pub data Amendment { by: Text, at: Moment, old_starts_at: Moment, old_draft_m: Meters }

pub const max_amendments = 50

pub type Amendments = List<Amendment> where it.size <= max_amendments

pub data Job {
  agent: Text,
  movement: Movement,
  requested_at: Moment,
  assignment: Assignment? = none,
  boarded_at: Moment? = none,
  boarding_reported_at: Moment? = none,  // only if the report gave its own time for boarding
  finished_at: Moment? = none,
  cancellation: Cancellation? = none,
  amendments: Amendments = [],  // oldest first
}
  where boarded_at is none or assignment is not none,
    if finished_at is some(to) { boarded_at is some(from) and from <= to },
    if boarding_reported_at is some(reported) { boarded_at is some(from) and from <= reported }

pub type Status = open | assigned | underway | finished | canceled

pub fn Job.status(self) -> Status {
  // Other claims are worded by status, so this says what each one means.
  claim match result {
    :open => @assignment is none and @cancellation is none
    :assigned => @assignment is not none and @boarded_at is none and @cancellation is none
    :underway => @boarded_at is not none and @finished_at is none and @cancellation is none
    :finished => @finished_at is not none and @cancellation is none
    :canceled => @cancellation is not none
  }

  if @cancellation is not none { return :canceled }
  if @finished_at is not none { return :finished }
  if @boarded_at is not none { return :underway }
  if @assignment is not none { :assigned } else { :open }
}

// The pilot whom this job keeps from taking another. One who has boarded is on the ship until they
// report finishing, even if the job is canceled.
pub fn Job.held_pilot(self) -> Text? {
  if @finished_at is not none or @is_canceled_before_boarding() { none } else { @assignment?.pilot }
}

pub fn Job.is_canceled_before_boarding(self) -> Bool {
  @cancellation is not none and @boarded_at is none
}

// Whether the pilot had this job at that time, which isn't in the future.
pub fn Job.could_be_boarded_at(self, at: Moment, now: Moment) -> Bool {
  @assignment is some(given) and given.at <= at <= min(now, @cancellation?.at else now)
}

// The time to record if the pilot finishes now, or none if they haven't boarded. They were aboard
// when they reported boarding, so it's no earlier, even if the clock has been set back since.
pub fn Job.finishing_time(self, now: Moment) -> Moment? {
  max(now, try (@boarding_reported_at else @boarded_at))
}

// The time that the pilot was aboard, once that's over.
pub fn Job.spell(self) -> Spell? { Spell { from: try @boarded_at, to: try @finished_at } }

// Whether this record still says all that an earlier one did.
pub fn Job.adds_to(self, earlier: Job) -> Bool {
  self == Job {
    ..earlier,
    assignment: earlier.assignment else @assignment,
    boarded_at: earlier.boarded_at else @boarded_at,
    boarding_reported_at: if earlier.boarded_at is none {
      @boarding_reported_at
    } else {
      earlier.boarding_reported_at
    },
    finished_at: earlier.finished_at else @finished_at,
    cancellation: earlier.cancellation else @cancellation,
  }
}

// Whether this is the earlier record with one more amendment, which keeps all that it replaced.
pub fn Job.amends(self, earlier: Job) -> Bool {
  latest = @amendments.last() else return false
  @amendments == earlier.amendments + [latest]
    and earlier == Job {
      ..self,
      movement: @movement.with_start_and_draft(latest.old_starts_at, latest.old_draft_m),
      amendments: earlier.amendments,
    }
}

// The movement as it was first requested.
spec fn Job.first_requested(self) -> Movement {
  first = @amendments.first() else return @movement
  Movement {
    ..@movement,
    starts_at: first.old_starts_at,
    ship: Ship { ..@movement.ship, draft_m: first.old_draft_m },
  }
}

// safeguards.stet lets a record change in just these two ways, and neither loses what was first
// requested, or who changed it when.
pub proof fn the_request_can_still_be_read(earlier: Job, later: Job) {
  require later.adds_to(earlier) or later.amends(earlier)
  claim later.first_requested() == earlier.first_requested()
  claim every i in 0..earlier.amendments.size { later.amendments.get(i) == earlier.amendments[i] }
}
