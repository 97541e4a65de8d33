// Plays the board forward, to see who would be called when. It takes the real steps of
// dispatch.stet on a copy of the data, so all that's decided here is when each step is tried.
import ./dispatch
import ./jobs { Job, Movement, Status }
import ./passed_over { Standing }
import ./port_rules { PortRules }
import ./rest { Minutes }
import ./rotation
import ./state { listing_key, State }

pub data Call { pilot: Text, at: Moment, boards_at: Moment, finishes_at: Moment }

// What becomes of an open job.
pub data Entry {
  id: Text,
  job: Job,
  due_at: Moment,
  refusal: List<Standing>? = none,  // if nobody qualified at `due_at`
  call: Call? = none,
}

// Every open job that's due by `until`, in the order that jobs are tried.
pub fn entries(state: State, now: Moment, until: Moment) -> List<Entry> {
  var play = Play.new(state, now, until)
  while play.next_step() is some((at, step)) and at <= until {
    match step {
      // allow(lost-edit): a forecast saves nothing.
      :finish(id) => play.finish(id, at)
      :assign(index) => play.assign(index, at)
    }
  }

  play.jobs.map(due => due.entry)
}

fn due_time(port: PortRules, movement: Movement, now: Moment) -> Moment {
  max(movement.starts_at - 1m * port.notice_minutes, now)
}

fn boarding_time(port: PortRules, movement: Movement, assigned_at: Moment, now: Moment) -> Moment {
  max(max(movement.starts_at, assigned_at + 1m * port.notice_minutes), now)
}

fn finishing_time(port: PortRules, movement: Movement, boarded_at: Moment, now: Moment) -> Moment {
  max(boarded_at + 1m * port.rest.counted_length(movement.expected_minutes), now)
}

// Trying every waiting job whenever anything happens would be too slow. So a job that's refused
// keeps each free pilot's first chance of taking it, and isn't tried again until the earliest.
data DueJob { entry: Entry, try_at: Moment?, chances: Map<Text, Moment> = Map() }

fn DueJob.is_waiting(self) -> Bool { @entry.refusal is not none and @entry.call is none }

fn DueJob.add_chance(edit self, pilot: Str, at: Moment) {
  @chances[pilot] = at
  @try_at = min(@try_at else at, at)
}

fn DueJob.drop_chance(edit self, pilot: Str) {
  if @chances.swap_remove(pilot) == @try_at { @try_at = @chances.values().min() }
}

// A job is refused once at most, since it's tried again only when someone qualifies.
fn DueJob.wait(edit self, take refusal: List<Standing>) {
  @try_at = none
  for standing in refusal {
    if standing.reasons == [:needs_rest] and standing.rested_at is some(at) {
      @add_chance(standing.id, at)
    }
  }

  @entry.refusal = refusal
}

type Play {
  state: State,
  jobs: List<DueJob>,
  finishes: Map<Text, Moment> = Map(),  // by job
}

fn Play.new(state: State, now: Moment, until: Moment) -> Play {
  // Ids are in the order requested, even if the clock was set back, and the sort keeps that for
  // ties.
  jobs = state.jobs
    .all_with_key(it => it.listing, listing_key("", "", Status.open.name))
    .to_list()
    .filter(((_, job)) => due_time(state.port, job.movement, now) <= until)
    .sorted_by(((_, job)) => job.movement.starts_at)
    .map(((id, job)) => {
      due_at = due_time(state.port, job.movement, now)
      DueJob { entry: Entry { id, job, due_at }, try_at: due_at }
    })

  var play = Play { state: copy state, jobs }
  for (_, pilot) in rotation.line(state) {
    if pilot.job is some(id) { play.send_out(id, now) }
  }

  play
}

type Step = finish(id: Text) | assign(index: Int)

// At one moment, finishing comes first, and then the jobs in their order.
fn Play.next_step(self) -> (Moment, Step)? {
  var next: (Moment, Step)? = none
  for id, at in @finishes {
    if next is none or next is some((soonest, _)) and at < soonest { next = (at, :finish(id)) }
  }

  for index, due in @jobs {
    at = due.try_at else continue
    if next is none or next is some((soonest, _)) and at < soonest { next = (at, :assign(index)) }
  }

  next
}

// Has this job's pilot board, if they haven't, and sets when they'll finish. The boarding is
// recorded ahead of its time, since nothing that decides it can change while the pilot is busy.
fn Play.send_out(edit self, id: Str, now: Moment) {
  job = dispatch.stored_job(@state, id)
  given = job.assignment else panic("a pilot has this job")
  boarded_at = job.boarded_at else boarding_time(@state.port, job.movement, given.at, now)
  if job.boarded_at is none {
    // A pilot who is refused stays busy.
    dispatch.board(edit @state, id, boarded_at) catch _ { return }
  }

  @finishes[id] = finishing_time(@state.port, job.movement, boarded_at, now)
}

fn Play.finish(edit self, id: Str, now: Moment) {
  freed = dispatch.stored_job(@state, id).held_pilot() else panic("the pilot is aboard")
  dispatch.finish(edit @state, id, now) catch _ { panic("the pilot is aboard") }
  @finishes.swap_remove(id)

  pilot = dispatch.stored_pilot(@state, freed)
  if pilot.is_on_leave { return }

  // Each of these goes through the pilot's log, so jobs with the same estimate share one.
  var rested_for = Map<Minutes, Moment?>()
  for edit due in @jobs {
    if not due.is_waiting() { continue }
    if not @state.port.licenses(pilot.license, due.entry.job.movement.ship) { continue }
    estimate = due.entry.job.movement.expected_minutes
    if not rested_for.has(estimate) {
      rested_for[estimate] = @state.port.rest.earliest_start(pilot.work, now, estimate)
    }

    if rested_for[estimate] is some(at) { due.add_chance(freed, at) }
  }
}

fn Play.assign(edit self, index: Int, now: Moment) {
  (id, movement) = (copy @jobs[index].entry.id, copy @jobs[index].entry.job.movement)
  dispatch.assign(edit @state, id, now) catch _ {
    return @jobs[index].wait(passed_over.standings(@state, movement, now))
  }

  given = dispatch.stored_job(@state, id).assignment else panic("it has just been assigned")
  boards_at = boarding_time(@state.port, movement, now, now)
  finishes_at = finishing_time(@state.port, movement, boards_at, now)
  @jobs[index].entry.call = Call { pilot: given.pilot, at: now, boards_at, finishes_at }
  @jobs[index].try_at = none
  for edit due in @jobs {
    if due.is_waiting() { due.drop_chance(given.pilot) }
  }

  @send_out(id, now)
}
