// Plays the board forward, to see who would be called when. It takes the real steps of
// dispatch.stet on a copy of the data, so all that's decided here is when each step is tried.
import ./dispatch
import ./jobs { Job, Movement, Status }
import ./port_rules { PortRules }
import ./rest { Minutes }
import ./rotation
import ./standings { Standing }
import ./state { listing_key, State }

pub data Call { pilot: Text, at: Moment, boards_at: Moment, finishes_at: Moment }

// What becomes of an open job.
pub data Entry {
  id: Text,
  job: Job,  // without its amendments
  due_at: Moment,
  refusal: List<Standing>? = none,  // if nobody qualified at `due_at`
  call: Call? = none,
} where job.status() is :open

// Every open job that's due by `until`, in the order that jobs are tried.
pub fn entries(state: State, now: Moment, until: Moment) -> List<Entry> {
  var play = Play.new(state, now, until)
  while play.next_step() is some((at, step)) and at <= until {
    // This is what lets `next_step` claim, at every step, that no call is missed.
    invariant play.is_sound()

    play.now = at
    match step {
      // allow(lost-edit): a forecast saves nothing.
      :finish(id) => play.finish(id)
      :assign(index) => play.assign(index)
    }
  }

  play.jobs.map(due => due.entry)
}

// These are by id, which is the order requested even if the clock was set back. A sort keeps that
// for ties.
pub fn jobs_with(state: State, status: Status) -> List<(Text, Job)> {
  state.jobs
    .all_with_key(it => it.listing, listing_key("", "", status.name))
    .map(row => (copy row.key(), without_amendments(row.value())))
}

// A forecast has no use for them, and they could take most of a large one's memory.
fn without_amendments(take job: Job) -> Job { Job { ..job, amendments: [] } }

fn due_time(port: PortRules, movement: Movement, now: Moment) -> Moment {
  max(movement.starts_at - 1m * port.notice_minutes, now)
}

pub fn boarding_time(
  port: PortRules,
  movement: Movement,
  assigned_at: Moment,
  now: Moment,
) -> Moment {
  max(max(movement.starts_at, assigned_at + 1m * port.notice_minutes), now)
}

fn finishing_time(port: PortRules, movement: Movement, boarded_at: Moment, now: Moment) -> Moment {
  max(boarded_at + 1m * port.rest.counted_length(movement.expected_minutes), now)
}

// Trying every waiting job whenever anything happens would be too slow. So a job that's refused
// keeps each free pilot's first chance of taking it, and isn't tried again until the earliest.
data DueJob { entry: Entry, try_at: Moment?, chances: Map<Text, Moment> = Map() }

fn DueJob.is_waiting(self) -> Bool { @entry.refusal is not none and @entry.call is none }

// The job is tried by its earliest chance, and not before `now`.
spec fn DueJob.is_tried_in_time(self, now: Moment) -> Bool {
  (if @try_at is some(first) { now <= first })
    and (every _, at in @chances { @try_at is some(first) and first <= at })
    and (if @entry.call is none and @entry.refusal is none { @try_at == @entry.due_at })
}

// If the job is waiting, it has a chance with this pilot by the time that they qualify.
spec fn DueJob.counts_on(self, pilot: Text, state: State, now: Moment) -> Bool {
  every later: Moment {
    if @is_waiting()
        and rest.is_ahead(later, now)
        and rotation.is_candidate(state, pilot, @entry.job.movement, later) {
      @chances.get(pilot) is some(at) and at <= later
    }
  }
}

spec fn DueJob.is_sound(self, state: State, now: Moment) -> Bool {
  @is_tried_in_time(now) and every pilot: Text { @counts_on(pilot, state, now) }
}

fn DueJob.add_chance(edit self, pilot: Str, at: Moment) {
  @chances[pilot] = at
  @try_at = min(@try_at else at, at)
}

fn DueJob.drop_chance(edit self, pilot: Str) {
  claim every other: Text {
    other == pilot or @chances.get(other) == (old @chances).get(other)
  }

  claim every now: Moment {
    if (old self).is_tried_in_time(now) and @is_waiting() { @is_tried_in_time(now) }
  }

  dropped = @chances.swap_remove(pilot)
  if dropped == @try_at { @try_at = @chances.values().min() }
}

// A job is refused once at most, since it's tried again only when someone qualifies.
fn DueJob.wait(edit self, state: State, now: Moment) {
  proved require every pilot: Text {
    not rotation.is_candidate(state, pilot, @entry.job.movement, now)
  }

  claim @is_sound(state, now)

  refusal = standings.of_line(state, @entry.job.movement, now)
  @entry.refusal = refusal
  @try_at = none
  @chances.clear()
  for done, standing in refusal {
    invariant @is_tried_in_time(now)
    invariant every i in 0..done { @counts_on(refusal[i].id, state, now) }

    if standing.reasons.all(reason => reason is :needs_rest) and standing.rested_at is some(at) {
      @add_chance(standing.id, at)
    }
  }
}

type Play {
  state: State,
  now: Moment,
  jobs: List<DueJob>,
  finishes: Map<Text, Moment> = Map(),  // by job
}

spec fn Play.is_sound(self) -> Bool {
  (every due in @jobs { due.is_sound(@state, @now) }) and every _, at in @finishes { @now <= at }
}

fn Play.new(state: State, now: Moment, until: Moment) -> Play {
  claim result.is_sound()

  jobs = jobs_with(state, :open)
    .filter(((_, job)) => due_time(state.port, job.movement, now) <= until)
    .sorted_by(((_, job)) => job.movement.starts_at)
    .map(((id, job)) => {
      due_at = due_time(state.port, job.movement, now)
      DueJob { entry: Entry { id, job, due_at }, try_at: due_at }
    })

  var play = Play { state: copy state, now, jobs }
  for (_, pilot) in rotation.line(state) {
    if pilot.job is some(id) { play.send_out(id) }
  }

  play
}

type Step = finish(id: Text) | assign(index: Int)

// At one moment, finishing comes first, and then the jobs in their order.
fn Play.next_step(self) -> (Moment, Step)? {
  proved require @is_sound()
  claim @is_first(result, @jobs.size)

  // No call is missed. Nobody qualifies for a job that's due until the next step, or even then if
  // that step is for a job behind it.
  claim every i in 0..@jobs.size {
    every pilot: Text {
      every later: Moment {
        if @jobs[i].entry.call is none
            and @jobs[i].entry.due_at <= later
            and rest.is_ahead(later, @now)
            and rotation.is_candidate(@state, pilot, @jobs[i].entry.job.movement, later) {
          is_by(result, later, i)
        }
      }
    }
  }

  var next: (Moment, Step)? = none
  if @finishes.entry_list().min_by(finish => finish.value) is some(first) {
    next = (first.value, :finish(first.key))
  }

  for index, due in @jobs {
    at = due.try_at else continue
    if next is none or next is some((soonest, _)) and at < soonest { next = (at, :assign(index)) }
  }

  next
}

// Whether this step is at its own time, and comes first of every finish and the first `count` jobs.
spec fn Play.is_first(self, next: (Moment, Step)?, count: Int) -> Bool {
  (if next is some((at, step)) {
    match step {
      :finish(id) => @finishes.get(id) == at
      :assign(index) => 0 <= index < count and @jobs.get(index)?.try_at == at
    }
  })
    and (every _, ends in @finishes {
      next is some((at, step)) and (at < ends or (at == ends and step is :finish(_)))
    })
    and every i in 0..count {
      if @jobs.get(i)?.try_at is some(tried) { is_by(next, tried, i) }
    }
}

// Whether this step comes no later than a try of the job at `index` at that time would.
spec fn is_by(next: (Moment, Step)?, time: Moment, index: Int) -> Bool {
  next is some((at, step))
    and (at < time or (at == time and if step is :assign(other) { other <= index }))
}

// Has this job's pilot board, if they haven't, and sets when they'll finish. The boarding is
// recorded ahead of its time, since nothing that decides it can change while the pilot is busy.
fn Play.send_out(edit self, id: Str) {
  claim if (old self).is_sound() { @is_sound() }

  job = dispatch.stored_job(@state, id)
  given = job.assignment else panic("a pilot has this job")
  boarded_at = job.boarded_at else boarding_time(@state.port, job.movement, given.at, @now)
  if job.boarded_at is none {
    // A pilot who is refused stays busy.
    dispatch.board(edit @state, id, boarded_at) catch _ { return }
  }

  @finishes[id] = finishing_time(@state.port, job.movement, boarded_at, @now)
}

fn Play.finish(edit self, id: Str) {
  proved require @is_sound()
  claim @is_sound()

  freed = dispatch.stored_job(@state, id).held_pilot() else panic("the pilot is aboard")
  dispatch.finish(edit @state, id, @now) catch _ { panic("the pilot is aboard") }
  @finishes.swap_remove(id)

  pilot = dispatch.stored_pilot(@state, freed)
  if pilot.is_on_leave { return }

  // Each of these goes through the pilot's log, so jobs with the same estimate share one.
  var rested_for = Map<Minutes, Moment?>()
  for done, edit due in @jobs {
    invariant every length, at in rested_for {
      at == @state.port.rest.earliest_start(pilot.work, @now, length)
    }

    invariant every job in @jobs {
      job.is_tried_in_time(@now)
        and every other: Text { other == freed or job.counts_on(other, @state, @now) }
    }

    invariant every i in 0..done { @jobs[i].counts_on(freed, @state, @now) }

    if not due.is_waiting() { continue }
    if not @state.port.licenses(pilot.license, due.entry.job.movement.ship) { continue }
    estimate = due.entry.job.movement.expected_minutes
    if not rested_for.has(estimate) {
      rested_for[estimate] = @state.port.rest.earliest_start(pilot.work, @now, estimate)
    }

    if rested_for[estimate] is some(at) { due.add_chance(freed, at) }
  }
}

fn Play.assign(edit self, index: Int) {
  // The claims here go by the entry's copy of the job, which has no amendments, and
  // `dispatch.assign` by the stored one. It isn't proved that they agree, so each call checks it.
  require without_amendments(dispatch.stored_job(@state, @jobs[index].entry.id))
    == @jobs[index].entry.job
  proved require @is_sound()
  claim @is_sound()

  // The job goes to the first pilot in line who qualifies, and is refused only if nobody does.
  spec before = old self
  spec was = before.jobs[index].entry
  claim if rotation.choose(before.state, was.job.movement, @now)?.pilot is some(chosen) {
    @jobs[index].entry.call is some(call) and call.pilot == chosen and call.at == @now
  } else {
    @jobs[index].entry
      == Entry { ..was, refusal: standings.of_line(before.state, was.job.movement, @now) }
  }

  (id, movement, now) = (copy @jobs[index].entry.id, copy @jobs[index].entry.job.movement, @now)
  dispatch.assign(edit @state, id, now) catch _ { return @jobs[index].wait(@state, now) }

  given = dispatch.stored_job(@state, id).assignment else panic("it has just been assigned")
  boards_at = boarding_time(@state.port, movement, now, now)
  finishes_at = finishing_time(@state.port, movement, boards_at, now)
  @jobs[index].entry.call = Call { pilot: given.pilot, at: now, boards_at, finishes_at }
  @jobs[index].try_at = none
  @jobs[index].chances.clear()
  for edit due in @jobs {
    invariant @is_sound()

    if due.is_waiting() { due.drop_chance(given.pilot) }
  }

  @send_out(id)
}
