// What's true of the stored data between changes. A new store starts out like this, and
// safeguards.stet proves that every route keeps it so. None of this runs.
import ./jobs { Job }
import ./rest { WorkLimit }
import ./state { State }

pub spec fn holds(state: State) -> Bool {
  jobs_and_pilots_agree(state)
    and turns_are_distinct(state)
    and logs_match_history(state)
    and boardings_follow_work(state)
}

pub proof fn holds_of_a_new_store() { claim holds(State.new()) }

spec fn jobs_and_pilots_agree(state: State) -> Bool {
  (every id: Text {
    if state.pilots.row(id)?.job is some(job) { state.jobs.row(job)?.held_pilot() == id }
  })
    and (every id: Text {
      if state.jobs.row(id)?.held_pilot() is some(pilot) { state.pilots.row(pilot)?.job == id }
    })
}

// The turn that canceling this job would give back.
spec fn turn_owed(state: State, id: Str) -> Int? {
  job = try state.jobs.row(id)
  if job.status() is :assigned { job.assignment?.turn } else { none }
}

// No two pilots share a turn, and one that may be given back is nobody's meanwhile. So the index of
// turns never refuses a cancellation.
spec fn turns_are_distinct(state: State) -> Bool {
  every a: Text {
    every b: Text {
      (if a != b and state.pilots.row(a) is some(pilot) { state.pilots.row(b)?.turn != pilot.turn })
        and (if a != b and turn_owed(state, a) is some(owed) { turn_owed(state, b) != owed })
        and (if turn_owed(state, a) is some(owed) and state.pilots.row(b) is some(pilot) {
          if pilot.job == a { owed < pilot.turn } else { owed != pilot.turn }
        })
    }
  }
}

// Each finished job is in its pilot's work log, unless no rule can look back to it any more.
spec fn logs_match_history(state: State) -> Bool {
  every id: Text {
    if state.jobs.row(id) is some(job) and job.spell() is some(spell) {
      job.assignment is some(given)
        and state.pilots.row(given.pilot) is some(pilot)
        and pilot.work.accounts_for(spell)
    }
  }
}

// A pilot who is aboard boarded after their logged work ended, so the log has a place for this job.
spec fn boardings_follow_work(state: State) -> Bool {
  every id: Text {
    if state.pilots.row(id) is some(pilot)
        and pilot.job is some(job)
        and state.jobs.row(job)?.boarded_at is some(boarded_at) {
      every spell in pilot.work.spells { spell.to <= boarded_at }
    }
  }
}

// This goes by the history of jobs alone, and not by what the pilot's own row says.
pub proof fn nobody_has_two_jobs(state: State, pilot: Text, a: Text, b: Text) {
  require holds(state)
  require state.jobs.row(a) is some(job) and keeps_busy(job, pilot)
  require state.jobs.row(b) is some(job) and keeps_busy(job, pilot)
  claim a == b
}

spec fn keeps_busy(job: Job, pilot: Text) -> Bool {
  job.assignment?.pilot == pilot
    and job.finished_at is none
    and (job.cancellation is none or job.boarded_at is not none)
}

// A pilot who counts as rested has had the least rest since every job in the history, and not only
// since those in their log.
pub proof fn rest_follows_every_job(state: State, id: Text, now: Moment, length: Int) {
  require holds(state)
  claim if state.jobs.row(id) is some(job)
      and job.finished_at is some(finished_at)
      and job.assignment is some(given)
      and state.pilots.row(given.pilot) is some(pilot)
      and state.port.rest.is_rested(pilot.work, now, length) {
    now.micros() - finished_at.micros() >= rest.in_micros(state.port.rest.minutes_after_job)
  }
}

// Forgetting old work never lets a pilot past a work limit. Every job of theirs that reaches into
// the period that's judged is still in their log.
pub proof fn limits_count_every_job(
  state: State,
  id: Text,
  now: Moment,
  length: Int,
  limit: WorkLimit,
) {
  require holds(state)
  claim if state.jobs.row(id) is some(job)
      and job.spell() is some(spell)
      and job.assignment is some(given)
      and state.pilots.row(given.pilot) is some(pilot)
      and state.port.rest.is_rested(pilot.work, now, length)
      and spell.to.micros() > now.micros() - rest.in_micros(limit.period_minutes) {
    pilot.work.spells.has(spell)
  }
}
