// The port's rest rules, and whether a pilot's past work leaves room for another job.
// `RestRules.allow` decides that. rest_promises.stet says what it guarantees, and rest_lemmas.stet
// has the steps of the proofs.
part rest_lemmas, rest_promises

import json { Json }

// No rule may look back further than this, since a WorkLog forgets older work.
const longest_rule_minutes = 31 * 24 * 60

const micros_per_minute = 60_000_000

pub type Minutes = Int where 1 <= it <= longest_rule_minutes

// At most this much work in any period of this length, wherever the period starts.
pub data WorkLimit is Json { max_work_minutes: Minutes, period_minutes: Minutes }
  where max_work_minutes <= period_minutes

pub data RestRules is Json {
  minutes_after_job: Minutes,
  work_limits: List<WorkLimit>,
  least_job_minutes: Minutes = 1,
}
  where work_limits.all(limit => least_job_minutes <= limit.max_work_minutes),
    "has a least_job_minutes that's above a max_work_minutes"

// The time that a pilot spent on one ship.
pub data Spell { from: Moment, to: Moment } where from <= to

// A pilot's recent work, oldest first.
pub data WorkLog { spells: List<Spell> = [] }
  where every i in 1..spells.size { spells[i - 1].to <= spells[i].from }

// Whether a pilot who has done this work may start a job with this estimate.
pub fn RestRules.allow(self, work: WorkLog, start: Moment, estimate: Minutes) -> Bool {
  claim result == @is_rested(work, start, estimate)

  work.spells.all(spell => start - spell.to >= 1m * @minutes_after_job)
    and @work_limits.all(limit => limit.allows(work, start, @counted_length(estimate)))
}

// How long a job counts as until it's finished, given its agent's estimate.
pub fn RestRules.counted_length(self, estimate: Minutes) -> Minutes {
  max(estimate, @least_job_minutes)
}

// Of all the periods that include part of a job, the one that ends with it has the most work.
fn WorkLimit.allows(self, work: WorkLog, start: Moment, length: Minutes) -> Bool {
  claim result == @has_room(work, start, length)

  period_start = start.micros() + (length - @period_minutes) * micros_per_minute
  worked = work.spells.sum(spell => spell.time_after(period_start))
  worked <= (@max_work_minutes - length) * micros_per_minute
}

// In microseconds, as are the other Ints in this module, since a Moment's arithmetic isn't exact at
// its ends.
fn Spell.time_after(self, since: Int) -> Int { max(@to.micros() - max(@from.micros(), since), 0) }

// Returns the first moment that `allow` accepts, counting from `now`. It's none if the job by
// itself is over a work limit. This is only for looking ahead, and doesn't decide who gets a job.
pub fn RestRules.earliest_start(self, work: WorkLog, now: Moment, estimate: Minutes) -> Moment? {
  claim (result is none) == any limit in @work_limits { estimate > limit.max_work_minutes }
  claim if result is some(at) { at >= now }
  claim every start: Moment {
    if is_ahead(start, now) {
      @is_rested(work, start, estimate) == (result is some(at) and at <= start)
    }
  }

  length = @counted_length(estimate)
  var earliest = now
  if work.spells.last() is some(last) {
    earliest = max(earliest, last.to + 1m * @minutes_after_job)
  }

  for done, limit in @work_limits {
    invariant every start: Moment {
      if is_ahead(start, now) {
        (earliest <= start)
          == ((every spell in work.spells {
            start.micros() - spell.to.micros() >= in_micros(@minutes_after_job)
          }) and every i in 0..done { @work_limits[i].has_room(work, start, length) })
      }
    }

    earliest = max(earliest, try limit.earliest_start(work, now, length))
  }

  earliest
}

fn WorkLimit.earliest_start(self, work: WorkLog, now: Moment, length: Minutes) -> Moment? {
  claim (result is none) == (length > @max_work_minutes)
  claim every start: Moment {
    if is_ahead(start, now) {
      @has_room(work, start, length) == (result is some(at) and at <= start)
    }
  }

  if length > @max_work_minutes { return none }

  // Keep as much of the latest work as fits beside the job. The rest has to leave the period.
  var room = 1m * (@max_work_minutes - length)
  for at, spell in reverse work.spells {
    invariant room.micros() + total_work(work.spells[at..]) == in_micros(@max_work_minutes - length)

    if spell.to - spell.from > room {
      prove every start: Moment {
        @has_room(work, start, length)
          == (@period_start(start, length) >= spell.to.micros() - room.micros())
      } by {
        work_fits_from(work.spells, at, room.micros(), @period_start(start, length))
      }

      return spell.to - room + 1m * (@period_minutes - length)
    }

    room -= spell.to - spell.from
  }

  now
}

// Whether any job started at this time or later. The log never forgets its latest.
pub fn WorkLog.has_start_since(self, since: Moment) -> Bool {
  @spells.any(spell => spell.from >= since)
}

// Returns the log with one more spell, and without those that no rule can look back to any more.
pub fn WorkLog.plus(self, latest: Spell) -> WorkLog {
  claim result.spells.last() == latest
  claim every spell in result.spells { spell == latest or @spells.has(spell) }
  claim every spell: Spell {
    if spell == latest or @accounts_for(spell) { result.accounts_for(spell) }
  }

  claim every spell in @spells {
    result.spells.has(spell) or latest.to - spell.to >= 1m * longest_rule_minutes
  }

  // Any period that a rule can look back to has all the work that it had, and the new spell's.
  claim every opens: Int {
    every closes: Int {
      if opens >= latest.to.micros() - in_micros(longest_rule_minutes) {
        work_in(result.spells, opens, closes)
          == work_in(@spells, opens, closes)
            + overlap(latest.from.micros(), latest.to.micros(), opens, closes)
      }
    }
  }

  recent = @spells.filter(spell => latest.to - spell.to < 1m * longest_rule_minutes)
  WorkLog { spells: recent + [latest] }
}
