// The port's rest rules, and whether a pilot's past work leaves room for another job.
import json { Json }

// No rule may look back further than this, since a WorkLog forgets older work.
const longest_rule_minutes = 31 * 24 * 60

const micros_per_minute = 60_000_000

pub type Minutes = Int where 1 <= it <= longest_rule_minutes

// At most this much work in any period of this length, wherever the period starts.
pub data WorkLimit is Json { max_work_minutes: Minutes, period_minutes: Minutes }
  where max_work_minutes <= period_minutes

pub data RestRules is Json {
  minutes_after_job: Minutes,
  work_limits: List<WorkLimit>,
  least_job_minutes: Minutes = 1,
}
  where work_limits.all(limit => least_job_minutes <= limit.max_work_minutes),
    "has a least_job_minutes that's above a max_work_minutes"

// How long a job counts as until it's finished, given its agent's estimate.
pub fn RestRules.counted_length(self, estimate: Minutes) -> Minutes {
  max(estimate, @least_job_minutes)
}

// The time that a pilot spent on one ship.
pub data Spell { from: Moment, to: Moment } where from <= to

// A pilot's recent work, oldest first.
pub data WorkLog { spells: List<Spell> = [] }
  where every i in 1..spells.size { spells[i - 1].to <= spells[i].from }

// In microseconds, as are the other Ints here, since a Moment's arithmetic isn't exact at its ends.
fn Spell.time_after(self, since: Int) -> Int { max(@to.micros() - max(@from.micros(), since), 0) }

// Of all the periods that include part of a job, the one that ends with it has the most work.
fn WorkLimit.allows(self, work: WorkLog, start: Moment, length: Minutes) -> Bool {
  claim result == @has_room(work, start, length)

  period_start = start.micros() + (length - @period_minutes) * micros_per_minute
  worked = work.spells.sum(spell => spell.time_after(period_start))
  worked <= (@max_work_minutes - length) * micros_per_minute
}

// The least rest has passed since every spell, and the job fits within every work limit.
pub spec fn RestRules.is_rested(self, work: WorkLog, start: Moment, estimate: Int) -> Bool {
  length = max(estimate, @least_job_minutes)
  ends = start.micros() + length * 60_000_000
  (every spell in work.spells {
    start.micros() - spell.to.micros() >= @minutes_after_job * 60_000_000
  })
    and (every limit in @work_limits {
      work_in(work.spells, ends - limit.period_minutes * 60_000_000, ends) + length * 60_000_000
        <= limit.max_work_minutes * 60_000_000
    })
}

// Whether a pilot who has done this work may start a job with this estimate.
pub fn RestRules.allow(self, work: WorkLog, start: Moment, estimate: Minutes) -> Bool {
  claim result == @is_rested(work, start, estimate)

  work.spells.all(spell => start - spell.to >= 1m * @minutes_after_job)
    and @work_limits.all(limit => limit.allows(work, start, @counted_length(estimate)))
}

// Returns the first moment that `allow` accepts, counting from `now`. It's none if the job by
// itself is over a work limit. This is only for looking ahead, and doesn't decide who gets a job.
pub fn RestRules.earliest_start(self, work: WorkLog, now: Moment, estimate: Minutes) -> Moment? {
  claim (result is none) == any limit in @work_limits { estimate > limit.max_work_minutes }
  claim if result is some(at) { at >= now }
  claim every start: Moment {
    if is_ahead(start, now) {
      @is_rested(work, start, estimate) == (result is some(at) and at <= start)
    }
  }

  length = @counted_length(estimate)
  var earliest = now
  if work.spells.last() is some(last) {
    earliest = max(earliest, last.to + 1m * @minutes_after_job)
  }

  for done, limit in @work_limits {
    invariant every start: Moment {
      if is_ahead(start, now) {
        (earliest <= start)
          == ((every spell in work.spells {
            start.micros() - spell.to.micros() >= @minutes_after_job * 60_000_000
          }) and every i in 0..done { @work_limits[i].has_room(work, start, length) })
      }
    }

    earliest = max(earliest, try limit.earliest_start(work, now, length))
  }

  earliest
}

fn WorkLimit.earliest_start(self, work: WorkLog, now: Moment, length: Minutes) -> Moment? {
  claim (result is none) == (length > @max_work_minutes)
  claim every start: Moment {
    if is_ahead(start, now) {
      @has_room(work, start, length) == (result is some(at) and at <= start)
    }
  }

  if length > @max_work_minutes { return none }

  // Keep as much of the latest work as fits beside the job. The rest has to leave the period.
  var room = 1m * (@max_work_minutes - length)
  for at, spell in reverse work.spells {
    invariant room.micros() + total_work(work.spells[at..])
      == (@max_work_minutes - length) * 60_000_000

    if spell.to - spell.from > room {
      prove every start: Moment {
        @has_room(work, start, length)
          == (@period_start(start, length) >= spell.to.micros() - room.micros())
      } by {
        work_fits_from(work.spells, at, room.micros(), @period_start(start, length))
      }

      return spell.to - room + 1m * (@period_minutes - length)
    }

    room -= spell.to - spell.from
  }

  now
}

// Whether any job started at this time or later. The log never forgets its latest.
pub fn WorkLog.has_start_since(self, since: Moment) -> Bool {
  @spells.any(spell => spell.from >= since)
}

// Returns the log with one more spell, and without those that no rule can look back to any more.
pub fn WorkLog.plus(self, latest: Spell) -> WorkLog {
  claim result.spells.last() == latest
  claim every spell in result.spells { spell == latest or @spells.has(spell) }
  claim every spell: Spell {
    if spell == latest or @accounts_for(spell) { result.accounts_for(spell) }
  }

  claim every spell in @spells {
    result.spells.has(spell) or latest.to - spell.to >= 1m * longest_rule_minutes
  }

  // Any period that a rule can look back to has all the work that it had, and the new spell's.
  claim every opens: Int {
    every closes: Int {
      if opens >= latest.to.micros() - longest_rule_minutes * 60_000_000 {
        work_in(result.spells, opens, closes)
          == work_in(@spells, opens, closes)
            + overlap(latest.from.micros(), latest.to.micros(), opens, closes)
      }
    }
  }

  recent = @spells.filter(spell => latest.to - spell.to < 1m * longest_rule_minutes)
  WorkLog { spells: recent + [latest] }
}

// Whether the log has this spell, or has one that ended so much later that no rule looks back to
// it.
pub spec fn WorkLog.accounts_for(self, spell: Spell) -> Bool {
  @spells.last() is some(last)
    and spell.to <= last.to
    and (@spells.has(spell)
      or last.to.micros() - spell.to.micros() >= longest_rule_minutes * 60_000_000)
}

// How much of the time from `from` to `to` falls in the period from `opens` to `closes`.
spec fn overlap(from: Int, to: Int, opens: Int, closes: Int) -> Int {
  max(min(to, closes) - max(from, opens), 0)
}

spec fn work_in(spells: [Spell], opens: Int, closes: Int) -> Int {
  spells.sum(spell => overlap(spell.from.micros(), spell.to.micros(), opens, closes))
}

// A pilot who was allowed a job has had their rest, however much later they board.
pub proof fn rest_is_never_cut_short(
  rules: RestRules,
  work: WorkLog,
  now: Moment,
  length: Minutes,
  boards: Moment,
) {
  require rules.allow(work, now, length) and boards >= now
  claim every spell in work.spells {
    boards.micros() - spell.to.micros() >= rules.minutes_after_job * 60_000_000
  }
}

// A pilot with this work who is rested, for any job at any time, would be with the other work too.
pub spec fn RestRules.rests_no_sooner(self, work: WorkLog, other: WorkLog) -> Bool {
  every start: Moment {
    every length: Minutes {
      if @is_rested(work, start, length) { @is_rested(other, start, length) }
    }
  }
}

// If two logs differ only in when their last spell began, the longer one is rested no sooner.
pub proof fn longer_spell_needs_more_rest(rules: RestRules, more: WorkLog, less: WorkLog) {
  claim if more.spells.last() is some(long)
      and less.spells.last() is some(short)
      and long.from <= short.from
      and long.to == short.to
      and more.spells[..more.spells.size - 1] == less.spells[..less.spells.size - 1] {
    rules.rests_no_sooner(more, less)
  }
}

// No estimate gets a pilot a job that they'd be refused at the port's least length.
pub proof fn no_estimate_beats_the_least(
  rules: RestRules,
  work: WorkLog,
  now: Moment,
  estimate: Minutes,
) {
  claim if rules.allow(work, now, estimate) { rules.allow(work, now, rules.least_job_minutes) }

  spec least = rules.least_job_minutes
  spec length = max(estimate, least)
  prove every limit in rules.work_limits {
    if limit.has_room(work, now, length) { limit.has_room(work, now, least) }
  } by {
    earlier_opening_adds_little(
      work.spells,
      limit.period_start(now, least),
      limit.period_start(now, length),
    )
  }
}

// If the job takes no longer than expected, or than the port's least length, no period that
// includes any of it is over a limit.
pub proof fn no_period_is_overworked(
  rules: RestRules,
  work: WorkLog,
  now: Moment,
  estimate: Minutes,
  job: Spell,
  limit: WorkLimit,
  opens: Int,
) {
  spec length = max(estimate, rules.least_job_minutes)

  require rules.allow(work, now, estimate) and rules.work_limits.has(limit)
  require job.from >= now and job.to.micros() - job.from.micros() <= length * 60_000_000

  spec closes = opens + limit.period_minutes * 60_000_000

  require closes >= job.from.micros()

  claim work_in(work.spells, opens, closes)
      + overlap(job.from.micros(), job.to.micros(), opens, closes)
    <= limit.max_work_minutes * 60_000_000

  spec judged = now.micros() + (length - limit.period_minutes) * micros_per_minute
  earlier_work_fits(work.spells, opens, closes, judged)
}

// Spells don't overlap, so opening a period earlier adds no more work than it adds time.
proof fn earlier_work_fits(spells: [Spell], opens: Int, closes: Int, judged: Int) {
  require every i in 1..spells.size { spells[i - 1].to <= spells[i].from }
  claim work_in(spells, opens, closes)
    <= spells.sum(
      spell => overlap(spell.from.micros(), spell.to.micros(), judged, spell.to.micros())
    ) + if spells.last() is some(last) { max(min(judged, last.to.micros()) - opens, 0) } else { 0 }

  if not spells.is_empty() {
    earlier_work_fits(spells[..spells.size - 1], opens, closes, judged)
  }
}

// The same, for periods that have no end.
proof fn earlier_opening_adds_little(spells: [Spell], earlier: Int, later: Int) {
  require every i in 1..spells.size { spells[i - 1].to <= spells[i].from }
  claim work_after(spells, earlier) - work_after(spells, later)
    <= if spells.last() is some(last) { max(min(later, last.to.micros()) - earlier, 0) } else { 0 }

  if not spells.is_empty() {
    earlier_opening_adds_little(spells[..spells.size - 1], earlier, later)
  }
}

// Whether this is now or later, and short of the last moment that there is, in some 18,000 years.
pub spec fn is_ahead(start: Moment, now: Moment) -> Bool {
  now <= start and start.micros() < 1 << 59
}

spec fn WorkLimit.period_start(self, start: Moment, length: Int) -> Int {
  start.micros() + (length - @period_minutes) * 60_000_000
}

spec fn WorkLimit.has_room(self, work: WorkLog, start: Moment, length: Int) -> Bool {
  work_after(work.spells, @period_start(start, length)) <= (@max_work_minutes - length) * 60_000_000
}

spec fn work_after(spells: [Spell], since: Int) -> Int {
  spells.sum(spell => max(spell.to.micros() - max(spell.from.micros(), since), 0))
}

spec fn total_work(spells: [Spell]) -> Int {
  spells.sum(spell => spell.to.micros() - spell.from.micros())
}

proof fn spells_are_in_order(spells: [Spell]) {
  require every i in 1..spells.size { spells[i - 1].to <= spells[i].from }
  claim every i in 0..spells.size {
    every j in i + 1..spells.size { spells[i].to <= spells[j].from }
  }

  if not spells.is_empty() { spells_are_in_order(spells[..spells.size - 1]) }
}

// A period holds the spells after `at`, and no more than `room` besides, just if it starts no
// earlier than that long before the end of the spell at `at`.
proof fn work_fits_from(spells: [Spell], at: Int, room: Int, since: Int) {
  require every i in 1..spells.size { spells[i - 1].to <= spells[i].from }
  require 0 <= at < spells.size and 0 <= room < spells[at].to.micros() - spells[at].from.micros()
  claim (work_after(spells, since) <= total_work(spells[at + 1..]) + room)
    == (since >= spells[at].to.micros() - room)

  spells_are_in_order(spells)
  prove work_after(spells, since)
    == work_after(spells[..at], since)
      + max(spells[at].to.micros() - max(spells[at].from.micros(), since), 0)
      + work_after(spells[at + 1..], since)
}
