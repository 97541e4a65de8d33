// What it means to be rested, and what that promises a pilot. The claims in rest.stet say that its
// functions agree with this. None of this runs.
part of rest

// This doesn't use the code's `micros_per_minute`, so that a slip in either one is caught.
pub spec fn in_micros(minutes: Int) -> Int { minutes * 60_000_000 }

// The least rest has passed since every spell, and the job fits within every work limit.
pub spec fn RestRules.is_rested(self, work: WorkLog, start: Moment, estimate: Int) -> Bool {
  length = max(estimate, @least_job_minutes)
  ends = start.micros() + in_micros(length)
  (every spell in work.spells {
    start.micros() - spell.to.micros() >= in_micros(@minutes_after_job)
  })
    and (every limit in @work_limits {
      work_in(work.spells, ends - in_micros(limit.period_minutes), ends) + in_micros(length)
        <= in_micros(limit.max_work_minutes)
    })
}

spec fn work_in(spells: [Spell], opens: Int, closes: Int) -> Int {
  spells.sum(spell => overlap(spell.from.micros(), spell.to.micros(), opens, closes))
}

// How much of the time from `from` to `to` falls in the period from `opens` to `closes`.
spec fn overlap(from: Int, to: Int, opens: Int, closes: Int) -> Int {
  max(min(to, closes) - max(from, opens), 0)
}

// A pilot who was allowed a job has had their rest, however much later they board.
pub proof fn rest_is_never_cut_short(
  rules: RestRules,
  work: WorkLog,
  now: Moment,
  length: Minutes,
  boards: Moment,
) {
  require rules.allow(work, now, length) and boards >= now
  claim every spell in work.spells {
    boards.micros() - spell.to.micros() >= in_micros(rules.minutes_after_job)
  }
}

// If the job takes no longer than expected, or than the port's least length, no period that
// includes any of it is over a limit.
pub proof fn no_period_is_overworked(
  rules: RestRules,
  work: WorkLog,
  now: Moment,
  estimate: Minutes,
  job: Spell,
  limit: WorkLimit,
  opens: Int,
) {
  spec length = max(estimate, rules.least_job_minutes)

  require rules.allow(work, now, estimate) and rules.work_limits.has(limit)
  require job.from >= now and job.to.micros() - job.from.micros() <= in_micros(length)

  spec closes = opens + in_micros(limit.period_minutes)

  require closes >= job.from.micros()

  claim work_in(work.spells, opens, closes)
      + overlap(job.from.micros(), job.to.micros(), opens, closes)
    <= in_micros(limit.max_work_minutes)

  spec judged = now.micros() + in_micros(length - limit.period_minutes)
  earlier_work_fits(work.spells, opens, closes, judged)
}

// No estimate gets a pilot a job that they'd be refused at the port's least length.
pub proof fn no_estimate_beats_the_least(
  rules: RestRules,
  work: WorkLog,
  now: Moment,
  estimate: Minutes,
) {
  claim if rules.allow(work, now, estimate) { rules.allow(work, now, rules.least_job_minutes) }

  spec least = rules.least_job_minutes
  spec length = max(estimate, least)
  prove every limit in rules.work_limits {
    if limit.has_room(work, now, length) { limit.has_room(work, now, least) }
  } by {
    earlier_opening_adds_little(
      work.spells,
      limit.period_start(now, least),
      limit.period_start(now, length),
    )
  }
}

// The terms below are for claims in rest.stet and in other modules.

// Whether this is now or later, and short of the last moment that there is, in some 18,000 years.
pub spec fn is_ahead(start: Moment, now: Moment) -> Bool {
  now <= start and start.micros() < 1 << 59
}

// Whether the log has this spell, or has one that ended so much later that no rule looks back to
// it.
pub spec fn WorkLog.accounts_for(self, spell: Spell) -> Bool {
  @spells.last() is some(last)
    and spell.to <= last.to
    and (@spells.has(spell)
      or last.to.micros() - spell.to.micros() >= in_micros(longest_rule_minutes))
}

// A pilot with this work who is rested, for any job at any time, would be with the other work too.
pub spec fn RestRules.rests_no_sooner(self, work: WorkLog, other: WorkLog) -> Bool {
  every start: Moment {
    every length: Minutes {
      if @is_rested(work, start, length) { @is_rested(other, start, length) }
    }
  }
}
