fn minute(n: Int) -> Moment { Moment.epoch() + 1m * n }

fn log_of(spells: [(Int, Int)]) -> WorkLog {
  var work = WorkLog {}
  for (from, to) in spells {
    work = work.plus(Spell { from: minute(from), to: minute(to) })
  }

  work
}

// An hour's rest after each job, and ten hours' work in any day.
const daily = RestRules {
  minutes_after_job: 60,
  work_limits: [WorkLimit { max_work_minutes: 600, period_minutes: 1440 }],
}

test "the rest after a job ends on the minute" {
  work = log_of([(0, 120)])
  expect not daily.allow(work, minute(180) - 1ms, 60)
  expect daily.allow(work, minute(180), 60)
}

test "a job may fill a work limit, but not pass it" {
  work = log_of([(0, 240), (300, 540)])
  expect daily.allow(work, minute(600), 120)
  expect not daily.allow(work, minute(600), 121)
  expect daily.earliest_start(work, minute(600), 180) == minute(1320)
}

test "the earliest start is the latest that any one rule asks for" {
  two_days = WorkLimit { max_work_minutes: 700, period_minutes: 2880 }
  work = log_of([(0, 240), (300, 540)])
  for work_limits in [daily.work_limits + [two_days], [two_days] + daily.work_limits] {
    rules = RestRules { ..daily, work_limits }
    expect rules.earliest_start(work, minute(540), 120) == minute(600)
    expect rules.earliest_start(work, minute(540), 220) == minute(1320)
    expect rules.earliest_start(work, minute(540), 221) == minute(2660)
  }
}

test "nobody is ever rested enough for a job that's longer than a limit" {
  expect not daily.allow(WorkLog {}, minute(0), 601)
  expect daily.earliest_start(WorkLog {}, minute(0), 601) is none
}

test "a pilot isn't rested if the clock is set back to before their last job" {
  expect not daily.allow(log_of([(5000, 5100)]), minute(0), 60)
}

test "work is remembered for as long as a rule can look back" {
  month = 31 * 24 * 60
  expect log_of([(0, 10), (month, month + 9)]).spells.size == 2
  expect log_of([(0, 10), (month, month + 10)]).spells.size == 1
}

type Few = Int where 1 <= it <= 12
type Stints = List<(Few, Few)> where it.size <= 6
type Limits = List<(Few, Few)> where it.size <= 2

// The rules again, on a timesheet that says of each minute whether the pilot worked.
fn timesheet_allows(rules: RestRules, past: [Bool], length: Int) -> Bool {
  if past.last_items(rules.minutes_after_job).has(true) { return false }

  var sheet = copy past
  for _ in 0..max(length, rules.least_job_minutes) {
    sheet.push(true)
    for limit in rules.work_limits {
      worked = sheet.last_items(limit.period_minutes).count(busy => busy)
      if worked > limit.max_work_minutes { return false }
    }
  }

  true
}

test "the rules agree with a timesheet" (
  rest: Few,
  limits: Limits,
  stints: Stints,
  length: Few,
  least: Few,
) {
  rules = RestRules {
    minutes_after_job: rest,
    work_limits: limits.map(((most, spare)) => WorkLimit {
      max_work_minutes: most,
      period_minutes: most + 3 * spare,
    }),
    least_job_minutes: min(least, limits.map(limit => limit.0).min() else least),
  }

  var work = WorkLog {}, sheet = List<Bool>()
  for (idle, busy) in stints {
    sheet.grow_by(idle, false)
    work = work.plus(Spell { from: minute(sheet.size), to: minute(sheet.size + busy) })
    sheet.grow_by(busy, true)
  }

  earliest = rules.earliest_start(work, minute(sheet.size), length)
  for _ in 0..60 {
    is_allowed = timesheet_allows(rules, sheet, length)
    expect rules.allow(work, minute(sheet.size), length) == is_allowed
    expect (earliest is some(at) and at <= minute(sheet.size)) == is_allowed
    sheet.push(false)
  }
}
