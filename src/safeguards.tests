// These tests break each rule on purpose. The routes never do, so nothing else would notice if a
// rule were weakened or removed.
import ./dispatch
import ./jobs { Amendment, Assignment, Cancellation, Job }
import ./licenses { LicenseClass, Meters }
import ./pilots { Pilot }
import ./port_rules { PortRules }
import ./rest { Spell, WorkLog }
import ./samples { new_job, staffed }

// Returns the name of the first rule that this edit breaks, or "" if it's allowed.
fn broken_rule(before: State, user_id: Str, make_edit: fn(edit State)) -> Text {
  var after = copy before, tx = saved_state.fake_tx(user_id, Moment.epoch())
  make_edit(edit after)
  saved_state.run_rules(before, after, edit tx)
  if tx.broken_rule is some(broken) { "{broken.text()}" } else { "" }
}

// Returns the people who may make this edit. Everyone else has to break just this rule.
fn who_may(take before: State, rule: Str, make_edit: fn(edit State, Str)) -> Text {
  before.roles.put("bob", :agent)
  var allowed = List<Text>()
  for user in ["boss", "dee", "ann", "bob", "pia", "pat", "stranger", ""] {
    broken = broken_rule(before, user, state => make_edit(edit state, user))
    if broken == "" { allowed.push(user) } else { expect broken == rule }
  }

  allowed.join(" ")
}

const timely = "a job's steps come in order, and are recorded when they happen"
const by_role = "each step of a job is taken by someone whose role allows it"

// The states that the tests start from.

// Ann has requested job 1.
fn after_request() -> State {
  var state = staffed()
  state.jobs.put("1", new_job())
  state
}

// Pia has been given job 1.
fn after_assignment() -> State {
  var state = after_request()
  state.assign_unchecked("1", "pia")
  state
}

// Pia boarded job 1 an hour ago.
fn after_boarding() -> State {
  var state = after_assignment()
  state.edit_job("1", job => { job.boarded_at = Moment.epoch() - 1h })
  state
}

// Pia was given job 1 three hours ago, and it was canceled an hour ago.
fn after_cancellation() -> State {
  var state = after_request()
  dispatch.assign(edit state, "1", Moment.epoch() - 3h)
  dispatch.cancel(edit state, "1", Cancellation { by: "dee", at: Moment.epoch() - 1h })
  state
}

// The edits that they make, with none of the checks that a route would.

fn State.edit_pilot(edit self, id: Str, change: fn(edit Pilot)) {
  expect @pilots.update(id, change)
}

fn State.edit_job(edit self, id: Str, change: fn(edit Job)) { expect @jobs.update(id, change) }

fn State.assign_unchecked(edit self, id: Str, chosen: Str) {
  (turn, back) = (@pilots.get(chosen)?.turn else panic("no such pilot"), rotation.last_turn(self))
  @edit_job(id, job => {
    job.assignment = Assignment { pilot: chosen, at: Moment.epoch(), turn }
  })

  @edit_pilot(chosen, pilot => { pilot = Pilot { ..pilot, job: id, turn: back } })
}

fn State.record_as_passed(edit self, id: Str, passed: List<Text>) {
  @edit_job(id, job => {
    if edit job.assignment is some(given) { given.passed_on_leave = passed }
  })
}

fn board_unchecked(edit state: State) {
  state.edit_job("1", job => { job.boarded_at = Moment.epoch() })
}

// Makes a valid late report, and then puts these times in it.
fn report_late(edit state: State, at: Moment, reported_at: Moment? = Moment.epoch()) {
  dispatch.board(edit state, "1", Moment.epoch(), at: Moment.epoch() - 1h)
  state.edit_job("1", job => {
    job = Job { ..job, boarded_at: at, boarding_reported_at: reported_at }
  })
}

fn cancel_unchecked(edit state: State, by: Str, at: Moment = Moment.epoch()) {
  state.edit_job("1", job => { job.cancellation = Cancellation { by, at } })
}

fn amend_unchecked(edit state: State, by: Str, draft_m: Meters = 8, at: Moment = Moment.epoch()) {
  state.edit_job("1", job => {
    (old_starts_at, old_draft_m) = (job.movement.starts_at, job.movement.ship.draft_m)
    job.amendments.push(Amendment { by, at, old_starts_at, old_draft_m })
    job.movement.ship.draft_m = draft_m
  })
}

test "only an admin gives roles, and only to other people" {
  var before = State.new()
  before.roles.put("boss", :admin)
  before.roles.put("dee", :dispatcher)
  rule = "only an admin gives roles, and only to other people"
  expect broken_rule(before, "boss", state => state.roles.put("ann", :agent)) == ""
  expect broken_rule(before, "dee", state => state.roles.put("ann", :agent)) == rule
  expect broken_rule(before, "ann", state => state.roles.put("ann", :admin)) == rule
  expect broken_rule(before, "boss", state => state.roles.put("boss", :pilot)) == rule
}

test "no caller changes the port's rules" {
  other = PortRules { ..port_rules.unset, license_classes: [LicenseClass { name: "any" }] }
  expect broken_rule(State.new(), "", state => state.adopt(other)) == ""
  expect broken_rule(State.new(), "boss", state => state.adopt(other))
    == "no caller changes the port's rules"
}

test "a pilot is never forgotten" {
  expect broken_rule(staffed(), "boss", state => state.pilots.remove("pia"))
    == "a pilot is never forgotten"
}

test "only an admin gives licenses" {
  for (user, broken) in [("boss", ""), ("dee", "only an admin gives licenses")] {
    expect broken_rule(staffed(), user, state => state.edit_pilot("pia", pilot => {
      pilot.license = "other"
    })) == broken
  }
}

test "a job's record is only added to" {
  var before = after_request()
  rule = "a job's record is only added to"
  expect broken_rule(before, "dee", state => state.jobs.remove("1")) == rule
  expect broken_rule(before, "dee", state => state.edit_job("1", job => {
    job.movement.expected_minutes = 1
  })) == rule
}

test "a new job starts in the years 2000 to 2099, and a stored one needn't" {
  var job = new_job(), before = staffed()
  job.movement.starts_at = Moment.epoch() + 24h * 365 * each(-3_000, 0, 200, 9_000)
  expect broken_rule(before, "ann", state => state.jobs.put("1", job))
    == "a new start is in the years 2000 to 2099"

  before.jobs.put("1", job)
  expect broken_rule(before, "dee", state => state.assign_unchecked("1", "pia")) == ""
}

test "an agent has at most 1,000 open jobs" {
  for (count, broken) in [(1_000, ""), (1_001, "You have too many open jobs.")] {
    expect broken_rule(
      staffed(),
      "ann",
      state => for i in 0..count { state.jobs.put("{i}", new_job()) },
    ) == broken
  }
}

type MinuteOfDay = Int where 0 <= it < 24 * 60

// What may have become of a job, and the minute of its day at which it was requested.
data Fate { minute: MinuteOfDay, is_assigned: Bool, is_finished: Bool, is_canceled: Bool }

// An open job comes under the other limit.
fn Fate.job(self, agent: Str, day: Moment) -> Job {
  at = day + 1m * @minute
  var job = Job { ..new_job(), agent, requested_at: at }
  if @is_assigned or @is_finished { job.assignment = Assignment { pilot: "pia", at, turn: 0 } }
  if @is_finished { job = Job { ..job, boarded_at: at, finished_at: at } }
  if @is_canceled or job.status() is :open { job.cancellation = Cancellation { by: "dee", at } }
  job
}

// Every route's changes have to pass the rules, so this bounds what any of them can add.
test "an agent adds at most 2,000 jobs to the history in a day, whatever becomes of them" (
  first: Fate,
  others: List<Fate>,
) {
  set_time_limit(120s)
  (fates, today) = ([first] + others, Moment.epoch())
  var before = staffed()
  for i in 0..1_999 {
    before.jobs.put("{i}", fates[i % fates.size].job("ann", today))
  }

  before.jobs.put("yesterday's", first.job("ann", today - 24h))
  before.jobs.put("another agent's", first.job("bob", today))
  expect broken_rule(before, "ann", state => state.jobs.put("new", new_job())) == ""

  before.jobs.put("the last", first.job("ann", today))
  expect broken_rule(before, "ann", state => state.jobs.put("new", new_job()))
    == "You have requested too many jobs today."
}

test "a job goes to the first pilot who qualifies, who goes to the back" {
  var before = after_request()
  rule = "a job goes to the first pilot who qualifies, who goes to the back"
  expect broken_rule(before, "dee", state => state.assign_unchecked("1", "pia")) == ""
  expect broken_rule(before, "dee", state => state.assign_unchecked("1", "pat")) == rule
  expect broken_rule(before, "dee", state => {
    state.assign_unchecked("1", "pia")
    state.edit_pilot("pia", pilot => { pilot.turn = 0 })
  }) == rule

  just_finished = Spell { from: Moment.epoch() - 1h, to: Moment.epoch() }
  before.edit_pilot("pia", pilot => { pilot.work = pilot.work.plus(just_finished) })
  expect broken_rule(before, "dee", state => state.assign_unchecked("1", "pia")) == rule
}

test "a job records whom leave alone cost it, for good" {
  var before = after_request()
  before.edit_pilot("pia", pilot => { pilot.is_on_leave = true })
  passed: List<Text> = each([], ["pia"], ["pat"], ["pia", "pia"])
  expect broken_rule(before, "dee", state => {
    state.assign_unchecked("1", "pat")
    state.record_as_passed("1", passed)
  }) == if passed == ["pia"] { "" } else { "a job records whom leave alone cost it" }

  dispatch.assign(edit before, "1", Moment.epoch())
  expect broken_rule(before, "dee", state => state.record_as_passed("1", passed))
    == if passed == ["pia"] { "" } else { "a job's record is only added to" }
}

test "only a job's own pilot boards, licensed and rested" {
  rule = "only a job's own pilot boards, licensed and rested"
  expect broken_rule(after_assignment(), "pia", board_unchecked) == ""
  expect broken_rule(after_assignment(), "pat", board_unchecked) == rule

  var unlicensed = after_assignment(), tired = after_assignment()
  unlicensed.edit_pilot("pia", pilot => { pilot.license = "dropped" })
  tired.edit_pilot("pia", pilot => {
    pilot.work = pilot.work.plus(Spell { from: Moment.epoch() - 1h, to: Moment.epoch() })
  })

  for before in [unlicensed, tired] { expect broken_rule(before, "pia", board_unchecked) == rule }
}

test "a pilot is busy just while a job holds them" {
  for (id, job) in [("pia", none), ("pat", some("1"))] {
    expect broken_rule(after_assignment(), "dee", state => state.edit_pilot(id, pilot => {
      pilot.job = job
    })) == "a pilot is busy just while a job holds them"
  }
}

test "a pilot's work is logged, and can't be erased" {
  rule = "a pilot's work is logged, and can't be erased"
  var before = after_assignment()
  board_unchecked(edit before)
  expect broken_rule(before, "pia", state => {
    dispatch.finish(edit state, "1", Moment.epoch())
    state.edit_pilot("pia", pilot => { pilot.work = WorkLog {} })
  }) == rule

  dispatch.finish(edit before, "1", Moment.epoch())
  expect broken_rule(before, "boss", state => state.edit_pilot("pia", pilot => {
    pilot.work = WorkLog {}
  })) == rule
}

test "a turn changes only when it's taken or given back" {
  rule = "a turn changes only when it's taken or given back"
  expect broken_rule(staffed(), "dee", state => state.edit_pilot("pat", pilot => {
    pilot.turn = -1
  })) == rule

  expect broken_rule(staffed(), "boss", state => state.pilots.put("new", Pilot {
    license: "any",
    turn: -1,
  })) == rule

  var aboard = after_assignment()
  board_unchecked(edit aboard)
  for (before, turn, broken) in [
    (after_assignment(), 0, ""),
    (after_assignment(), 2, rule),
    (copy aboard, 2, ""),
    (aboard, 0, rule),
  ] {
    expect broken_rule(before, "dee", state => {
      dispatch.cancel(edit state, "1", Cancellation { by: "dee", at: Moment.epoch() })
      state.edit_pilot("pia", pilot => { pilot.turn = turn })
    }) == broken
  }
}

test "a step is recorded at the time that it's taken" {
  at = Moment.epoch() + each(-1m, 0m, 1m)
  broken = if at == Moment.epoch() { "" } else { timely }
  expect broken_rule(staffed(), "ann", state => state.jobs.put("1", Job {
    ..new_job(),
    requested_at: at,
  })) == broken

  expect broken_rule(after_request(), "dee", state => dispatch.assign(edit state, "1", at))
    == broken
  expect broken_rule(after_boarding(), "pia", state => dispatch.finish(edit state, "1", at))
    == broken
  expect broken_rule(after_request(), "dee", state => cancel_unchecked(edit state, "dee", at))
    == broken
}

test "a late report is recorded as one, and is of a time at which the pilot had the job" {
  now = Moment.epoch()
  reports: List<(Moment, Moment?, Text)> = [
    (now - 3h, now, ""),
    (now - 3h - 1us, now, timely),
    (now - 1h + 1us, now, timely),
    (now - 2h, now - 1m, timely),
    (now - 2h, none, timely),
    (now, none, timely),
  ]

  for (at, reported_at, broken) in reports {
    expect broken_rule(
      after_cancellation(),
      "pia",
      state => report_late(edit state, at, reported_at),
    ) == broken
  }

  expect broken_rule(after_assignment(), "pia", state => state.edit_job("1", job => {
    job.boarded_at = now + 1m
  })) == timely

  expect broken_rule(after_boarding(), "pia", state => state.edit_job("1", job => {
    job.boarding_reported_at = now
  })) == "a job's record is only added to"
}

test "a late report spends the turn, and needs rest as of boarding" {
  now = Moment.epoch()
  var before = after_cancellation()
  expect broken_rule(before, "pia", state => {
    report_late(edit state, now - 2h)
    state.edit_pilot("pia", pilot => { pilot.turn = 0 })
  }) == "a turn changes only when it's taken or given back"

  before.edit_pilot("pia", pilot => {
    pilot.work = pilot.work.plus(Spell { from: now - 5h, to: now - 3h })
  })

  expect broken_rule(before, "pia", state => report_late(edit state, now - 2h))
    == "only a job's own pilot boards, licensed and rested"
}

test "a job starts out open, and can't be canceled once it's finished" {
  expect broken_rule(staffed(), "ann", state => {
    state.jobs.put("1", new_job())
    cancel_unchecked(edit state, "ann")
  }) == timely

  var finished = after_boarding()
  dispatch.finish(edit finished, "1", Moment.epoch())
  expect broken_rule(finished, "dee", state => cancel_unchecked(edit state, "dee")) == timely
}

test "each step of a job is taken by someone whose role allows it" {
  now = Moment.epoch()
  expect who_may(staffed(), by_role, (state, _) => state.jobs.put("1", new_job())) == "ann"
  expect who_may(after_request(), by_role, (state, _) => state.assign_unchecked("1", "pia"))
    == "dee"
  expect who_may(after_boarding(), by_role, (state, _) => dispatch.finish(edit state, "1", now))
    == "pia"
  expect who_may(after_boarding(), by_role, (state, user) => cancel_unchecked(edit state, user))
    == "dee ann"
  expect who_may(after_request(), by_role, (state, _) => cancel_unchecked(edit state, "ann"))
    == "ann"
}

test "a pilot whose role was ended can't board" {
  var before = after_assignment()
  before.roles.put("pia", :unassigned)
  expect broken_rule(before, "pia", board_unchecked) == by_role
}

test "only a dispatcher sets leave" {
  expect who_may(staffed(), "only a dispatcher sets leave", (state, _) => {
    state.edit_pilot("pia", pilot => { pilot.is_on_leave = true })
  }) == "dee"
}

type Slip = unrecorded | wrong_start | wrong_draft | other_field | lost_entry | rewritten_entry

test "an amendment keeps what it replaced, and the amendments before it" {
  var before = after_request()
  amend_unchecked(edit before, "dee", 6)
  expect broken_rule(before, "ann", state => amend_unchecked(edit state, "ann")) == ""

  slip = each(Slip.all)
  expect broken_rule(before, "ann", state => {
    amend_unchecked(edit state, "ann")
    state.edit_job("1", job => match slip {
      :unrecorded => job.amendments.truncate(1)
      :wrong_start => job.amendments[1].old_starts_at += 1m
      :wrong_draft => job.amendments[1].old_draft_m = 7
      :other_field => job.movement.ship.length_m = 99
      :lost_entry => _ = job.amendments.remove(0)
      :rewritten_entry => job.amendments[0].by = "ann"
    })
  }) == "a job's record is only added to"
}

test "an amended start is in the years 2000 to 2099, and one that's left alone needn't be" {
  (now, long_ago) = (Moment.epoch(), Moment.epoch() - 24h)
  var before = after_request()
  expect broken_rule(
    before,
    "ann",
    state => dispatch.amend(edit state, "1", "ann", now, long_ago, none),
  ) == "a new start is in the years 2000 to 2099"

  before.edit_job("1", job => { job.movement.starts_at = long_ago })
  expect broken_rule(before, "ann", state => dispatch.amend(edit state, "1", "ann", now, none, 8))
    == ""
}

test "a pilot's ship is made deeper only within their license" {
  rule = "a pilot's ship is made deeper only within their license"

  // The ship's draft is 7.
  cases: List<(Meters, Meters, Str)> = [(8, 8, ""), (8, 8.01, rule), (5, 6, ""), (5, 7.01, rule)]
  for (max_draft_m, draft_m, broken) in cases {
    var before = after_assignment()
    before.adopt(PortRules {
      ..before.port,
      license_classes: [LicenseClass { name: "any", max_draft_m }],
    })

    expect broken_rule(before, "dee", state => amend_unchecked(edit state, "dee", draft_m))
      == broken
  }
}

test "an amendment is recorded when it's made, and only while the job is open or assigned" {
  for at in [Moment.epoch() - 1m, Moment.epoch() + 1m] {
    expect broken_rule(after_request(), "ann", state => amend_unchecked(edit state, "ann", at: at))
      == timely
  }

  for before in [after_boarding(), after_cancellation()] {
    expect broken_rule(before, "ann", state => amend_unchecked(edit state, "ann")) == timely
  }

  expect broken_rule(staffed(), "ann", state => {
    state.jobs.put("1", new_job())
    amend_unchecked(edit state, "ann")
  }) == timely
}

test "only a job's agent or a dispatcher amends it, in their own name" {
  expect who_may(after_assignment(), by_role, (state, user) => amend_unchecked(edit state, user))
    == "dee ann"
  expect who_may(after_assignment(), by_role, (state, _) => amend_unchecked(edit state, "ann"))
    == "ann"
}
