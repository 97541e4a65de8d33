// The rules that every change to the stored data has to pass, whichever route made it. If one is
// broken, nothing is saved. Routes refuse for themselves, and each `proved require` here shows that
// none of them can break its rule.
part of state

pub State is saved_state.Stored {
  keeps_members = true

  // A `proved require` is proved for each route only if it's written in this function itself.
  fn rules(before: State, after: State, edit tx: Tx) {
    // A new table won't compile until it's listed here.
    State { port, roles: _, pilots, jobs } = after

    kept_port =
      tx.keeps_rule("no caller changes the port's rules", tx.user_id == "" or port == before.port)
    proved require kept_port

    kept_roles = tx.keeps_rule(
      "only an admin gives roles, and only to other people",
      roles_are_from_admins(before, after, tx),
    )
    proved require kept_roles

    is_admin = before.role_of(tx.user_id) is :admin
    licenses_from_admins =
      pilots.all_new_values(before.pilots, pilot => pilot.license, _ => is_admin)
    kept_licenses = tx.keeps_rule("only an admin gives licenses", licenses_from_admins)
    proved require kept_licenses

    none_removed = pilots.all_changes(before.pilots, (_, _, pilot) => pilot is not none)
    kept_pilots = tx.keeps_rule("a pilot is never forgotten", none_removed)
    proved require kept_pilots

    kept_history = tx.keeps_rule("a job's record is only added to", history_is_kept(before, after))
    proved require kept_history

    starts_allowed =
      jobs.all_new_values(before.jobs, job => job.movement.starts_at, is_allowed_start)
    kept_starts = tx.keeps_rule("a new start is in the years 2000 to 2099", starts_allowed)
    proved require kept_starts

    kept_order = tx.keeps_rule(
      "a job goes to the first pilot who qualifies, who goes to the back",
      is_assigned_in_turn(before, after, tx.now),
    )
    proved require kept_order

    kept_passes = tx.keeps_rule(
      "a job records whom leave alone cost it",
      passes_are_recorded(before, after, tx.now),
    )
    proved require kept_passes

    kept_boarding = tx.keeps_rule(
      "only a job's own pilot boards, licensed and rested",
      is_fit_to_board(before, after, tx),
    )
    proved require kept_boarding

    kept_drafts = tx.keeps_rule(
      "a pilot's ship is made deeper only within their license",
      drafts_are_licensed(before, after),
    )
    proved require kept_drafts

    busy_matches = jobs_match_pilots(before, after)
    tx.guard_rule("a pilot is busy just while a job holds them", busy_matches)

    kept_work = work_is_logged(before, after)
    tx.guard_rule("a pilot's work is logged, and can't be erased", kept_work)

    kept_turns = turns_are_kept(before, after)
    tx.guard_rule("a turn changes only when it's taken or given back", kept_turns)

    // Those three are proved of data that's consistent, and every change is proved to keep it so.
    // Only the tests that break a rule on purpose skip this, as package.stet lets no route do so.
    if not tx.skips_proof {
      proved require if consistency.holds(before) { busy_matches }
      proved require if consistency.holds(before) { kept_work }
      proved require if consistency.holds(before) { kept_turns }
      proved require if consistency.holds(before) { consistency.holds(after) }
    }

    kept_steps = tx.keeps_rule(
      "a job's steps come in order, and are recorded when they happen",
      steps_are_timely(before, after, tx.now),
    )
    proved require kept_steps

    kept_duties = tx.keeps_rule(
      "each step of a job is taken by someone whose role allows it",
      steps_are_by_role(before, after, tx.user_id),
    )
    proved require kept_duties

    kept_leave = tx.keeps_rule(
      "only a dispatcher sets leave",
      leave_is_from_dispatchers(before, after, tx.user_id),
    )
    proved require kept_leave

    // A request may break these two rules. Each has a message, so the caller gets 409 and not 500.
    within_quota =
      jobs.all_new_values(before.jobs, job => job.agent, agent => open_jobs(after, agent) <= 1_000)
    tx.guard_rule(
      "an agent has at most 1,000 open jobs",
      within_quota,
      message: "You have too many open jobs.",
    )

    // The history is never removed, so a canceled job takes as much room as an open one.
    within_daily_quota = jobs.all_new_values(
      before.jobs,
      job => agent_and_day(job),
      key => jobs.count_by(it => it.requests, key) <= 2_000,
    )
    tx.guard_rule(
      "an agent requests at most 2,000 jobs in a day",
      within_daily_quota,
      message: "You have requested too many jobs today.",
    )
  }
}

fn roles_are_from_admins(before: State, after: State, tx: Tx) -> Bool {
  after.roles.all_changes(before.roles, (member, was, _) => {
    // An admin who comes from the settings adds themselves. Nobody else has a `tx.role`.
    if member == tx.user_id { return was is none and tx.role > 0 }
    before.role_of(tx.user_id) is :admin
  })
}

fn history_is_kept(before: State, after: State) -> Bool {
  after.jobs.all_changes(before.jobs, (_, was, job) => {
    earlier = was else return true
    job is some(later) and (later.adds_to(earlier) or later.amends(earlier))
  })
}

fn is_assigned_in_turn(before: State, after: State, now: Moment) -> Bool {
  after.jobs.all_changes(before.jobs, (_, was, job) => {
    later = job else return true
    given = later.assignment else return true
    if was?.assignment is not none { return true }

    rotation.choose(before, later.movement, now)?.pilot == given.pilot
      and before.pilots.get(given.pilot)?.turn == given.turn
      and after.pilots.get(given.pilot)?.turn == rotation.last_turn(before)
  })
}

fn passes_are_recorded(before: State, after: State, now: Moment) -> Bool {
  after.jobs.all_changes(before.jobs, (_, was, job) => {
    later = job else return true
    given = later.assignment else return true
    was?.assignment is not none
      or rotation.choose(before, later.movement, now)?.passed_on_leave == given.passed_on_leave
  })
}

fn is_fit_to_board(before: State, after: State, tx: Tx) -> Bool {
  after.jobs.all_changes(before.jobs, (_, was, job) => {
    later = job else return true
    if later.boarded_at == was?.boarded_at { return true }

    later.boarded_at is some(boarded_at)
      and was?.assignment?.pilot == tx.user_id
      and before.pilots.get(tx.user_id) is some(pilot)
      and after.port.licenses(pilot.license, later.movement.ship)
      and after.port.rest.allow(pilot.work, boarded_at, later.movement.expected_minutes)
  })
}

fn drafts_are_licensed(before: State, after: State) -> Bool {
  after.jobs.all_changes(before.jobs, (_, was, job) => {
    later = job else return true
    earlier = was else return true
    given = later.assignment else return true
    if later.movement.ship.draft_m <= earlier.movement.ship.draft_m { return true }

    after.pilots.get(given.pilot) is some(pilot)
      and after.port.licenses(pilot.license, later.movement.ship)
  })
}

// A pilot's row has room for one job, so this also means that nobody has two.
fn jobs_match_pilots(before: State, after: State) -> Bool {
  after.jobs.all_changes(before.jobs, (id, was, job) => {
    agree(after, was?.held_pilot(), id) and agree(after, job?.held_pilot(), id)
  })
    and after.pilots.all_changes(before.pilots, (id, was, pilot) => {
      agree(after, id, was?.job) and agree(after, id, pilot?.job)
    })
}

// Whether this pilot and this job both name each other, or neither does.
fn agree(state: State, pilot: Text?, job: Text?) -> Bool {
  (some(pilot_id), some(job_id)) = (pilot, job) else return true
  (state.pilots.get(pilot_id)?.job == job_id) == (state.jobs.get(job_id)?.held_pilot() == pilot_id)
}

fn work_is_logged(before: State, after: State) -> Bool {
  after.pilots.all_changes(before.pilots, (_, was, pilot) => {
    earlier = was else return true
    spell = if earlier.job is some(id) { after.jobs.get(id)?.spell() } else { none }
    pilot?.work == if spell is some(latest) { earlier.work.plus(latest) } else { earlier.work }
  })
}

fn turns_are_kept(before: State, after: State) -> Bool {
  after.pilots.all_changes(before.pilots, (_, was, pilot) => {
    later = pilot else return true
    earlier = was else return later.turn >= rotation.last_turn(before)

    // A free pilot takes a job by being assigned it, or by reporting that they had boarded it.
    id = earlier.job else {
      return later.turn == if later.job is none { earlier.turn } else { rotation.last_turn(before) }
    }

    job = after.jobs.get(id) else return false
    if job.is_canceled_before_boarding() { return job.assignment?.turn == later.turn }
    later.turn == earlier.turn
  })
}

// An earlier time for finishing would shorten a pilot's rest.
fn steps_are_timely(before: State, after: State, now: Moment) -> Bool {
  after.jobs.all_changes(before.jobs, (_, was, job) => {
    later = job else return true
    earlier = was
      else return later.status() is :open
        and later.requested_at == now
        and later.amendments.is_empty()

    (later.assignment == earlier.assignment
        or (earlier.status() is :open and later.assignment?.at == now))
      and (later.boarded_at == earlier.boarded_at or is_boarding_timely(earlier, later, now))
      and (later.finished_at == earlier.finished_at
        or later.finished_at == earlier.finishing_time(now))
      and (later.cancellation == earlier.cancellation
        or (earlier.finished_at is none and later.cancellation?.at == now))
      and (later.amendments == earlier.amendments
        or (earlier.status() is :open | :assigned and later.amendments.last()?.at == now))
  })
}

fn is_boarding_timely(earlier: Job, later: Job, now: Moment) -> Bool {
  at = later.boarded_at else return false
  reported_at = later.boarding_reported_at else return earlier.status() is :assigned and at == now
  reported_at == now and later.could_be_boarded_at(at, now)
}

// This doesn't ask access.stet, so that a slip there isn't made here too.
fn steps_are_by_role(before: State, after: State, user_id: Str) -> Bool {
  role = before.role_of(user_id)
  after.jobs.all_changes(before.jobs, (_, was, job) => {
    later = job else return true
    is_its_agent = role is :agent and later.agent == user_id
    is_its_pilot = role is :pilot and later.assignment?.pilot == user_id
    earlier = was else return is_its_agent

    (later.assignment == earlier.assignment or role is :dispatcher)
      and (later.boarded_at == earlier.boarded_at or is_its_pilot)
      and (later.finished_at == earlier.finished_at or is_its_pilot)
      and (later.cancellation == earlier.cancellation
        or (later.cancellation?.by == user_id and (is_its_agent or role is :dispatcher)))
      and (later.amendments == earlier.amendments
        or (later.amendments.last()?.by == user_id and (is_its_agent or role is :dispatcher)))
  })
}

// Marking the pilots ahead as on leave would be a way to choose who gets a job.
fn leave_is_from_dispatchers(before: State, after: State, user_id: Str) -> Bool {
  after.pilots.all_changes(before.pilots, (_, was, pilot) => {
    later = pilot else return true
    later.is_on_leave == (was?.is_on_leave else false) or before.role_of(user_id) is :dispatcher
  })
}

fn open_jobs(state: State, agent: Text) -> Int {
  state.jobs.count_by(it => it.listing, listing_key(agent, "", Status.open.name))
}
