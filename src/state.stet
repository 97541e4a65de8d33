// The stored data, and the rules that it follows. Rows are kept in memory, and each change is
// synced to a log on disk before its response is sent.
import server/saved_state { Tx }
import server/store
import ./jobs { Job, Status }
import ./pilots { Pilot }
import ./port_rules { PortRules }
import ./rotation

// Anyone can make an account, but it can do nothing while its role is `unassigned`.
pub type Role = admin | dispatcher | agent | pilot | unassigned

pub data PilotIndexes { turn: store.Index<Int> }

pub PilotIndexes is store.Indexes<Text, Pilot> {
  fn add_keys(edit self, _id: Text, pilot: Pilot) { @turn.add_unique(pilot.turn) }
}

// A key is a person's id and a status's name. Either may be "", which stands for any.
pub data JobIndexes { listing: store.Index<(Text, Text)> }

pub JobIndexes is store.Indexes<Text, Job> {
  fn add_keys(edit self, _id: Text, job: Job) {
    for status in ["", job.status().name] {
      @listing.add(("", status))
      @listing.add((job.agent, status))
      if job.assignment is some(given) { @listing.add((given.pilot, status)) }
    }
  }
}

pub type State {
  // A copy of the port's file, so that the rules below can check changes against it.
  pub readonly port: PortRules = port_rules.unset,
  pub roles: store.Table<Text, Role> = store.Table(),  // by member
  // By member too. A row outlasts its role, or ending the role would be a way to erase past work.
  pub pilots: store.Table<Text, Pilot, store.InMemory, PilotIndexes> = store.Table(),
  pub jobs: store.Table<Text, Job, store.InMemory, JobIndexes> = store.Table(),
}

pub State is store.Tables

pub const database = saved_state.Database<State>.new()

pub fn State.new() -> State { State {} }

// package.stet lets only main call this.
pub fn State.adopt(edit self, take port: PortRules) { @port = port }

pub fn State.role_of(self, member: Str) -> Role { @roles.get(member) else :unassigned }

pub State is saved_state.Stored {
  keeps_members = true

  // This runs after every change, whichever route made it. If a rule is broken, nothing is saved.
  fn rules(before: State, after: State, edit tx: Tx) {
    // A new table won't compile until it's listed here.
    State { port, roles, pilots, jobs } = after

    tx.guard_rule("no caller changes the port's rules", tx.user_id == "" or port == before.port)

    // Only an admin who comes from the settings has a role in the library's sense.
    roles_from_admins = roles.all_changes(before.roles, (member, was, _) => {
      if member == tx.user_id {
        was is none and tx.role > 0
      } else {
        before.role_of(tx.user_id) is :admin
      }
    })

    tx.guard_rule("only an admin gives roles, and only to other people", roles_from_admins)

    pilots_kept = pilots.all_changes(before.pilots, (_, _, pilot) => pilot is not none)
    tx.guard_rule("a pilot is never forgotten", pilots_kept)

    licenses_from_admins = pilots.all_new_values(
      before.pilots,
      pilot => pilot.license,
      _ => before.role_of(tx.user_id) is :admin,
    )
    tx.guard_rule("only an admin gives licenses", licenses_from_admins)

    history_kept = jobs.all_changes(before.jobs, (_, was, job) => {
      if was is some(earlier) { job is some(later) and later.adds_to(earlier) } else { true }
    })

    tx.guard_rule("a job's record is only added to", history_kept)

    assigned_in_turn = jobs.all_changes(before.jobs, (_, was, job) => {
      if job is some(later) and later.assignment is some(given) and was?.assignment is none {
        rotation.next_pilot(before, later.movement, tx.now) == given.pilot
          and before.pilots.get(given.pilot)?.turn == given.turn
          and pilots.get(given.pilot)?.turn == rotation.last_turn(before)
      } else {
        true
      }
    })

    tx.guard_rule(
      "a job goes to the first pilot who qualifies, who goes to the back",
      assigned_in_turn,
    )

    boarded_fit = jobs.all_changes(before.jobs, (_, was, job) => {
      if job is some(later) and later.boarded_at is some(at) and was?.boarded_at is none {
        at == tx.now
          and before.pilots.get(tx.user_id) is some(pilot)
          and was?.held_pilot() == tx.user_id
          and port.licenses(pilot.license, later.movement.ship)
          and port.rest.allow(pilot.work, at, later.movement.expected_minutes)
      } else {
        true
      }
    })

    tx.guard_rule("only a job's own pilot boards, licensed and rested", boarded_fit)

    // A pilot has room for one job, so this also means that nobody has two.
    jobs_match = jobs.all_changes(before.jobs, (id, was, job) => {
      if job?.held_pilot() is some(held) { return pilots.get(held)?.job == id }
      if was?.held_pilot() is some(freed) { pilots.get(freed)?.job != id } else { true }
    })

    pilots_match = pilots.all_changes(before.pilots, (id, was, pilot) => {
      [was?.job, pilot?.job].all(job => {
        if job is some(job_id) {
          (jobs.get(job_id)?.held_pilot() == id) == (pilot?.job == job_id)
        } else {
          true
        }
      })
    })

    tx.guard_rule("a pilot is busy just while a job holds them", jobs_match and pilots_match)

    work_logged = pilots.all_changes(before.pilots, (_, was, pilot) => {
      earlier = was else return true
      spell = if earlier.job is some(id) { jobs.get(id)?.spell() } else { none }
      pilot?.work == if spell is some(latest) { earlier.work.plus(latest) } else { earlier.work }
    })

    tx.guard_rule("a pilot's work is logged, and can't be erased", work_logged)

    turns_kept = pilots.all_changes(before.pilots, (_, was, pilot) => {
      later = pilot else return true
      earlier = was else return later.turn >= rotation.last_turn(before)
      id = earlier.job else return later.job is not none or later.turn == earlier.turn
      job = jobs.get(id) else return false
      later.turn
        == if job.is_canceled_before_boarding() { job.assignment?.turn } else { some(earlier.turn) }
    })

    tx.guard_rule("a turn changes only when it's taken or given back", turns_kept)

    // A request may break this rule. It has a message, so the caller gets 409 and not 500.
    within_quota = jobs.all_new_values(
      before.jobs,
      job => job.agent,
      agent => {
        jobs.count_by(it => it.listing, (agent, Status.open.name)) <= 1_000
      },
    )
    tx.guard_rule(
      "an agent has at most 1,000 open jobs",
      within_quota,
      message: "You have too many open jobs.",
    )
  }
}
