// The stored data. Rows are kept in memory, and each change is synced to a log on disk before its
// response is sent.
part safeguards

import server/saved_state { Tx }
import server/store
import ./consistency
import ./jobs { is_allowed_start, Job, Status }
import ./pilots { Pilot }
import ./port_rules { PortRules }
import ./rotation

// Anyone can make an account, but it can do nothing while its role is `unassigned`.
pub type Role = admin | dispatcher | agent | pilot | unassigned

pub data PilotIndexes { turn: store.Index<Int> }

pub PilotIndexes is store.Indexes<Text, Pilot> {
  fn add_keys(edit self, _id: Text, pilot: Pilot) { @turn.add_unique(pilot.turn) }
}

pub data JobIndexes {
  listing: store.Index<(Text, Text, Text)>,
  requests: store.Index<(Text, Moment)>,  // by agent and day
}

pub JobIndexes is store.Indexes<Text, Job> {
  fn add_keys(edit self, _id: Text, job: Job) {
    @requests.add(agent_and_day(job))
    for status in ["", job.status().name] {
      for agent in ["", job.agent[..]] {
        @listing.add(listing_key(agent, "", status))
        if job.assignment is some(given) { @listing.add(listing_key(agent, given.pilot, status)) }
      }
    }
  }
}

// The key of the jobs that have this status, and in which both of these people are the agent or the
// pilot. Any of the three may be "", which stands for any.
pub fn listing_key(one: Str, other: Str, status: Str) -> (Text, Text, Text) {
  if one == other { return ("", one, status) }
  if one < other { (one, other, status) } else { (other, one, status) }
}

// A day starts at midnight UTC.
fn agent_and_day(job: Job) -> (Text, Moment) { (job.agent, job.requested_at.round_down(24h)) }

pub type State {
  // A copy of the port's file, so that safeguards.stet can check changes against it.
  pub readonly port: PortRules = port_rules.unset,
  pub roles: store.Table<Text, Role> = store.Table(),  // by member
  // By member too. A row outlasts its role, or ending the role would be a way to erase past work.
  pub pilots: store.Table<Text, Pilot, store.InMemory, PilotIndexes> = store.Table(),
  pub jobs: store.Table<Text, Job, store.InMemory, JobIndexes> = store.Table(),
}

pub State is store.Tables

pub const database = saved_state.Database<State>.new()

pub fn State.new() -> State { State {} }

// package.stet lets only main call this.
pub fn State.adopt(edit self, take port: PortRules) { @port = port }

pub fn State.role_of(self, member: Str) -> Role { @roles.get(member) else :unassigned }
