// A job is one ship movement, and the record of what became of it.
import ./licenses { Name, Ship }
import ./rest { Minutes }

// `starts_at` is the agent's plan. It's for people to read, and no rule depends on it.
pub data Movement { ship: Ship, from: Name, to: Name, starts_at: Moment, expected_minutes: Minutes }

// `turn` is the one that the pilot spent on the job.
pub data Assignment { pilot: Text, at: Moment, turn: Int }

pub data Job {
  agent: Text,
  movement: Movement,
  requested_at: Moment,
  assignment: Assignment? = none,
}

pub type Status = open | assigned

pub fn Job.status(self) -> Status {
  if @assignment is none { :open } else { :assigned }
}

// Whether this record still says all that an earlier one did.
pub fn Job.adds_to(self, earlier: Job) -> Bool {
  self == Job { ..earlier, assignment: earlier.assignment else @assignment }
}
