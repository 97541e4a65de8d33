// A job is one ship movement, and the record of what became of it.
import ./licenses { Name, Ship }
import ./rest { Minutes }

// `starts_at` is the agent's plan. It's for people to read, and no rule depends on it.
pub data Movement { ship: Ship, from: Name, to: Name, starts_at: Moment, expected_minutes: Minutes }

pub data Job { agent: Text, movement: Movement, requested_at: Moment }

pub type Status = open

pub fn Job.status(self) -> Status { :open }

// Whether this record still says all that an earlier one did.
pub fn Job.adds_to(self, earlier: Job) -> Bool { self == earlier }
