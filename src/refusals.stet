// Why a step or an amendment of a job is refused, and what its caller is told.
import error
import json { Json }
import server/members { Members }
import ./jobs { Movement }
import ./rest { WorkLog }
import ./standings { StandingView }
import ./state { State }

pub table Refusal     | status: u16 | code: Literal         | message: Literal {
  not_open            | 409         | "not_open"            | "the job isn't open"
  nobody_qualifies    | 409         | "nobody_qualifies"    | "no pilot is free, licensed for this ship and rested"
  not_assigned        | 409         | "not_assigned"        | "the job isn't waiting for its pilot to board"
  other_job           | 409         | "other_job"           | "the pilot has another job, or has boarded one since this was assigned"
  bad_time            | 422         | "bad_time"            | "the time is in the future, before the assignment or after the cancellation"
  not_licensed        | 409         | "not_licensed"        | "the pilot's license no longer covers this ship"
  needs_rest          | 409         | "needs_rest"          | "the pilot isn't rested under the port's present rules"
  not_aboard          | 409         | "not_aboard"          | "the pilot isn't aboard"
  already_over        | 409         | "already_over"        | "the job is already finished or canceled"
  too_late            | 409         | "too_late"            | "the job is already underway, finished or canceled"
  too_many_amendments | 409         | "too_many_amendments" | "the job has as many amendments as it may"
  too_deep            | 409         | "not_licensed"        | "the pilot's license wouldn't cover the ship, so cancel the job and request it again"
}

pub fn Refusal.to_error(self) -> error.Error { error.new(@status, "{@message}", code: "{@code}") }

// The usual fields of an error, and then what stops each pilot in the line.
pub data NoPilot is Json { error: Text, message: Text, pilots: List<StandingView> }

pub fn NoPilot.of(state: State, everyone: Members, movement: Movement, now: Moment) -> NoPilot {
  claim result.pilots == standings.with_names(everyone, standings.of_line(state, movement, now))

  pilots = standings.with_names(everyone, standings.of_line(state, movement, now))
  message = if not state.port.rest.allow(WorkLog {}, now, movement.expected_minutes) {
    "the job is longer than the rest rules let any pilot work"
  } else if pilots.is_empty() {
    "there are no pilots in the line"
  } else {
    "{Refusal.nobody_qualifies.message}"
  }

  NoPilot { error: "{Refusal.nobody_qualifies.code}", message, pilots }
}
