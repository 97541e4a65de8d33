// Who may do what. Handlers ask this module, and don't test the caller themselves.
import error
import ./jobs { Job }
import ./state { Role, State }

pub type Action =
  | manage_people
  | see_rules
  | see_line
  | set_leave
  | see_jobs
  | see_forecast
  | request_job
  | assign_job
  | report_job
  | cancel_job
  | amend_job

table may(role: Role, action: Action) -> Bool {
  :unassigned                     | _                         => false
  _                               | :see_rules or :see_jobs   => true
  _                               | :see_forecast             => true
  :admin                          | :manage_people            => true
  :admin or :dispatcher or :pilot | :see_line                 => true
  :dispatcher                     | :set_leave or :assign_job => true
  :agent                          | :request_job              => true
  :pilot                          | :report_job               => true
  :agent or :dispatcher           | :cancel_job or :amend_job => true
  _                               | _                         => false
}

// README.md's table of routes, written apart from `may` so that a slip in either one is caught.
spec fn is_listed_for(action: Action, role: Role) -> Bool {
  match action {
    :manage_people => role is :admin
    :see_rules | :see_jobs | :see_forecast => role is :admin | :dispatcher | :agent | :pilot
    :see_line => role is :admin | :dispatcher | :pilot
    :set_leave | :assign_job => role is :dispatcher
    :request_job => role is :agent
    :report_job => role is :pilot
    :cancel_job | :amend_job => role is :agent | :dispatcher
  }
}

// Someone whose role allows what they asked to do.
pub check Viewer { pub readonly id: Text, role: Role }

// Call this in the same read or change as the action, so that a role that has just been taken away
// can't be used.
pub fn permit(state: State, member: Str, action: Action) -> Viewer {
  claim succeeds == (state.roles.row(member) is some(held) and is_listed_for(action, held))
  claim if succeeds {
    result.id == member and state.roles.row(member) == result.role
  }

  role = state.role_of(member)
  if not may(role, action) {
    fail error.forbidden("your role doesn't allow that", code: "not_allowed")
  }

  Viewer { id: member, role }
}

fn Viewer.sees_every_job(self) -> Bool { @role is :admin | :dispatcher }

// The person whose jobs this viewer's lists are limited to, or "" if they may have everyone's.
pub fn Viewer.whose_jobs(self) -> Text {
  if @sees_every_job() { "" } else { @id }
}

// Whether the forecast names pilots to this viewer. Those who are passed over are on other jobs.
pub fn Viewer.sees_forecast_pilots(self) -> Bool { @sees_every_job() }

// Whether a job shows this viewer who was passed over for it because of their leave.
pub fn Viewer.sees_passed_on_leave(self) -> Bool { @sees_every_job() }

// Whether the forecast gives this viewer just their next call, in place of a list of jobs.
pub fn Viewer.sees_only_next_call(self) -> Bool { @role is :pilot }

pub spec fn Viewer.has_role(self, role: Role) -> Bool { @role == role }

// "Agents and pilots see only their own jobs."
pub spec fn Viewer.is_entitled_to(self, job: Job) -> Bool {
  match @role {
    :admin | :dispatcher => true
    :agent => job.agent == @id
    :pilot => job.assignment is some(given) and given.pilot == @id
    :unassigned => false
  }
}

pub fn Viewer.may_see(self, job: Job) -> Bool {
  claim result == @is_entitled_to(job)

  @sees_every_job()
    or (@role is :agent and job.agent == @id)
    or (@role is :pilot and job.assignment?.pilot == @id)
}

// Returns the job, if the viewer may see it. Someone else's gets 404, as if it didn't exist.
pub fn Viewer.job(self, state: State, id: Str) -> Job {
  claim succeeds == (state.jobs.row(id) is some(stored) and @is_entitled_to(stored))
  claim if succeeds { state.jobs.row(id) == result }

  found = error.found(state.jobs.get(id))
  if not @may_see(found) { fail error.not_found() }
  found
}

type Outcome = shown(Job) | refused(error.Error)

fn Viewer.ask_for(self, state: State, id: Str) -> Outcome {
  :shown(@job(state, id) catch refusal { return :refused(refusal) })
}

// This is here for its claim. Whichever job a viewer asks for, they get the same job or the same
// refusal whether or not someone else's job exists.
pub fn hidden_job_changes_no_answer(
  edit state: State,
  viewer: Viewer,
  asked_id: Str,
  hidden_id: Str,
) -> ProofOnly<Bool> fails nothing {
  claim result

  hidden = state.jobs.get(hidden_id) else return proof_only(true)
  with_it = viewer.ask_for(state, asked_id)
  state.jobs.remove(hidden_id)
  without_it = viewer.ask_for(state, asked_id)
  proof_only(viewer.is_entitled_to(hidden) or identical(with_it, without_it))
}
