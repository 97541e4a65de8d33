// Who may do what. Handlers ask this module, and don't test the caller themselves.
import error
import ./jobs { Job }
import ./state { Role, State }

pub type Action =
  | manage_people
  | see_rules
  | see_line
  | set_leave
  | see_jobs
  | request_job
  | assign_job
  | report_job
  | cancel_job

table may(role: Role, action: Action) -> Bool {
  :unassigned                     | _                         => false
  _                               | :see_rules or :see_jobs   => true
  :admin                          | :manage_people            => true
  :admin or :dispatcher or :pilot | :see_line                 => true
  :dispatcher                     | :set_leave or :assign_job => true
  :agent                          | :request_job              => true
  :pilot                          | :report_job               => true
  :agent or :dispatcher           | :cancel_job               => true
  _                               | _                         => false
}

// Someone whose role allows what they asked to do.
pub check Viewer { id: Text, role: Role }

// Call this in the same read or change as the action, so that a role that has just been taken away
// can't be used.
pub fn permit(state: State, member: Str, action: Action) -> Viewer {
  role = state.role_of(member)
  if not may(role, action) {
    fail error.forbidden("your role doesn't allow that", code: "not_allowed")
  }

  Viewer { id: member, role }
}

fn Viewer.sees_every_job(self) -> Bool { @role is :admin | :dispatcher }

// Whose jobs to list for a viewer who asked for those of `wanted`, where "" is everyone's.
pub fn Viewer.whose_jobs(self, wanted: Str) -> Text {
  if @sees_every_job() { wanted } else { @id }
}

pub fn Viewer.may_see(self, job: Job) -> Bool {
  @sees_every_job()
    or (@role is :agent and job.agent == @id)
    or (@role is :pilot and job.assignment?.pilot == @id)
}

// Returns the job, if the member may do this to it. Someone else's gets 404, as if it didn't exist.
pub fn job(state: State, member: Str, id: Str, action: Action) -> Job {
  viewer = permit(state, member, action)
  found = error.found(state.jobs.get(id))
  if not viewer.may_see(found) { fail error.not_found() }
  found
}
