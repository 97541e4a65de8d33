// Who may do what. Handlers ask this module, and don't test the caller themselves.
import error
import ./state { Role, State }

pub type Action = manage_people | see_rules | see_line | set_leave

table may(role: Role, action: Action) -> Bool {
  :unassigned                     | _              => false
  _                               | :see_rules     => true
  :admin                          | :manage_people => true
  :admin or :dispatcher or :pilot | :see_line      => true
  :dispatcher                     | :set_leave     => true
  _                               | _              => false
}

// Someone whose role allows what they asked to do.
pub check Viewer { id: Text, role: Role }

// Call this in the same read or change as the action, so that a role that has just been taken away
// can't be used.
pub fn permit(state: State, member: Str, action: Action) -> Viewer {
  role = state.role_of(member)
  if not may(role, action) {
    fail error.forbidden("your role doesn't allow that", code: "not_allowed")
  }

  Viewer { id: member, role }
}
