// A pilot, as the rotation sees them.
import ./licenses { Name }

pub data Pilot {
  license: Name,
  // The line is in order of turn, lowest first. It's like a numbered ticket, which doesn't change
  // as others come and go, so it can be handed back.
  turn: Int,
  is_on_leave: Bool = false,
}
