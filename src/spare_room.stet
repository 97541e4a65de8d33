// The room that's kept in a full store, so that jobs can still be assigned, boarded, finished and
// canceled. test/full_store.stet tests it, since a scene has no memory limit.
import error
import server/config

// Once the store is full, `tx.allow_when_full()` lets a step through only if it adds little, and
// its stored reply or its `passed_on_leave` may be too much. So requests and amendments stop
// sooner, and leave this much for the steps. Less isn't enough if memory is as small as 32M.
const bytes_for_steps = 8 << 20

// Ask this before a write, and refuse inside it, so that a repeat still gets its first reply.
pub fn has_room_to_spare() -> Bool { config.has_memory_for_growth(bytes_for_steps) }

pub fn no_room() -> error.Error {
  error.new_with_cause(507, "the memory that's left is kept for the steps of jobs", :no_memory)
}
