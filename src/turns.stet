// Every write to the store has to take its turn here, so that none goes ahead of a long edit. If a
// write waits in the store for a change that takes over 10 s, the store drops that change.
import error
import semaphore
import tasks
import server/http { Request, Response }
import server/saved_state { Author, Edit }
import ./state { database, State }

// A long edit holds its one permit. Other writes only pass through, so they can still share a sync.
pub locked port Door = semaphore.Semaphore

const store_patience = 10s

// Makes an ordinary write, once the long edits that came before it have ended.
pub inline fn write(request: Request, by: any Author, change: Edit<State, Response>) -> Response {
  wait()
  database.write(request, by, change)
}

// Makes a write whose work grows with the library. Those that come after it wait until it ends.
pub inline fn write_alone(
  request: Request,
  by: any Author,
  change: Edit<State, Response>,
) -> Response {
  hold_door(() => until_not_dropped(() => database.write(request, by, change)))
}

// Call this just before server/members makes a write of its own.
pub fn wait() {
  hold_door(() => {})
}

inline fn hold_door<R: Any>(work: fn() -> R fails error.Error) -> R {
  semaphore.with_permit(Door, work) catch tasks.CancelReason(_) {
    fail error.new(503, "it ran out of time, or was canceled, while it waited for a long edit")
  }
}

// A write that had just passed the door, such as a login that was hashing its password, can still
// get the edit dropped. The door stays shut meanwhile, so those soon run out.
inline fn until_not_dropped(attempt: fn() -> Response fails error.Error) -> Response {
  loop {
    began = Clock.monotonic()
    return attempt() catch failure {
      was_dropped = failure.status == 503
        and failure.had_no_effect()
        and Clock.monotonic() - began >= store_patience
      if not was_dropped or tasks.is_canceled() { fail failure }
      continue
    }
  }
}
