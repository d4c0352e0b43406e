// The queue in which routes take turns to draw a paper, which draw.stet then does.
//
// A route searches ahead of its change, since every other write waits for a change. It leaves any
// refusal to the change, since the request may repeat one that was saved, and then it mustn't be
// refused.
import error
import semaphore
import tasks
import server/http { Request }
import ./paper { Paper }
import ./state { database, State }

// A search reads every question of the plan's kinds. When a whole hall starts, searches take turns,
// or they'd fill memory, and the server would cancel those that it had no slot for.
pub locked port Turns = semaphore.Semaphore
pub const at_once = 4

// For a route that draws. With a time limit of its own, a request that waits for its turn takes no
// slot that an answer needs.
pub const route_options = http.Options { time_limit: 2m }

pub fn too_busy() -> error.Error { error.unavailable("too many papers are being drawn") }

pub type Attempt = found(Paper) | refused(error.Error)

pub fn ahead_of_change(
  request: Request,
  search: pure fn(State) -> Paper fails error.Error,
) -> Attempt {
  semaphore.with_permit(Turns, () => database.read(request, state => {
    Attempt.found(search(state) catch refusal { return Attempt.refused(refusal) })
  })) catch tasks.CancelReason(_) {
    fail too_busy()
  }
}

// Fails with the search's refusal, so call it inside the change.
pub fn Attempt.paper(self) -> Paper {
  match self {
    :found(drawn) => drawn
    :refused(refusal) => fail refusal
  }
}
