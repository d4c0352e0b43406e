// How a route draws a paper. It searches ahead of its change, since every other write waits for a
// change, but leaves any refusal to the change. The request may repeat one that was saved, and then
// it mustn't be refused.
import error
import semaphore
import tasks
import server/http { Request }
import server/slots
import ./paper { Paper }
import ./state { database, State }

// A search reads every question of the plan's kinds. When a whole hall starts, searches take turns,
// or they'd fill memory, and the server would cancel those that it had no slot for.
pub locked port Turns = semaphore.Semaphore
pub const at_once = 4

// For a route that draws. With a time limit of its own, a request that waits for its turn takes no
// slot that an answer needs.
pub const route_options = http.Options { time_limit: 2m }

const open_starts = slots.Limit { name: "starts", max_per_key: 10 }

// Runs one candidate's starts one after another, whichever sittings they're for. So they take one
// place in the line for a turn, and each sees what the last one saved. Past ten at once, it fails
// with 429.
pub fn one_start_at_a_time(
  candidate: Str,
  start: fn() -> http.Response fails error.Error,
) -> http.Response {
  slots.try_run(open_starts, candidate, () => {
    slots.run_when_free(candidate, () => 1, forever, start) else fail too_busy()
  }) else fail error.new(429, "you have too many starts waiting", code: "too_many")
}

fn too_busy() -> error.Error { error.unavailable("too many papers are being drawn") }

pub type Attempt = found(Paper) | refused(error.Error)

pub fn ahead_of_change(
  request: Request,
  search: pure fn(State) -> Paper fails error.Error,
) -> Attempt {
  semaphore.with_permit(Turns, () => database.read(request, state => {
    Attempt.found(search(state) catch refusal { return Attempt.refused(refusal) })
  })) catch tasks.CancelReason(_) {
    fail too_busy()
  }
}

// Fails with the search's refusal, so call it inside the change.
pub fn Attempt.paper(self) -> Paper {
  match self {
    :found(drawn) => drawn
    :refused(refusal) => fail refusal
  }
}
