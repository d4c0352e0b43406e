// How a route draws a paper. It searches ahead of its change, since every other write waits for a
// change, but leaves any refusal to the change. The request may repeat one that was saved, and then
// it mustn't be refused.
import error
import server/http { Request }
import ./paper { Paper }
import ./state { database, State }

pub type Attempt = found(Paper) | refused(error.Error)

pub fn ahead_of_change(
  request: Request,
  search: pure fn(State) -> Paper fails error.Error,
) -> Attempt {
  database.read(request, state => {
    Attempt.found(search(state) catch refusal { return Attempt.refused(refusal) })
  })
}

// Fails with the search's refusal, so call it inside the change.
pub fn Attempt.paper(self) -> Paper {
  match self {
    :found(drawn) => drawn
    :refused(refusal) => fail refusal
  }
}
