// Inputs for a write that takes none. Without one, the library ignores whatever is sent, and a step
// that can't be undone would be taken for a caller who meant something narrower.
import error
import json { Json }
import server/http { Request }

// A body that's empty, or `{}`.
pub type NoFields {}

data EmptyObject is Json {}

pub NoFields is http.Input {
  source = :body
  fn read(request: Request, _name: Str) -> NoFields {
    if not request.any_sent().body().is_empty() {
      _ = request.any_sent().json_strict<EmptyObject>()
    }

    NoFields {}
  }
}

pub type NoQuery {}

pub NoQuery is http.Input {
  source = :query
  fn read(request: Request, _name: Str) -> NoQuery {
    error.check(request.target().cut('?').1 is none | some(""), "this route takes no query")
    NoQuery {}
  }
}
