// Inputs for a write that takes none. Without one, the library ignores whatever is sent, and a step
// that can't be undone would be taken for a caller who meant something narrower.
import error
import json { Json }
import server/http { Request, SignedIn }
import server/verbs
import ./access

// A body that's empty, or `{}`.
pub type NoFields {}

data EmptyObject is Json {}

pub NoFields is http.Input {
  source = :body
  fn read(request: Request, _name: Str) -> NoFields {
    if not request.any_sent().body().is_empty() {
      _ = request.any_sent().json_strict<EmptyObject>()
    }

    NoFields {}
  }
}

pub type NoQuery {}

pub NoQuery is http.Input {
  source = :query
  fn read(request: Request, _name: Str) -> NoQuery {
    error.check(request.target().cut('?').1 is none | some(""), "this route takes no query")
    NoQuery {}
  }
}

// The caller of a candidate's route that takes `NoFields`. Like the callers in access.stet, it
// gives the wrong role 403 ahead of the body's 400.
//
// Otherwise it lets staff in, for the route's own work to refuse. Someone who has joined the staff
// since a request was saved can then still repeat it.
pub check AsCandidate { pub readonly caller: SignedIn<Text> }

pub AsCandidate is verbs.Caller<Text> {
  checks = []
  never_refuses = true

  fn admit(take by: SignedIn<Text>, _given: (), edit _tx: verbs.NoDatabase) -> AsCandidate {
    AsCandidate { caller: by }
  }

  // This can't be in `admit`, which isn't given the body.
  fn enter(by: SignedIn<Text>, request: Request) {
    access.check_may_sit(by.role) catch refusal {
      if is_refused_for_its_body(request) { fail refusal }
    }
  }
}

// This fails with 404 for a bad number in the path, since that comes first.
fn is_refused_for_its_body(request: Request) -> Bool {
  sent = request.any_sent()

  // A body that's over the server's limit hasn't been read, and will get 413.
  _ = sent.body() catch _ { return false }
  _ = sent.read<NoFields>() catch _ {
    for name in ["section", "place"] {
      if sent.opt_param(name) is not none { _ = sent.read<Size>(name) }
    }

    return true
  }

  false
}
