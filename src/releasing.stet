// The routes by which staff hold results back.
import server/http { Request, Response }
import server/saved_state { Tx }
import server/verbs { Verbs }
import ./access { Examiner, Proctor }
import ./state { database, State }
import ./timer

pub fn add_routes(edit router: http.Router<Text>) {
  router.write("PUT /sittings/:id/hold", hold)
  router.write("DELETE /sittings/:id/hold", lift)
}

fn hold(proctor: Proctor, request: Request, id: Str) -> Response {
  database.write(request, proctor.caller, (state, tx) => hold_sitting(edit state, tx, id))
}

pub fn hold_sitting(edit state: State, tx: Tx, id: Str) -> Response {
  sitting = access.proctored_sitting(state, tx, id)
  if sitting.timer.pace is :waiting { fail timer.not_started() }
  state.holds.put(id, ())
  http.empty(204)
}

fn lift(examiner: Examiner, request: Request, id: Str) -> Response {
  database.write(request, examiner.caller, (state, tx) => {
    access.check_is_examiner(tx)
    _ = access.proctored_sitting(state, tx, id)
    state.holds.remove(id)
    http.empty(204)
  })
}
