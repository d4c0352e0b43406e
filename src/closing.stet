// Saves each section and break as over when its time runs out.
//
// A late answer is refused whether or not this has run. It's here so that a section stays closed
// even if the machine's clock is set back afterward.
import server/http
import server/jobs
import server/saved_state { Tx }
import ./state { database, State }

pub fn add_job(edit router: http.Router<Text>) {
  router.background(() => {
    jobs.when_due(database, state => state.sittings.times(it => it.stage_ends), save_timer)
  })
}

fn save_timer(edit state: State, edit tx: Tx, id: Str) {
  var sitting = state.sittings.get(id) else panic("a row that's due is there")
  sitting.timer = sitting.timer.at(tx.now)
  state.sittings.put(id, sitting)
}
