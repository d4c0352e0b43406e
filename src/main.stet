// An exam service, which draws each candidate's paper from a plan and keeps its section clocks.
// NOTES.md lists the rules that must always hold, and `State.rules` in state.stet enforces them on
// every change.

import cores
import semaphore
import settings
import system
import server/auth
import server/config
import server/http
import server/members
import server/saved_state
import server/slots
import ./access { Role }
import ./accounts
import ./admin_password
import ./candidates
import ./closing
import ./draw_queue
import ./exams
import ./privacy  // Nothing calls it, but this has its proofs checked.
import ./proctoring
import ./questions
import ./releasing
import ./results
import ./revisions
import ./scores
import ./settling
import ./starting
import ./state { database }

fn add_routes(edit router: http.Router<Text>) {
  accounts.add_routes(edit router)
  questions.add_routes(edit router)
  revisions.add_routes(edit router)
  exams.add_routes(edit router)
  proctoring.add_routes(edit router)
  starting.add_routes(edit router)
  candidates.add_routes(edit router)
  scores.add_routes(edit router)
  releasing.add_routes(edit router)
  results.add_routes(edit router)
  closing.add_job(edit router)
  settling.add_task(edit router)
  router.health("/healthz", () => true)
}

fn sign_in(request: http.SignInRequest) -> auth.SignIn<Text> {
  members.identify_caller(request, database.members())
}

fn main() {
  system.private_file_modes()  // so that this machine's other users can't read what it saves
  host = settings.host("HOST") else "127.0.0.1"
  port = settings.port("PORT") else 8080
  http_config = http.Config {
    max_body: 262_144,
    logged_params: ["id"],
    staff_role: Role.admin.level,
  }

  // Check the settings first, since opening the data may upgrade it, and that can't be undone.
  http_config.validate(host)
  with saved_state.Store = database.open(),
      settling.Readers = settling.Queue(),
      slots.Slots = slots.SlotTable.new(),
      draw_queue.Turns = semaphore.Semaphore(draw_queue.at_once) {
    admin_password.apply_settings()
    cores.each(config.core_count(port), _ => {
      http.serve(
        host,
        port,
        http_config,
        sign_in,
        http.coded_errors,
        add_routes,
        store: database.upkeep(),
      )
    })
  }
}
