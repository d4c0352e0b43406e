// The routes by which a candidate sits an exam.
import server/http { Request, SignedIn }
import server/verbs { Verbs }
import ./access
import ./paging { Page, Wanted }
import ./sitting { SittingView }
import ./state { database }

pub fn add_routes(edit router: http.Router<Text>) {
  router.read("GET /sittings", list)
  router.read("GET /sittings/:id", show)
}

fn list(caller: SignedIn<Text>, request: Request, wanted: Wanted) -> Page<SittingView> {
  now = Clock.now()
  database.read(request, state => {
    rows = state.sittings.all_with_key(it => it.candidate, caller.id)
    Page(rows.page(wanted.from, wanted.limit, (id, row) => state.view_of(id, row, now)))
  })
}

fn show(caller: SignedIn<Text>, id: Str) -> SittingView {
  state = database.state()
  state.view_of(id, access.visible_sitting(state, caller, id), Clock.now())
}
