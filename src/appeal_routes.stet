// The routes for appealing a flag, ruling on appeals, and managing the exceptions that they win.
import server/http { Created, Reply, Request, Response, SignedIn, Staff }
import server/verbs { Verbs }
import ./access
import ./pages { Page, Wanted }
import ./reviewing { NewRuling }
import ./selling { NewAppeal }
import ./state { database }
import ./views { ExceptionView, Summary, exception_view, summaries }

// Upholding goes through a flag's exceptions twice, to look for a repeat and then to screen. So
// whatever was screened in a change's usual second needs up to two, and some to spare.
const time_to_rule = 3s

pub fn add_routes(edit router: http.Router<Text>) {
  router.write("POST /listings/:id/appeals", file_appeal)
  router.read("GET /appeals", list_appealed)
  router.with(
    http.Options { cpu: time_to_rule },
    group => group.write("POST /listings/:id/rulings", rule),
  )
  router.read("GET /exceptions", list_exceptions)
  router.write("DELETE /exceptions/:id", revoke)
}

fn file_appeal(caller: SignedIn<Text>, request: Request, id: Str, new: NewAppeal) -> Response {
  database.write(request, caller, (state, tx) => {
    Created(selling.appeal(edit state, access.writer_for(tx), id, new, tx.now)).respond()
  })
}

// The listings that have an open appeal, longest waiting first.
fn list_appealed(staff: Staff<Text>, request: Request, wanted: Wanted) -> Page<Summary> {
  viewer = access.viewer_for_staff(staff)
  viewer.permit(:screen)
  database.read(request, state => {
    summaries(viewer, state.listings.all_by(it => it.appealed_at), wanted)
  })
}

fn rule(staff: Staff<Text>, request: Request, id: Str, new: NewRuling) -> Response {
  database.write(request, staff, (state, tx) => {
    viewer = access.writer_for(tx)
    http.json_of(200, reviewing.rule(edit state, viewer, id, new, edit tx))
  })
}

fn list_exceptions(staff: Staff<Text>, request: Request, wanted: Wanted) -> Page<ExceptionView> {
  viewer = access.viewer_for_staff(staff)
  viewer.permit(:screen)
  database.read(request, state => {
    Page(state.rulebook.exceptions.all().page(wanted.from, wanted.limit, (id, exception) => {
      exception_view(access.exception_audience(state, viewer, exception), id, exception)
    }))
  })
}

fn revoke(staff: Staff<Text>, request: Request, id: Str) -> Response {
  access.viewer_for_staff(staff).permit(:screen)
  database.write(request, staff, (state, _) => {
    state.rulebook.revoke(id)
    http.empty(204)
  })
}
