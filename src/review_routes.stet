// The routes by which screeners and authenticators list the listings of each status, and give
// verdicts.
import error
import server/http { Request, Response, Staff }
import server/verbs { Verbs }
import ./access
import ./listing { Status }
import ./pages { Page, Wanted }
import ./reviewing { NewDecision }
import ./state { database }
import ./views { Summary, summaries }

pub fn add_routes(edit router: http.Router<Text>) {
  router.read("GET /queues/:status", list_queue)
  router.write("POST /listings/:id/decisions", decide)
}

fn list_queue(staff: Staff<Text>, request: Request, status: Str, wanted: Wanted) -> Page<Summary> {
  viewer = access.viewer_for_staff(staff)
  viewer.permit_queue(error.found(Status.from_name(status)))
  database.read(request, state => {
    summaries(viewer, state.listings.all_with_key(it => it.status, status), wanted)
  })
}

fn decide(staff: Staff<Text>, request: Request, id: Str, new: NewDecision) -> Response {
  database.write(request, staff, (state, tx) => {
    http.json_of(200, reviewing.decide(edit state, access.writer_for(tx), id, new, tx.now))
  })
}
