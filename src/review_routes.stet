// The routes by which screeners and authenticators work through held listings.
import error
import json { Json }
import server/http { Request, Response, Staff }
import server/verbs { Verbs }
import ./access
import ./listing { Decision, Note, Status, Verdict }
import ./pages { Page, Wanted }
import ./screening { screen }
import ./state { database }
import ./views { Summary, summary, view }

pub fn add_routes(edit router: http.Router<Text>) {
  router.read("GET /queues/:status", list_queue)
  router.write("POST /listings/:id/decisions", decide)
}

fn list_queue(staff: Staff<Text>, request: Request, status: Str, wanted: Wanted) -> Page<Summary> {
  database.read(request, state => {
    viewer = access.viewer_for(http.caller_of_staff(staff))
    viewer.permit_queue(error.found(Status.from_name(status)))
    rows = state.listings.all_with_key(it => it.status, status)
    Page(rows.page(wanted.from, wanted.limit, (id, stored) => {
      summary(id, try access.read_listing(viewer, stored))
    }))
  })
}

data NewDecision is Json { version: Int, verdict: Verdict, note: Note = "" }

fn decide(staff: Staff<Text>, request: Request, id: Str, new: NewDecision) -> Response {
  database.write(request, staff, (state, tx) => {
    viewer = access.writer_for(tx)
    (seller, found) = access.find_to_review(state, viewer, id, new.verdict.duty)
    var decided = copy found
    if new.verdict is :genuine {
      decided.check_version(new.version)  // so that a stale finding isn't told to wait
      decided.flags = screen(state.rulebook, decided.wording, own_id: id)
    }

    decided.decide(new.version, Decision {
      verdict: new.verdict,
      note: new.note,
      staff: viewer.id,
      at: tx.now,
    })

    state.save_reviewed(id, seller, decided)
    http.json_of(200, view(viewer, id, seller, decided))
  })
}
