// The routes for sellers' listings.
import json { Json }
import server/http { Created, Reply, Request, Response, SignedIn }
import server/verbs { Verbs }
import ./access
import ./listing { Description, Title, Wording }
import ./pages { Page, Wanted }
import ./selling
import ./state { database }
import ./views { ListingView, Summary, summaries }

pub fn add_routes(edit router: http.Router<Text>) {
  router.write("POST /listings", create)
  router.read("GET /listings", list)
  router.read("GET /listings/:id", show)
  router.write("PUT /listings/:id", reword)
  router.write("DELETE /listings/:id", withdraw)
}

data Draft is Json { title: Title, description: Description = "" }

fn Draft.wording(self) -> Wording { Wording { title: @title, description: @description } }

// Screening is part of the change, so it can't miss a term that was added a moment earlier.
fn create(caller: SignedIn<Text>, request: Request, draft: Draft) -> Response {
  database.write(request, caller, (state, tx) => {
    viewer = access.writer_for(tx)
    Created(selling.submit(edit state, viewer, tx.new_id(), draft.wording(), tx.now)).respond()
  })
}

fn list(caller: SignedIn<Text>, request: Request, wanted: Wanted) -> Page<Summary> {
  database.read(request, state => {
    viewer = access.viewer_for(caller)
    summaries(viewer, state.listings.all_with_key(it => it.seller, viewer.id), wanted)
  })
}

fn show(caller: SignedIn<Text>, request: Request, id: Str) -> ListingView {
  database.read(request, state => selling.show(state, access.viewer_for(caller), id))
}

fn reword(caller: SignedIn<Text>, request: Request, id: Str, draft: Draft) -> Response {
  database.write(request, caller, (state, tx) => {
    http.json_of(200, selling.reword(edit state, access.writer_for(tx), id, draft.wording()))
  })
}

fn withdraw(caller: SignedIn<Text>, request: Request, id: Str) -> Response {
  database.write(request, caller, (state, tx) => {
    selling.withdraw(edit state, access.writer_for(tx), id)
    http.empty(204)
  })
}
