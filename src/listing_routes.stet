// The routes for sellers' listings.
import json { Json }
import server/http { Created, Reply, Request, Response, SignedIn }
import server/private_rows { Private }
import server/verbs { Verbs }
import ./access
import ./listing { Listing, Wording }
import ./pages { Page, Wanted }
import ./state { database }

pub fn add_routes(edit router: http.Router<Text>) {
  router.write("POST /listings", create)
  router.read("GET /listings", list)
  router.read("GET /listings/:id", show)
}

data ListingView is Json { id: Text, title: Text, description: Text }

fn view(id: Str, shown: Listing) -> ListingView {
  ListingView { id, title: shown.wording.title, description: shown.wording.description }
}

fn create(caller: SignedIn<Text>, request: Request, wording: Wording) -> Response {
  database.write(request, caller, (state, tx) => {
    id = tx.new_id()
    new = Listing { wording, submitted_at: tx.now }
    state.listings.insert(id, Private(tx.user_id, new))
    Created(view(id, new)).respond()
  })
}

fn list(caller: SignedIn<Text>, request: Request, wanted: Wanted) -> Page<ListingView> {
  database.read(request, state => {
    viewer = access.viewer_for(caller)
    rows = state.listings.all_with_key(it => it.seller, viewer.id)
    Page(rows.page(wanted.from, wanted.limit, (id, stored) => {
      view(id, try access.read_listing(viewer, stored))
    }))
  })
}

fn show(caller: SignedIn<Text>, request: Request, id: Str) -> ListingView {
  database.read(
    request,
    state => view(id, access.find_listing(state, access.viewer_for(caller), id)),
  )
}
