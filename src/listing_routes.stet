// The routes for sellers' listings.
import json { Json }
import server/http { Created, Reply, Request, Response, SignedIn }
import server/private_rows { Private }
import server/verbs { Verbs }
import ./listing { Listing, Wording }
import ./state { database }

pub fn add_routes(edit router: http.Router<Text>) { router.write("POST /listings", create) }

data ListingView is Json { id: Text, title: Text, description: Text }

fn create(caller: SignedIn<Text>, request: Request, wording: Wording) -> Response {
  database.write(request, caller, (state, tx) => {
    id = tx.new_id()
    state.listings.insert(id, Private(tx.user_id, Listing { wording, submitted_at: tx.now }))
    Created(ListingView { id, title: wording.title, description: wording.description }).respond()
  })
}
