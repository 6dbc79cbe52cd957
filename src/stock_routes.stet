// The routes by which staff keep the list of stock phrases, and find more for it.
import json { Json }
import server/http { Request, Response, Staff }
import server/verbs { Verbs }
import ./access { Viewer }
import ./listing { Status }
import ./rulebook
import ./state { State, database }
import ./stock { Phrases }
import ./suggestions { Source, Suggestion }

pub fn add_routes(edit router: http.Router<Text>) {
  router.read("GET /stock-phrases", show_list)

  // This can take seconds, and would otherwise be stopped when the server is busy.
  router.with(
    http.Options { slow: :finish },
    group => group.read("GET /stock-phrases/suggestions", suggest),
  )

  // The longest list takes 2.4 MB if JSON escapes each character as a surrogate pair.
  router.with(
    http.Options { max_body: 4 << 20, cpu: rulebook.time_to_rebuild },
    group => group.write("PUT /stock-phrases", put_list),
  )
}

data StockList is Json { phrases: Phrases }

fn show_list(staff: Staff<Text>) -> StockList {
  access.viewer_for_staff(staff).permit(:screen)
  StockList { phrases: database.state().rulebook.stock().phrases }
}

fn put_list(staff: Staff<Text>, request: Request, body: http.Later<StockList>) -> Response {
  access.viewer_for_staff(staff).permit(:configure)
  new = body.read()
  database.write(request, staff, (state, tx) => {
    state.rulebook.put_stock_phrases(new.phrases, tx.now)
    http.empty(204)
  })
}

data Suggestions is Json { items: List<Suggestion> }

fn suggest(staff: Staff<Text>, request: Request) -> Suggestions {
  viewer = access.viewer_for_staff(staff)
  viewer.permit(:screen)
  database.read(request, state => {
    sources = latest_published(state, viewer)
    Suggestions {
      items: suggestions.suggest(state.rulebook.normalizer(), state.rulebook.stock(), sources),
    }
  })
}

// Newest first. Ids are in the order that listings were first submitted.
fn latest_published(state: State, viewer: Viewer) -> List<Source> {
  rows = state.listings.all_with_key(it => it.status, Status.published.name)
  rows.reversed().limit(suggestions.max_sources).map(row => {
    stored = row.value()
    found = access.read_listing(viewer, stored) else panic("a screener may read any listing")
    Source { seller: stored.owner, description: found.wording.description }
  })
}
