// The routes by which staff keep the list of stock phrases.
import json { Json }
import server/http { Request, Response, Staff }
import server/verbs { Verbs }
import ./access
import ./state { database }
import ./stock { Phrases }

pub fn add_routes(edit router: http.Router<Text>) {
  router.read("GET /stock-phrases", show_list)

  // The longest list takes 2.4 MB if JSON escapes each character as a surrogate pair.
  router.with(
    http.Options { max_body: 4 << 20 },
    group => group.write("PUT /stock-phrases", put_list),
  )
}

data StockList is Json { phrases: Phrases }

fn show_list(staff: Staff<Text>) -> StockList {
  access.permit(staff, :screen)
  StockList { phrases: database.state().rulebook.stock().phrases }
}

fn put_list(staff: Staff<Text>, request: Request, body: http.Later<StockList>) -> Response {
  access.permit(staff, :configure)
  new = body.read()
  database.write(request, staff, (state, tx) => {
    state.rulebook.put_stock_phrases(new.phrases, tx.now)
    http.empty(204)
  })
}
