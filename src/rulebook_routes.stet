// The routes by which staff read and edit the rulebook.
import error
import json { Json }
import server/http { Request, Response, Staff }
import server/verbs { Verbs }
import ./access
import ./listing { Description }
import ./spelling { readable }
import ./state { database }
import ./tables { SpellingTable }

pub fn add_routes(edit router: http.Router<Text>) {
  router.read("GET /tables", list_tables)
  router.read("GET /tables/:name", show_table)
  router.with(
    http.Options { max_body: 2 << 20 },
    // allow(mass-assignment): an admin supplies the whole table.
    group => group.write("PUT /tables/:name", put_table),
  )
  router.write("DELETE /tables/:name", remove_table)
  router.read("POST /normalize", normalize)
}

type TableName = Text where 1 <= it.size <= 100

data TableNames is Json { names: List<Text> }

fn list_tables(staff: Staff<Text>) -> TableNames {
  access.permit(staff, :screen)
  TableNames { names: database.state().rulebook.spelling_tables.all().keys() }
}

fn show_table(staff: Staff<Text>, name: TableName) -> SpellingTable {
  access.permit(staff, :screen)
  error.found(database.state().rulebook.spelling_tables.get(name))
}

fn put_table(
  staff: Staff<Text>,
  request: Request,
  name: TableName,
  new: SpellingTable,
) -> Response {
  access.permit(staff, :configure)
  database.write(request, staff, (state, _) => {
    state.rulebook.put_table(name, new)
    http.empty(204)
  })
}

fn remove_table(staff: Staff<Text>, request: Request, name: TableName) -> Response {
  access.permit(staff, :configure)
  database.write(request, staff, (state, _) => {
    state.rulebook.remove_table(name)
    http.empty(204)
  })
}

data Sample is Json { text: Description }
data Normalized is Json { normalized: Text }

// Lets staff try out their tables.
fn normalize(staff: Staff<Text>, sample: Sample) -> Normalized {
  access.permit(staff, :screen)
  Normalized {
    normalized: readable(database.state().rulebook.normalizer().letters_of(sample.text)),
  }
}
