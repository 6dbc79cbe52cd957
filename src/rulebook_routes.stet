// The routes by which staff read and edit the rulebook.
import error
import json { Json }
import server/http { Created, Reply, Request, Response, Staff }
import server/jobs
import server/verbs { Verbs }
import ./access
import ./listing { Description }
import ./pages { Page, Wanted }
import ./rulebook
import ./spelling { Normalizer }
import ./state { database }
import ./tables { SpellingTable }
import ./terms { Term, TermKind, TermText }

pub fn add_routes(edit router: http.Router<Text>) {
  router.read("GET /tables", list_tables)
  router.read("GET /tables/:name", show_table)
  router.with(
    http.Options { max_body: 2 << 20, cpu: rulebook.time_to_rebuild },
    // allow(mass-assignment): an admin supplies the whole table.
    group => group.write("PUT /tables/:name", put_table),
  )
  router.with(
    http.Options { cpu: rulebook.time_to_rebuild },
    group => group.write("DELETE /tables/:name", remove_table),
  )
  router.read("POST /normalize", normalize)
  router.background(
    () => jobs.when_due(
      database,
      state => state.rulebook.refresh.times(it => it.due),
      (state, _, _) => state.rulebook.continue_refresh(),
    )
  )

  router.read("GET /terms", list_terms)
  router.write("POST /terms", add_term)
  router.write("DELETE /terms/:id", remove_term)
}

type TableName = Text where 1 <= it.size <= 100

data TableNames is Json { names: List<Text> }

fn list_tables(staff: Staff<Text>) -> TableNames {
  access.viewer_for_staff(staff).permit(:screen)
  TableNames { names: database.state().rulebook.spelling_tables.all().keys() }
}

fn show_table(staff: Staff<Text>, name: TableName) -> SpellingTable {
  access.viewer_for_staff(staff).permit(:screen)
  error.found(database.state().rulebook.spelling_tables.get(name))
}

fn put_table(
  staff: Staff<Text>,
  request: Request,
  name: TableName,
  new: SpellingTable,
) -> Response {
  access.viewer_for_staff(staff).permit(:configure)
  database.write(request, staff, (state, tx) => {
    state.rulebook.put_table(name, new, tx.now)
    http.empty(204)
  })
}

fn remove_table(staff: Staff<Text>, request: Request, name: TableName) -> Response {
  access.viewer_for_staff(staff).permit(:configure)
  database.write(request, staff, (state, tx) => {
    state.rulebook.remove_table(name, tx.now)
    http.empty(204)
  })
}

data Sample is Json { text: Description }
data Normalized is Json { normalized: Text }

// Lets staff try out their tables.
fn normalize(staff: Staff<Text>, sample: Sample) -> Normalized {
  access.viewer_for_staff(staff).permit(:screen)
  normalizer = database.state().rulebook.normalizer()
  Normalized { normalized: normalizer.readable(normalizer.letters_of(sample.text)) }
}

data NewTerm is Json { text: TermText, kind: TermKind }
data TermView is Json { id: Text, text: Text, kind: TermKind, normalized: Text }

fn term_view(normalizer: Normalizer, id: Str, term: Term) -> TermView {
  TermView { id, text: term.text, kind: term.kind, normalized: normalizer.readable(term.letters) }
}

fn list_terms(staff: Staff<Text>, request: Request, wanted: Wanted) -> Page<TermView> {
  access.viewer_for_staff(staff).permit(:screen)
  database.read(request, state => {
    normalizer = state.rulebook.normalizer()
    rows = state.rulebook.terms.all()
    Page(rows.page(wanted.from, wanted.limit, (id, term) => term_view(normalizer, id, term)))
  })
}

fn add_term(staff: Staff<Text>, request: Request, new: NewTerm) -> Response {
  access.viewer_for_staff(staff).permit(:configure)
  database.write(request, staff, (state, tx) => {
    id = tx.new_id()
    term = state.rulebook.add_term(id, new.text, new.kind)
    Created(term_view(state.rulebook.normalizer(), id, term)).respond()
  })
}

fn remove_term(staff: Staff<Text>, request: Request, id: Str) -> Response {
  access.viewer_for_staff(staff).permit(:configure)
  database.write(request, staff, (state, _) => {
    state.rulebook.remove_term(id)
    http.empty(204)
  })
}
