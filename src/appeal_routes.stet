// The routes for appealing a flag.
import error
import json { Json }
import server/http { Created, Reply, Request, Response, SignedIn }
import server/private_rows { Private }
import server/verbs { Verbs }
import ./access
import ./exceptions
import ./flags { Reason }
import ./listing { Appeal, Note, Phrase, Wording }
import ./spelling { Normalizer }
import ./state { database }
import ./views { view }

pub fn add_routes(edit router: http.Router<Text>) {
  router.write("POST /listings/:id/appeals", file_appeal)
}

// `flag` is a position in that version's flags.
data NewAppeal is Json { version: Int, flag: Int, phrase: Phrase?, statement: Note = "" }

fn file_appeal(caller: SignedIn<Text>, request: Request, id: Str, new: NewAppeal) -> Response {
  database.write(request, caller, (state, tx) => {
    viewer = access.writer_for(tx)
    var own = access.find_own_listing(state, viewer, id)
    own.check_version(new.version)
    flag = error.check_field("flag", own.flags.get(new.flag), "isn't one of the listing's flags")
    reason = copy flag.reason
    if new.phrase is some(phrase) {
      check_phrase(state.rulebook.normalizer(), own.wording, reason, phrase)
    }

    own.appeal(Appeal { reason, phrase: new.phrase, statement: new.statement, at: tx.now })
    state.listings.put(id, Private(viewer.id, own))
    Created(view(viewer, id, own)).respond()
  })
}

// A seller can only ask to have words excused that they really used.
fn check_phrase(normalizer: Normalizer, wording: Wording, reason: Reason, phrase: Phrase) {
  :term(found) = reason else fail bad_phrase("can only be given for a restricted term")
  if not exceptions.Scope.phrase(phrase).shelters_any(normalizer, wording, found.text) {
    fail bad_phrase("must be words from the listing that hold the flagged term, and more than it")
  }
}

fn bad_phrase(why: Literal) -> error.Error {
  error.with_field(error.bad_request("{why}", code: "bad_phrase"), "phrase")
}
