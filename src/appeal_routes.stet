// The routes for appealing a flag, ruling on appeals, and managing the exceptions that they win.
import error
import json { Json }
import server/http { Created, Reply, Request, Response, SignedIn, Staff }
import server/private_rows { Private }
import server/verbs { Verbs }
import ./access
import ./exceptions { Exception, Scope }
import ./flags { Reason }
import ./listing { Appeal, Note, Outcome, Phrase, Ruling, Wording }
import ./pages { Page, Wanted }
import ./screening { screen }
import ./spelling { Normalizer }
import ./state { database }
import ./views { ExceptionView, Summary, exception_view, summary, view }

pub fn add_routes(edit router: http.Router<Text>) {
  router.write("POST /listings/:id/appeals", file_appeal)
  router.read("GET /appeals", list_appealed)
  router.write("POST /listings/:id/rulings", rule)
  router.read("GET /exceptions", list_exceptions)
  router.write("DELETE /exceptions/:id", revoke)
}

// `flag` is a position in that version's flags.
data NewAppeal is Json { version: Int, flag: Int, phrase: Phrase?, statement: Note = "" }

fn file_appeal(caller: SignedIn<Text>, request: Request, id: Str, new: NewAppeal) -> Response {
  database.write(request, caller, (state, tx) => {
    viewer = access.writer_for(tx)
    var own = access.find_own_listing(state, viewer, id)
    own.check_version(new.version)
    flag = error.check_field("flag", own.flags.get(new.flag), "isn't one of the listing's flags")
    reason = copy flag.reason
    if new.phrase is some(phrase) {
      check_phrase(state.rulebook.normalizer(), own.wording, reason, phrase)
    }

    own.appeal(Appeal { reason, phrase: new.phrase, statement: new.statement, at: tx.now })
    state.listings.put(id, Private(viewer.id, own))
    Created(view(viewer, id, viewer.id, own)).respond()
  })
}

// A seller can only ask to have words excused that they really used.
fn check_phrase(normalizer: Normalizer, wording: Wording, reason: Reason, phrase: Phrase) {
  :term(found) = reason else fail bad_phrase("can only be given for a restricted term")
  if not Scope.phrase(phrase).shelters_any(normalizer, wording, found.text) {
    fail bad_phrase("must be words from the listing that hold the flagged term, and more than it")
  }
}

fn bad_phrase(why: Literal) -> error.Error {
  error.with_field(error.bad_request("{why}", code: "bad_phrase"), "phrase")
}

// The listings that have an open appeal, longest waiting first.
fn list_appealed(staff: Staff<Text>, request: Request, wanted: Wanted) -> Page<Summary> {
  database.read(request, state => {
    viewer = access.viewer_for(http.caller_of_staff(staff))
    viewer.permit(:screen)
    rows = state.listings.all_by(it => it.appealed_at)
    Page(rows.page(wanted.from, wanted.limit, (id, stored) => {
      summary(id, try access.read_listing(viewer, stored))
    }))
  })
}

data NewRuling is Json { version: Int, outcome: Outcome, note: Note = "" }

fn rule(staff: Staff<Text>, request: Request, id: Str, new: NewRuling) -> Response {
  database.write(request, staff, (state, tx) => {
    viewer = access.writer_for(tx)
    (seller, found) = access.find_to_review(state, viewer, id, :screen)
    var ruled = copy found
    ruling = Ruling { outcome: new.outcome, note: new.note, staff: viewer.id, at: tx.now }
    appeal = ruled.close_appeal(new.version, ruling)
    if new.outcome is :upheld {
      scope: Scope = if appeal.phrase is some(phrase) {
        :phrase(phrase)
      } else {
        :wording(ruled.wording)
      }

      exception = Exception {
        reason: appeal.reason,
        scope,
        listing: id,
        staff: viewer.id,
        at: tx.now,
      }

      state.rulebook.grant(tx.new_id(), exception)
      ruled.rescreen(screen(state.rulebook, ruled.wording, own_id: id))
    }

    state.save_reviewed(id, seller, ruled)
    http.json_of(200, view(viewer, id, seller, ruled))
  })
}

fn list_exceptions(staff: Staff<Text>, request: Request, wanted: Wanted) -> Page<ExceptionView> {
  access.permit(staff, :screen)
  database.read(request, state => {
    Page(state.rulebook.exceptions.all()
      .page(wanted.from, wanted.limit, (id, exception) => { exception_view(id, exception) }))
  })
}

fn revoke(staff: Staff<Text>, request: Request, id: Str) -> Response {
  access.permit(staff, :screen)
  database.write(request, staff, (state, _) => {
    state.rulebook.revoke(id)
    http.empty(204)
  })
}
