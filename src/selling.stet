// What a seller's requests about one listing do, and what they're sent back. The handlers only pass
// their inputs on, so put any new logic here, where the proofs in privacy.stet cover it.
import error
import json { Json }
import server/private_rows { Private }
import ./access { Viewer }
import ./exceptions { Scope }
import ./flags { Reason }
import ./listing { Appeal, Listing, Note, Phrase, Wording }
import ./screening { screen }
import ./spelling { Normalizer }
import ./state { State }
import ./views { ListingView, view }

pub fn submit(
  edit state: State,
  viewer: Viewer,
  id: Str,
  wording: Wording,
  now: Moment,
) -> ListingView {
  new = Listing(wording, screen(state.rulebook, wording), now)
  state.listings.insert(id, Private(viewer.id, new))
  view(viewer, id, viewer.id, new)
}

pub fn show(state: State, viewer: Viewer, id: Str) -> ListingView {
  (seller, found) = access.find_listing(state, viewer, id)
  view(viewer, id, seller, found)
}

// Saving a published listing unchanged isn't an edit, or repeating it would make every verdict
// stale.
pub fn reword(edit state: State, viewer: Viewer, id: Str, wording: Wording) -> ListingView {
  claim if access.find_own_listing(old state, viewer, id) returns was
      and was.status is :published
      and was.wording == wording {
    succeeds and identical(state, old state)
  }

  var own = access.find_own_listing(state, viewer, id)
  if own.status is :published and own.wording == wording { return view(viewer, id, viewer.id, own) }
  own.reword(wording, screen(state.rulebook, wording))
  state.listings.put(id, Private(viewer.id, own))
  view(viewer, id, viewer.id, own)
}

// Any rejection stays in the rulebook, or its seller could list the same item again.
pub fn withdraw(edit state: State, viewer: Viewer, id: Str) {
  spec row = (old state).listings.row(id)
  claim succeeds
    == (row is some(stored)
      and stored.owner == viewer.id
      and access.read_listing(viewer, stored)?.status != some(:referred))
  claim if succeeds { state.listings.row(id) is none } else { identical(state, old state) }
  claim identical(state.rulebook, old state.rulebook)

  access.find_own_listing(state, viewer, id).check_withdrawable()
  state.listings.remove(id)
}

// `flag` is a position in that version's flags.
pub data NewAppeal is Json { version: Int, flag: Int, phrase: Phrase?, statement: Note = "" }

pub fn appeal(
  edit state: State,
  viewer: Viewer,
  id: Str,
  new: NewAppeal,
  now: Moment,
) -> ListingView {
  var own = access.find_own_listing(state, viewer, id)
  own.check_version(new.version)
  flag = error.check_field("flag", own.flags.get(new.flag), "isn't one of the listing's flags")
  reason = copy flag.reason
  if new.phrase is some(phrase) {
    check_phrase(state.rulebook.normalizer(), own.wording, reason, phrase)
  }

  own.appeal(Appeal { reason, phrase: new.phrase, statement: new.statement, at: now })
  state.listings.put(id, Private(viewer.id, own))
  view(viewer, id, viewer.id, own)
}

// A seller can only ask to have words excused that they really used.
fn check_phrase(normalizer: Normalizer, wording: Wording, reason: Reason, phrase: Phrase) {
  :term(found) = reason else fail bad_phrase("can only be given for a restricted term")
  if not Scope.phrase(phrase).shelters_any(normalizer, wording, found.text) {
    fail bad_phrase("must be words from the listing that hold the flagged term, and more than it")
  }
}

fn bad_phrase(why: Literal) -> error.Error {
  error.with_field(error.bad_request("{why}", code: "bad_phrase"), "phrase")
}
