// Who may do what. Handlers look inside listings only through these functions, and don't test the
// caller themselves.

import error
import server/http
import server/private_rows { Private }
import server/saved_state { Tx }
import ./exceptions { Exception }
import ./listing { Listing, Status }
import ./roles { Duty, Role, role_of }
import ./state { State }

// Who is asking.
pub check Viewer { pub readonly id: Text, role: Role }

pub fn viewer_for(caller: http.SignedIn<Text>) -> Viewer {
  claim result.id == caller.id and result.role.rank == caller.role

  Viewer { id: caller.id, role: role_of(caller.role) }
}

pub fn viewer_for_staff(staff: http.Staff<Text>) -> Viewer {
  viewer_for(http.caller_of_staff(staff))
}

// Who a change is for, which a handler can't set.
pub fn writer_for(tx: Tx) -> Viewer {
  claim result.id == tx.user_id and result.role.rank == tx.role

  Viewer { id: tx.user_id, role: role_of(tx.role) }
}

// `http.Staff` lets in every role but a seller, so a staff route also has to ask for its duty.
pub fn Viewer.permit(self, duty: Duty) {
  if not @role.has_duty(duty) { fail error.forbidden(code: "not_allowed") }
}

// A reviewer is told who made each decision, and which rejection a listing resembles.
pub type Audience = seller | reviewer

// Staff can sell too, and on their own listings they're sellers like any other.
pub fn Viewer.audience_for(self, seller: Str) -> Audience {
  if @role is :seller or @id == seller { :seller } else { :reviewer }
}

// If there's no record of who won an exception, it may be the viewer's own.
pub fn exception_audience(state: State, viewer: Viewer, exception: Exception) -> Audience {
  if exception.seller is some(seller) { return viewer.audience_for(seller) }
  stored = state.listings.get(exception.listing) else return :seller
  viewer.audience_for(stored.owner)
}

fn Viewer.may_review(self, status: Status) -> Bool {
  @role.has_duty(:screen) or (@role.has_duty(:authenticate) and status is :referred)
}

pub fn Viewer.permit_queue(self, status: Status) {
  if not @may_review(status) { fail error.forbidden(code: "not_allowed") }
}

// Returns none if the viewer may not see this listing. Lists call this for each row.
pub fn read_listing(viewer: Viewer, stored: Private<Listing>) -> Listing? {
  claim if result is not none and viewer.role is :seller { stored.owner == viewer.id }

  found = try stored.read(private_rows.read_as(stored.owner))
  if stored.owner == viewer.id or viewer.may_review(found.status) { found } else { none }
}

// Returns a listing and its seller. One that the viewer may not see gets 404, as if it didn't
// exist.
pub fn find_listing(state: State, viewer: Viewer, id: Str) -> (Text, Listing) {
  stored = error.found(state.listings.get(id))
  (stored.owner, error.found(read_listing(viewer, stored)))
}

pub fn find_own_listing(state: State, viewer: Viewer, id: Str) -> Listing {
  stored = error.found(state.listings.get(id))
  found = error.found(read_listing(viewer, stored))
  if stored.owner != viewer.id {
    fail error.forbidden("only its seller may", code: "not_allowed")
  }

  found
}

// Returns another member's listing and its seller, for a viewer who has that duty.
pub fn find_to_review(state: State, viewer: Viewer, id: Str, duty: Duty) -> (Text, Listing) {
  viewer.permit(duty)
  stored = error.found(state.listings.get(id))
  found = error.found(read_listing(viewer, stored))
  if stored.owner == viewer.id {
    fail error.forbidden("nobody decides about their own listing", code: "own_listing")
  }

  (stored.owner, found)
}
