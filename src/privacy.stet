// Proves what a seller's requests about one listing can't reveal. Nothing calls this code.
import error
import server/http { SignedIn }
import server/private_rows { Private }
import ./access { Viewer }
import ./listing { Listing, Wording }
import ./roles { Role }
import ./selling { NewAppeal }
import ./state { State }
import ./views { ListingView, view }

// Each request in selling.stet. Add a case for each new one.
pub type Ask = submit(Wording) | show | reword(Wording) | withdraw | appeal(NewAppeal)

type Outcome = replied(ListingView?) | refused(error.Error)

fn reply_to(edit state: State, viewer: Viewer, id: Str, ask: Ask, now: Moment) -> ListingView? {
  match ask {
    :submit(wording) => selling.submit(edit state, viewer, id, wording, now)
    :show => selling.show(state, viewer, id)
    :reword(wording) => selling.reword(edit state, viewer, id, wording)
    :appeal(new) => selling.appeal(edit state, viewer, id, new, now)
    :withdraw => {
      selling.withdraw(edit state, viewer, id)
      none
    }
  }
}

fn outcome_of(edit state: State, viewer: Viewer, id: Str, ask: Ask, now: Moment) -> Outcome {
  :replied(reply_to(edit state, viewer, id, ask, now) catch refusal { return :refused(refusal) })
}

// Adding, changing or removing someone else's listing, with its appeals and decisions, makes no
// difference to a seller's reply or refusal. The rulebook stays as it is, since screening is meant
// to depend on its rejections and exceptions.
pub fn another_listing_changes_no_reply(
  edit state: State,
  caller: SignedIn<Text>,
  id: Str,
  ask: Ask,
  now: Moment,
  hidden_id: Str,
  other: Private<Listing>?,
) -> ProofOnly<Bool> fails nothing {
  claim result

  is_own =
    state.listings.get(hidden_id)?.owner == some(caller.id) or other?.owner == some(caller.id)
  if is_own or caller.role != Role.seller.rank { return proof_only(true) }

  viewer = access.viewer_for(caller)
  var unchanged = copy state

  // allow(lost-edit): each run gets a state of its own, and only the outcomes are compared.
  before = outcome_of(edit unchanged, viewer, id, ask, now)
  if other is some(row) {
    state.listings.put(hidden_id, row)
  } else {
    state.listings.remove(hidden_id)
  }

  after = outcome_of(edit state, viewer, id, ask, now)
  proof_only(identical(before, after))
}

// Whatever their role, a reply about a member's own listing is the seller's view of it, as it's
// saved.
pub fn own_reply_is_the_own_view(
  edit state: State,
  viewer: Viewer,
  id: Str,
  ask: Ask,
  now: Moment,
) -> ProofOnly<Bool> fails nothing {
  claim result

  reply = reply_to(edit state, viewer, id, ask, now) catch _ { return proof_only(true) }
  sent = reply else return proof_only(true)
  stored = state.listings.get(id) else return proof_only(false)
  if stored.owner != viewer.id { return proof_only(true) }
  own = access.read_listing(viewer, stored) else return proof_only(false)
  expected = view(viewer, id, viewer.id, own)
  proof_only(identical(sent, expected))
}
