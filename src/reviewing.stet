// What staff's verdicts and rulings do, and what they're sent back. As with selling.stet, the
// handlers only pass their inputs on.
import json { Json }
import server/saved_state { Tx }
import ./access { Viewer }
import ./exceptions { Exception }
import ./listing { Decision, Note, Outcome, Ruling, Verdict }
import ./screening { screen }
import ./state { State }
import ./views { ListingView, view }

pub data NewDecision is Json { version: Int, verdict: Verdict, note: Note = "" }

pub fn decide(
  edit state: State,
  viewer: Viewer,
  id: Str,
  new: NewDecision,
  now: Moment,
) -> ListingView {
  claim if succeeds {
    (old state).listings.row(id) is some(stored)
      and access.read_listing(viewer, stored)?.version == some(new.version)
  }

  (seller, found) = access.find_to_review(state, viewer, id, new.verdict.duty)
  found.check_version(new.version)
  var decided = copy found
  decision = Decision { verdict: new.verdict, note: new.note, staff: viewer.id, at: now }
  if new.verdict is :genuine {
    decided.find_genuine(decision, screen(state.rulebook, decided.wording, own_id: id))
  } else {
    decided.decide(decision)
  }

  state.save_reviewed(id, seller, decided)
  view(viewer, id, seller, decided)
}

pub data NewRuling is Json {
  version: Int,
  outcome: Outcome,
  note: Note = "",
  overturn: Bool = false,
}

// An upheld appeal wins an exception, and the listing is then screened again.
pub fn rule(
  edit state: State,
  viewer: Viewer,
  id: Str,
  new: NewRuling,
  edit tx: Tx,
) -> ListingView {
  (seller, found) = access.find_to_review(state, viewer, id, :screen)
  found.check_version(new.version)
  var ruled = copy found
  NewRuling { outcome, note, overturn, version: _ } = new
  appeal = ruled.close_appeal(Ruling { outcome, note, staff: viewer.id, at: tx.now, overturn })
  if outcome is :upheld {
    state.rulebook.grant(tx.new_id(), Exception {
      reason: appeal.reason,
      scope: exceptions.scope_asked_for(appeal, ruled.wording),
      listing: id,
      staff: viewer.id,
      at: tx.now,
      seller,
    })

    ruled.rescreen(screen(state.rulebook, ruled.wording, own_id: id), overturn)
  }

  state.save_reviewed(id, seller, ruled)
  view(viewer, id, seller, ruled)
}
