// These tests break each rule in `State.rules` on purpose, in the same order. The routes never do,
// so nothing else would notice if a rule were weakened or removed.
import ./exceptions { Scope }
import ./flags { Flag, Likeness, Reason, TermFound }
import ./listing { Decision, Outcome, Phrase, Wording }
import ./terms { TermKind }

// Returns whether the rules let `user_id` make this edit to `before`.
fn is_allowed(before: State, user_id: Str, role: Role, make_edit: fn(edit State)) -> Bool {
  var after = copy before, tx = saved_state.fake_tx(user_id, Moment.epoch(), role.rank)
  make_edit(edit after)
  saved_state.run_rules(before, after, edit tx)
  tx.broken_rule is none
}

fn book() -> Listing { Listing(Wording { title: "本" }, [], Moment.epoch()) }

fn ivory(kind: TermKind = :prohibited) -> Reason {
  :term(TermFound { id: "ivory", text: "象牙", kind })
}

fn tobacco() -> Reason {
  :term(TermFound { id: "tobacco", text: "タバコ", kind: :prohibited })
}

fn flagged(status: Status, title: Str = "象牙", kind: TermKind = :prohibited) -> Listing {
  flag = Flag { reason: ivory(kind), in_title: [], in_description: [] }
  Listing { ..book(), wording: Wording { title }, status, flags: [flag] }
}

// Ann's flagged listing.
fn row(status: Status, title: Str = "象牙", owner: Str = "ann") -> Private<Listing> {
  Private(owner, flagged(status, title))
}

fn decided(
  staff: Str,
  verdict: Verdict,
  status: Status,
  kind: TermKind = :prohibited,
) -> Private<Listing> {
  decision = Decision { verdict, note: "", staff, at: Moment.epoch() }
  Private("ann", Listing { ..flagged(status, kind: kind), decisions: [decision] })
}

fn appealed(phrase: Phrase?, reason: Reason = ivory(), title: Str = "象牙") -> Listing {
  appeal = Appeal { reason, phrase, statement: "", at: Moment.epoch() }
  Listing { ..flagged(:held, title), open_appeal: appeal }
}

// The listing with its open appeal closed, and nothing else changed.
fn after_ruling(
  appealed: Listing,
  staff: Str,
  outcome: Outcome,
  overturn: Bool = false,
) -> Listing {
  appeal = appealed.open_appeal else panic("it has no appeal")
  ruling = Ruling { outcome, note: "", staff, at: Moment.epoch(), overturn }
  Listing { ..appealed, open_appeal: none, closed_appeals: [(appeal, ruling)] }
}

fn may_change(user_id: Str, role: Role, was: Private<Listing>?, now: Private<Listing>?) -> Bool {
  var before = State {}
  if was is some(stored) { before.listings.put("1", stored) }
  is_allowed(before, user_id, role, state => {
    if now is some(stored) { state.listings.put("1", stored) } else { state.listings.remove("1") }
  })
}

// Screening

test "a rejected listing is remembered" {
  status = each(Status.rejected, Status.counterfeit)
  expect not may_change("sato", :screener, row(:held), row(status))
  expect not may_change("sato", :screener, row(:held), decided("sato", :reject, :rejected))
  expect not may_change(
    "abe",
    :authenticator,
    row(:referred),
    decided("abe", :counterfeit, :counterfeit),
  )

  var before = State {}
  before.rulebook.start_with([], Moment.epoch())
  before.save_reviewed("1", "ann", Listing { ..book(), status })
  expect not is_allowed(before, "sato", :admin, state => state.rulebook.lift_rejection("1"))
}

test "a rejection keeps its listing's words, and stands while an authenticator looks again" {
  var before = State {}
  before.rulebook.start_with([], Moment.epoch())
  before.save_reviewed("1", "ann", flagged(:counterfeit))
  before.save_reviewed("1", "ann", flagged(each(Status.counterfeit, Status.referred)))
  before.save_reviewed("2", "ann", book())
  for id in ["1", "2", "3"] {
    expect not is_allowed(
      before,
      "sato",
      :admin,
      state => state.rulebook.add_rejection(id, book().wording),
    )
  }

  expect not is_allowed(before, "sato", :admin, state => state.rulebook.lift_rejection("1"))
}

test "a rejection can't be lifted or reworded as its listing is withdrawn, or afterwards" {
  var before = State {}
  before.rulebook.start_with([], Moment.epoch())
  before.save_reviewed("1", "ann", flagged(each(Status.rejected, Status.counterfeit)))
  role = each(Role.all)
  expect is_allowed(before, "ann", role, state => state.listings.remove("1"))
  expect not is_allowed(before, "ann", role, state => {
    state.listings.remove("1")
    state.rulebook.lift_rejection("1")
  })

  before.listings.remove("1")
  expect not is_allowed(before, "ann", role, state => state.rulebook.lift_rejection("1"))
  expect not is_allowed(before, "ann", role, state => {
    state.rulebook.add_rejection("1", book().wording)
  })
}

// Review

test "flagged words are published only by other staff" {
  expect may_change("sato", :screener, row(:held), decided("sato", :pass, :published))
  expect not may_change("bo", :seller, row(:held), decided("bo", :pass, :published))
  expect not may_change("bo", :seller, row(:held), row(:published))
  expect not may_change("ann", :screener, row(:held), row(:published))
  expect not may_change("ann", :seller, none, row(:published))
  expect not may_change("ann", :seller, row(:published), row(:published, "本象牙"))
}

test "whatever their role, a seller decides nothing, and can't escape a referral or a rejection" {
  role = each(Role.all)
  expect not may_change("ann", role, row(:held), row(:referred))
  expect not may_change("ann", role, row(:held), decided("ann", :genuine, :held))
  for status in [Status.referred, :rejected, :counterfeit] {
    expect may_change("ann", role, row(status), none) == (status is not :referred)
    expect not may_change("ann", role, row(status), row(:held))
    expect not may_change("ann", role, row(status), Private("ann", book()))
  }
}

test "a screener only publishes by a pass in their own name, and never a rejected listing" {
  expect not may_change("sato", :screener, row(:held), row(:published))
  expect not may_change("sato", :screener, row(:held), decided("ito", :pass, :published))
  expect not may_change("sato", :screener, row(:held), decided("sato", :refer, :published))
  settled = row(each(Status.rejected, Status.counterfeit))
  expect not may_change("sato", :screener, settled, decided("sato", :pass, :published))
  unflagged = Private("ann", Listing { ..flagged(each(Status.held, Status.published)), flags: [] })
  expect not may_change("sato", :screener, row(:held), unflagged)
}

test "only another screener takes down a published listing, and only by referring or rejecting it" {
  (staff, role) = (each("sato", "ann"), each(Role.all))
  (verdict, status) = (each(Verdict.all), each(Status.all.filter(other => other != :published)))
  decision = Decision { verdict, note: "", staff, at: Moment.epoch() }
  var before = State {}
  before.rulebook.start_with([], Moment.epoch())
  before.save_reviewed("1", "ann", book())
  allowed = is_allowed(before, staff, role, state => {
    state.save_reviewed("1", "ann", Listing { ..book(), status, decisions: [decision] })
  })

  is_stopped = (verdict, status) is (:refer, :referred) | (:reject, :rejected)
  expect allowed == (staff == "sato" and role is :screener | :admin and is_stopped)
}

test "an authenticator only publishes a referred listing, whose flags are all brands" {
  status =
    each(Status.held, Status.needs_correction, Status.referred, Status.rejected, Status.counterfeit)
  (verdict, kind) = (each(Verdict.pass, Verdict.genuine), each(TermKind.all))
  was = Private("ann", flagged(status, kind: kind))
  expect may_change("abe", :authenticator, was, decided("abe", verdict, :published, kind))
    == (status is :referred and verdict is :genuine and kind is :brand)
}

test "a finding of genuine is the only verdict that changes the flags, and goes by the new ones" {
  brand = Private("ann", flagged(:referred, kind: :brand))
  expect may_change("abe", :authenticator, brand, decided("abe", :genuine, :held))
  expect not may_change("abe", :authenticator, brand, decided("abe", :genuine, :published))
  expect not may_change("sato", :screener, row(:held), decided("sato", :pass, :published, :brand))
  expect not may_change("sato", :screener, row(:held), decided("sato", :refer, :referred, :brand))
}

test "only an authenticator settles a referral" {
  expect may_change("abe", :authenticator, row(:referred), decided("abe", :genuine, :held))
  expect not may_change("sato", :screener, row(:referred), decided("sato", :genuine, :held))
  expect not may_change("sato", each(Role.screener, Role.admin), row(:referred), row(:published))
  expect not may_change("ann", :seller, row(:referred), none)
}

test "no appeal is upheld during a referral" {
  (was, outcome) = (Listing { ..appealed("象牙色"), status: each(Status.all) }, each(Outcome.all))
  now = after_ruling(was, "sato", outcome)
  expect may_change("sato", :screener, Private("ann", was), Private("ann", now))
    == (was.status is not :referred or outcome is :denied)
}

test "a listing stays rejected until another screener upholds an appeal, and says to overturn that" {
  (staff, outcome, overturn) = (each("sato", "ann"), each(Outcome.all), each(false, true))
  status = each(Status.all.filter(other => other != :rejected))
  was = Listing { ..appealed("象牙色"), status: :rejected }
  now = Listing { ..after_ruling(was, staff, outcome, overturn), status, flags: [] }
  expect may_change(staff, :screener, Private("ann", was), Private("ann", now))
    == (staff == "sato" and outcome is :upheld and overturn and status is :published)
}

// Appeals

test "no verdict, or anything else that staff do, drops an appeal without a ruling" {
  (role, status) = (each(Role.screener, Role.admin, Role.authenticator), each(Status.all))
  var before = State {}, open = Listing { ..appealed("象牙色"), status }
  before.rulebook.start_with([], Moment.epoch())
  before.save_reviewed("1", "ann", open)
  given = each([none] + Verdict.all.map(verdict => some(verdict)))
  if given is some(verdict) {
    open.decide(Decision { verdict, note: "", staff: "sato", at: Moment.epoch() }) catch _ {
      return
    }
  } else {
    open.version += 1
  }

  expect is_allowed(before, "sato", role, state => state.save_reviewed("1", "ann", open))
    == role.has_duty(given?.duty else :screen)
  dropped = Listing { ..open, open_appeal: none }
  expect not is_allowed(before, "sato", role, state => state.save_reviewed("1", "ann", dropped))
}

test "an appeal ends by another screener's ruling in their own name" {
  open = appealed("象牙色")
  (was, now) = (Private("ann", open), Private("ann", after_ruling(open, "sato", each(Outcome.all))))
  expect may_change("sato", :screener, was, now)
  expect not may_change("ito", :screener, was, now)
    and not may_change("sato", :authenticator, was, now)
  expect not may_change("ann", :screener, was, Private("ann", after_ruling(open, "ann", :denied)))
}

test "a seller only ends their appeal by editing or withdrawing the listing" {
  open = Private("ann", appealed("象牙色"))
  expect may_change("ann", :seller, open, row(:held, "本象牙"))
    and may_change("ann", :seller, open, none)
  for status in [Status.published, :needs_correction, :referred, :rejected, :counterfeit] {
    expect not may_change(
      "ann",
      :seller,
      Private("ann", Listing { ..appealed("象牙色"), status }),
      row(status),
    )
  }
}

test "an appeal is its seller's, about one of its flags, and can't be altered" {
  open = Private("ann", appealed("象牙色"))
  expect may_change("ann", :seller, row(:held), open)
  expect not may_change("sato", :screener, row(:held), open)
  expect not may_change("ann", :seller, row(:held), Private("ann", appealed(none, tobacco())))
  expect not may_change("ann", :seller, open, Private("ann", appealed("象牙色", title: "本象牙")))
  expect not may_change(each("ann", "sato"), :screener, open, Private("ann", appealed("象牙の")))
}

// A ruling on Ann's appeal, and the exception that's granted with it. The defaults are a fair one.
data Grant {
  staff: Text = "sato",
  role: Role = :screener,
  outcome: Outcome? = :upheld,
  asked: Phrase? = "象牙色",
  reason: Reason = ivory(),
  scope: Scope = :phrase("象牙色"),
  seller: Text? = "ann",
}

fn may_grant(grant: Grant) -> Bool {
  Grant { staff, role, outcome, asked, reason, scope, seller } = grant
  at = Moment.epoch()
  var before = State {}, ruled = appealed(asked)
  before.rulebook.start_with([], at)
  _ = before.rulebook.add_term("ivory", "象牙", :prohibited)
  _ = before.rulebook.add_term("tobacco", "タバコ", :prohibited)
  before.listings.put("1", Private("ann", ruled))
  if outcome is some(given) {
    _ = ruled.close_appeal(Ruling { outcome: given, note: "", staff, at })
  }

  is_allowed(before, staff, role, state => {
    state.listings.put("1", Private("ann", ruled))
    state.rulebook.grant("new", Exception { reason, scope, listing: "1", staff, at, seller })
  })
}

test "an exception only comes from an appeal that another screener upholds" {
  expect may_grant(Grant {})
  expect not may_grant(Grant { outcome: :denied }) and not may_grant(Grant { outcome: none })
  expect not may_grant(Grant { staff: "ann" })
  expect not may_grant(Grant { role: each(Role.seller, Role.authenticator) })
}

test "an exception is for the very term and phrase that were appealed" {
  whole = Scope.wording(Wording { title: "象牙" })
  expect may_grant(Grant { asked: none, scope: whole })
  expect not may_grant(Grant { reason: tobacco() })
  expect not may_grant(Grant { scope: each(Scope.phrase("象牙の"), whole) })
  expect not may_grant(Grant { asked: none })
  expect not may_grant(Grant { asked: none, scope: :wording(Wording { title: "本象牙" }) })
}

test "an exception records the seller who won it" {
  expect not may_grant(Grant { seller: "bo" }) and not may_grant(Grant { seller: none })
}

test "an exception is against the rejected words that were flagged" {
  (at, shirt, forgery) = (Moment.epoch(), Wording { title: "シャツ" }, Wording { title: "免許証" })
  digest = each(some(shirt.digest()), some(forgery.digest()), none)
  reason = Reason.resemblance(Likeness { listing: "2", percent: 76, digest })
  var before = State {}, open = appealed(none, reason)
  before.rulebook.start_with([], at)
  before.listings.put("1", Private("ann", open))
  before.rulebook.add_rejection("2", forgery)
  scope = Scope.wording(open.wording)
  allowed = is_allowed(before, "sato", :screener, state => {
    state.listings.put("1", Private("ann", after_ruling(open, "sato", :upheld)))
    exception = Exception { reason, scope, listing: "1", staff: "sato", at, seller: "ann" }
    rulebook.add_unchecked(edit state.rulebook, exception)
  })

  expect allowed == (digest == some(forgery.digest()))
}

// Selling

test "only its seller writes or removes a listing" {
  (was, now) = each<(Private<Listing>?, Private<Listing>?)>(
    (none, some(row(:held))),
    (some(row(:held)), some(row(:held, "本象牙"))),
    (some(row(:held)), none),
  )
  expect may_change("ann", :seller, was, now) and not may_change("bo", :admin, was, now)
  expect not may_change(each("ann", "bo"), :seller, row(:held), row(:held, owner: "bo"))
}

test "only its seller withdraws a listing, with any appeal, and not while it's referred" {
  (user, role, status) = (each("ann", "bo"), each(Role.all), each(Status.all))
  was = Listing { ..each(flagged(status), appealed("象牙色")), status }
  expect may_change(user, role, Private("ann", was), none)
    == (user == "ann" and status is not :referred)
}

test "a seller who keeps a published listing's words changes nothing, unless they file an appeal" {
  (plain, open) = (flagged(:published), Listing { ..appealed("象牙色"), status: :published })
  expect may_change(
    "ann",
    :seller,
    Private("ann", plain),
    Private("ann", Listing { ..open, version: 2 }),
  )
  was = each(plain, open)
  for now in [
    Listing { ..was, version: 2 },
    Listing { ..was, flags: [] },
    Listing { ..was, status: :held },
    flagged(:held),
  ] {
    expect not may_change("ann", :seller, Private("ann", was), Private("ann", now))
  }
}

test "a seller has at most 5,000 listings" {
  count = each(5_000, 5_001)
  allowed = is_allowed(State {}, "ann", :seller, state => {
    for number in 0..count { state.listings.put("{number}", Private("ann", book())) }
  })

  expect allowed == (count == 5_000)
}
