// The tests that `State.rules` makes. They call none of the routes' helpers, since a slip in one
// would then be in its rule too.
part of state

// The rules have to see every seller's rows. main.stet keeps other code from using this.
fn opened(row: Private<Listing>?) -> read Listing? {
  stored = try row
  stored.read(private_rows.read_as(stored.owner))
}

fn status_of(row: Private<Listing>?) -> Status? { opened(row)?.status }

fn State.has_forgotten(self, id: Str) -> Bool {
  status_of(@listings.get(id)) is some(:rejected | :counterfeit)
    and not @rulebook.rejections.has(id)
}

// True also if there's no such row.
fn is_own(row: Private<Listing>?, tx: Tx) -> Bool { row is none or row?.owner == some(tx.user_id) }

// Whether the listing is still there, with the same seller and the same words.
fn changes_only_review(was: Private<Listing>?, now: Private<Listing>?) -> Bool {
  opened(was) is some(earlier)
    and opened(now) is some(later)
    and earlier.wording == later.wording
    and was?.owner == now?.owner
}

fn is_published_fairly(was: Private<Listing>?, now: Private<Listing>?, tx: Tx) -> Bool {
  later = opened(now) else return true
  if later.status is not :published or later.flags.is_empty() { return true }
  is_other_staff = tx.role != Role.seller.rank and not is_own(now, tx)
  changes_only_review(was, now) and (status_of(was) == some(:published) or is_other_staff)
}

fn is_screener(tx: Tx) -> Bool { tx.role == Role.screener.rank or tx.role == Role.admin.rank }

// Whatever their role, a seller only gets the status that their flags call for, records no
// decision, and can't get a listing out of a referral or a rejection. They may withdraw a rejected
// one, since `follows_listing` keeps its rejection.
fn is_open_to_seller(was: Private<Listing>?, now: Private<Listing>?) -> Bool {
  later = opened(now) else return status_of(was) != some(:referred)
  is_unmoved = changes_only_review(was, now) and status_of(was) == status_of(now)
  if status_of(was) is some(:referred | :rejected | :counterfeit) and not is_unmoved {
    return false
  }

  (is_unmoved or later.status == if later.flags.is_empty() { :published } else { :held })
    and later.decisions == (opened(was)?.decisions else [])
    and later.closed_appeals == (opened(was)?.closed_appeals else [])
}

// Whether a seller has kept a published listing's words, and yet changed something about it other
// than by filing an appeal.
fn disturbs_published(was: Private<Listing>?, now: Private<Listing>?, tx: Tx) -> Bool {
  earlier = opened(was) else return false
  later = opened(now) else return false
  if not is_own(was, tx) or earlier.status is not :published or earlier.wording != later.wording {
    return false
  }

  if earlier.open_appeal is none and later.open_appeal is some(appeal) {
    return later != Listing { ..earlier, open_appeal: appeal, version: later.version }
  }

  later != earlier
}

// The verdict that this change records in its caller's name.
fn new_verdict(earlier: Listing, later: Listing, tx: Tx) -> Verdict? {
  decision = try later.decisions.get(earlier.decisions.size)
  if decision.staff == tx.user_id { decision.verdict } else { none }
}

// The outcome of the ruling that this change records.
fn new_outcome(earlier: Listing, later: Listing) -> Outcome? {
  (_, ruling) = try later.closed_appeals.get(earlier.closed_appeals.size)
  ruling.outcome
}

// Whether this change is a screener's, and closes the open appeal by a ruling in their name.
fn rules_on_appeal(earlier: Listing, later: Listing, tx: Tx) -> Bool {
  (appeal, ruling) = later.closed_appeals.get(earlier.closed_appeals.size) else return false
  is_screener(tx)
    and (earlier.open_appeal == some(appeal) and later.open_appeal is none)
    and ruling.staff == tx.user_id
}

fn upholds_appeal(earlier: Listing, later: Listing, tx: Tx) -> Bool {
  rules_on_appeal(earlier, later, tx) and new_outcome(earlier, later) == some(:upheld)
}

// Whether this change upholds an appeal by a ruling that says to overturn the rejection.
fn overturns(earlier: Listing, later: Listing, tx: Tx) -> Bool {
  (_, ruling) = later.closed_appeals.get(earlier.closed_appeals.size) else return false
  upholds_appeal(earlier, later, tx) and ruling.overturn
}

// Whether a rejected listing has got any other status, without another screener saying so.
fn escapes_rejection(was: Private<Listing>?, now: Private<Listing>?, tx: Tx) -> Bool {
  opened(was) is some(earlier)
    and opened(now) is some(later)
    and (earlier.status is :rejected and later.status is not :rejected)
    and (is_own(was, tx) or not overturns(earlier, later, tx))
}

fn is_open_to_reviewer(was: Private<Listing>?, now: Private<Listing>?, tx: Tx) -> Bool {
  earlier = opened(was) else return false
  later = opened(now) else return false
  if upholds_appeal(earlier, later, tx) {
    cleared: Status = if earlier.status is :referred | :counterfeit {
      :referred
    } else if earlier.status is :rejected and not overturns(earlier, later, tx) {
      :rejected
    } else {
      :published
    }

    return later.status == if later.flags.is_empty() { cleared } else { earlier.status }
  }

  may_screen = is_screener(tx) and earlier.status is :held | :needs_correction
  may_stop = may_screen or (is_screener(tx) and earlier.status is :published)
  may_authenticate = tx.role == Role.authenticator.rank and earlier.status is :referred
  has_only_brands = later.flags.all(flag => flag.reason is :term(found) and found.kind is :brand)
  verdict = new_verdict(earlier, later, tx)
  (later.flags == earlier.flags or verdict == some(:genuine)) and match verdict {
    none => is_screener(tx) and later.status == earlier.status
    some(:pass) => may_screen and later.status is :published
    some(:request_correction) => may_screen and later.status is :needs_correction
    some(:refer) => may_stop and later.status is :referred
    some(:reject) => may_stop and later.status is :rejected
    some(:genuine) => may_authenticate
      and later.status == if has_only_brands { :published } else { :held }
    some(:counterfeit) => may_authenticate and later.status is :counterfeit
  }
}

// Whether it's for the very flag and phrase of the listing's open appeal, or else for its wording.
fn was_asked_for(exception: Exception, appealed: Listing) -> Bool {
  appeal = appealed.open_appeal else return false
  exception.reason == appeal.reason and match exception.scope {
    :phrase(phrase) => appeal.phrase == some(phrase)
    :wording(wording) => appeal.phrase is none and wording == appealed.wording
  }
}

// Only its seller opens an appeal, about a flag that the listing has. It ends when the words
// change.
fn is_appealed_fairly(was: Private<Listing>?, now: Private<Listing>?, tx: Tx) -> Bool {
  appeal = opened(now)?.open_appeal else return true
  earlier = opened(was) else return false
  is_filed = earlier.open_appeal is none
    and is_own(was, tx)
    and earlier.flags.any(flag => flag.reason == appeal.reason)
  changes_only_review(was, now) and (earlier.open_appeal == some(appeal) or is_filed)
}

fn upholds_during_referral(was: Private<Listing>?, now: Private<Listing>?) -> Bool {
  opened(was) is some(earlier)
    and opened(now) is some(later)
    and earlier.status is :referred
    and new_outcome(earlier, later) == some(:upheld)
}

// Whether an open appeal has gone with no ruling, and its seller hasn't edited or withdrawn the
// listing. An edit may keep the same words, so it's known by the fresh status that it leaves.
fn drops_appeal(was: Private<Listing>?, now: Private<Listing>?, tx: Tx) -> Bool {
  earlier = opened(was) else return false
  if earlier.open_appeal is none or earlier.open_appeal == opened(now)?.open_appeal { return false }
  may_withdraw = is_own(was, tx) and earlier.status is not :referred
  later = opened(now) else return not may_withdraw
  may_edit = is_own(was, tx) and earlier.status is :published | :held | :needs_correction
  is_edited = may_edit and later.status == if later.flags.is_empty() { :published } else { :held }
  not is_edited and not rules_on_appeal(earlier, later, tx)
}

// `was` and `now` are the listing that the exception names.
fn was_won(exception: Exception, was: Private<Listing>?, now: Private<Listing>?, tx: Tx) -> Bool {
  opened(was) is some(earlier)
    and opened(now) is some(later)
    and upholds_appeal(earlier, later, tx)
    and not is_own(was, tx)
    and was_asked_for(exception, earlier)
    and exception.seller == was?.owner
}

// Whether it would excuse a likeness to any words but those that its flag was about.
fn is_against_other_words(exception: Exception, book: Rulebook) -> Bool {
  :resemblance(likeness) = exception.reason else return false
  rejection = book.rejections.get(likeness.listing) else return true
  digest = likeness.digest else return not rejection.predates_digests
  digest != rejection.wording.digest()
}

// A rejection takes its words from a rejected listing, and stands until that's cleared. That
// includes a counterfeit that has been referred again, and a listing that has been withdrawn.
fn follows_listing(was: Wording?, now: Wording?, row: Private<Listing>?) -> Bool {
  was == now or match status_of(row) {
    some(:rejected | :counterfeit) => now == opened(row)?.wording
    some(:published | :held | :needs_correction) => now is none
    some(:referred) | none => false
  }
}
