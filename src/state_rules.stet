// The tests that `State.rules` makes. They call none of the routes' helpers, since a slip in one
// would then be in its rule too.
part of state

// The rules have to see every seller's rows. main.stet keeps other code from using this.
fn opened(row: Private<Listing>?) -> read Listing? {
  stored = try row
  stored.read(private_rows.read_as(stored.owner))
}

fn status_of(row: Private<Listing>?) -> Status? { opened(row)?.status }

// If that listing is rejected or counterfeit, it's among the rejections.
fn State.remembers(self, id: Str) -> Bool {
  status_of(@listings.get(id)) is not some(:rejected | :counterfeit) or @rulebook.rejections.has(id)
}

// True also if there's no such row.
fn is_own(row: Private<Listing>?, tx: Tx) -> Bool { row is none or row?.owner == some(tx.user_id) }

// Whether the listing is still there, with the same seller and the same words.
fn changes_only_review(was: Private<Listing>?, now: Private<Listing>?) -> Bool {
  opened(was) is some(earlier)
    and opened(now) is some(later)
    and earlier.wording == later.wording
    and was?.owner == now?.owner
}

fn is_published_fairly(was: Private<Listing>?, now: Private<Listing>?, tx: Tx) -> Bool {
  later = opened(now) else return true
  if later.status is not :published or later.flags.is_empty() { return true }
  is_other_staff = tx.role != Role.seller.rank and not is_own(now, tx)
  changes_only_review(was, now) and (status_of(was) == some(:published) or is_other_staff)
}

fn is_screener(tx: Tx) -> Bool { tx.role == Role.screener.rank or tx.role == Role.admin.rank }

// Whatever their role, a seller only gets the status that their flags call for, records no
// decision, and can't get a listing out of a referral or a rejection. They may withdraw a rejected
// one, since `follows_listing` keeps its rejection.
fn is_open_to_seller(was: Private<Listing>?, now: Private<Listing>?) -> Bool {
  later = opened(now) else return status_of(was) != some(:referred)
  is_unmoved = changes_only_review(was, now) and status_of(was) == status_of(now)
  if status_of(was) is some(:referred | :rejected | :counterfeit) and not is_unmoved {
    return false
  }

  (is_unmoved or later.status == if later.flags.is_empty() { :published } else { :held })
    and later.decisions == (opened(was)?.decisions else [])
    and later.closed_appeals == (opened(was)?.closed_appeals else [])
}

// A seller who keeps a published listing's words changes nothing about it, unless they file an
// appeal.
fn leaves_published_alone(was: Private<Listing>?, now: Private<Listing>?, tx: Tx) -> Bool {
  earlier = opened(was) else return true
  later = opened(now) else return true
  if not is_own(was, tx) or earlier.status is not :published or earlier.wording != later.wording {
    return true
  }

  if earlier.open_appeal is none and later.open_appeal is some(appeal) {
    return later == Listing { ..earlier, open_appeal: appeal, version: later.version }
  }

  later == earlier
}

// The verdict that this change records in its caller's name.
fn new_verdict(earlier: Listing, later: Listing, tx: Tx) -> Verdict? {
  decision = try later.decisions.get(earlier.decisions.size)
  if decision.staff == tx.user_id { decision.verdict } else { none }
}

// The ruling that this change records, with the appeal that it's about.
fn new_ruling(earlier: Listing, later: Listing) -> (Appeal, Ruling)? {
  later.closed_appeals.get(earlier.closed_appeals.size)
}

// That ruling, if a screener gives it in their own name, and it closes the appeal that was open.
fn proper_ruling(earlier: Listing, later: Listing, tx: Tx) -> Ruling? {
  (appeal, ruling) = try new_ruling(earlier, later)
  closes_appeal = earlier.open_appeal == some(appeal) and later.open_appeal is none
  if is_screener(tx) and ruling.staff == tx.user_id and closes_appeal { ruling } else { none }
}

// A proper ruling that upholds the appeal.
fn upholding(earlier: Listing, later: Listing, tx: Tx) -> Ruling? {
  ruling = try proper_ruling(earlier, later, tx)
  if ruling.outcome is :upheld { ruling } else { none }
}

// A rejected listing only gets another status when another screener says to overturn that.
fn respects_rejection(was: Private<Listing>?, now: Private<Listing>?, tx: Tx) -> Bool {
  earlier = opened(was) else return true
  later = opened(now) else return true
  if earlier.status is not :rejected or later.status is :rejected { return true }
  not is_own(was, tx) and upholding(earlier, later, tx) is some(ruling) and ruling.overturn
}

// Anyone else changes a listing's status or flags only by upholding its appeal, or by a verdict.
fn is_open_to_reviewer(was: Private<Listing>?, now: Private<Listing>?, tx: Tx) -> Bool {
  earlier = opened(was) else return false
  later = opened(now) else return false
  if upholding(earlier, later, tx) is some(ruling) {
    follows_upholding(earlier, later, ruling)
  } else if new_verdict(earlier, later, tx) is some(verdict) {
    follows_verdict(earlier, later, verdict, tx)
  } else {
    is_screener(tx) and later.status == earlier.status and later.flags == earlier.flags
  }
}

fn follows_upholding(earlier: Listing, later: Listing, ruling: Ruling) -> Bool {
  cleared: Status = if earlier.status is :referred | :counterfeit {
    :referred
  } else if earlier.status is :rejected and not ruling.overturn {
    :rejected
  } else {
    :published
  }

  later.status == if later.flags.is_empty() { cleared } else { earlier.status }
}

fn follows_verdict(earlier: Listing, later: Listing, verdict: Verdict, tx: Tx) -> Bool {
  may_screen = is_screener(tx) and earlier.status is :held | :needs_correction
  may_stop = may_screen or (is_screener(tx) and earlier.status is :published)
  may_authenticate = tx.role == Role.authenticator.rank and earlier.status is :referred
  has_only_brands = later.flags.all(flag => flag.reason is :term(found) and found.kind is :brand)
  (later.flags == earlier.flags or verdict is :genuine) and match verdict {
    :pass => may_screen and later.status is :published
    :request_correction => may_screen and later.status is :needs_correction
    :refer => may_stop and later.status is :referred
    :reject => may_stop and later.status is :rejected
    :genuine => may_authenticate
      and later.status == if has_only_brands { :published } else { :held }
    :counterfeit => may_authenticate and later.status is :counterfeit
  }
}

// Whether it's for the very flag and phrase of the listing's open appeal, or else for its wording.
fn was_asked_for(exception: Exception, appealed: Listing) -> Bool {
  appeal = appealed.open_appeal else return false
  exception.reason == appeal.reason and match exception.scope {
    :phrase(phrase) => appeal.phrase == some(phrase)
    :wording(wording) => appeal.phrase is none and wording == appealed.wording
  }
}

// Only its seller opens an appeal, about a flag that the listing has. It ends when the words
// change.
fn is_appealed_fairly(was: Private<Listing>?, now: Private<Listing>?, tx: Tx) -> Bool {
  appeal = opened(now)?.open_appeal else return true
  earlier = opened(was) else return false
  is_filed = earlier.open_appeal is none
    and is_own(was, tx)
    and earlier.flags.any(flag => flag.reason == appeal.reason)
  changes_only_review(was, now) and (earlier.open_appeal == some(appeal) or is_filed)
}

fn waits_for_finding(was: Private<Listing>?, now: Private<Listing>?) -> Bool {
  earlier = opened(was) else return true
  later = opened(now) else return true
  (_, ruling) = new_ruling(earlier, later) else return true
  earlier.status is not :referred or ruling.outcome is :denied
}

// An open appeal stays, unless it's ruled on, or its seller edits or withdraws the listing. An edit
// may keep the same words, so it's known by the fresh status that it leaves.
fn respects_appeal(was: Private<Listing>?, now: Private<Listing>?, tx: Tx) -> Bool {
  earlier = opened(was) else return true
  if earlier.open_appeal is none or earlier.open_appeal == opened(now)?.open_appeal { return true }
  may_withdraw = is_own(was, tx) and earlier.status is not :referred
  later = opened(now) else return may_withdraw
  may_edit = is_own(was, tx) and earlier.status is :published | :held | :needs_correction
  is_edited = may_edit and later.status == if later.flags.is_empty() { :published } else { :held }
  is_edited or proper_ruling(earlier, later, tx) is not none
}

// `was` and `now` are the listing that the exception names.
fn was_won(exception: Exception, was: Private<Listing>?, now: Private<Listing>?, tx: Tx) -> Bool {
  opened(was) is some(earlier)
    and opened(now) is some(later)
    and upholding(earlier, later, tx) is not none
    and not is_own(was, tx)
    and was_asked_for(exception, earlier)
    and exception.seller == was?.owner
}

// If it excuses a likeness, that's to the very words that its flag was about.
fn is_against_flagged_words(exception: Exception, book: Rulebook) -> Bool {
  :resemblance(likeness) = exception.reason else return true
  rejection = book.rejections.get(likeness.listing) else return false
  digest = likeness.digest else return rejection.predates_digests
  digest == rejection.wording.digest()
}

// A rejection takes its words from a rejected listing, and stands until that's cleared. That
// includes a counterfeit that has been referred again, and a listing that has been withdrawn.
fn follows_listing(was: Wording?, now: Wording?, row: Private<Listing>?) -> Bool {
  was == now or match status_of(row) {
    some(:rejected | :counterfeit) => now == opened(row)?.wording
    some(:published | :held | :needs_correction) => now is none
    some(:referred) | none => false
  }
}
