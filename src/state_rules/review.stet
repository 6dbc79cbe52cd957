// The rules on who moves a listing from one status to another.
part of state

fn only_other_staff_publish_flags(before: State, after: State, edit tx: Tx) {
  holds = after.listings.all_changes(before.listings, (_, was, now) => {
    later = opened(now) else return true
    if later.status is not :published or later.flags.is_empty() { return true }
    is_other_staff = tx.role != Role.seller.rank and not is_own(now, tx)
    changes_only_review(was, now) and (status_of(was) == some(:published) or is_other_staff)
  })

  kept = tx.keeps_rule("flagged words are published only by other staff", holds)
  proved require kept
}

fn right_person_takes_each_step(before: State, after: State, edit tx: Tx) {
  holds = after.listings.all_changes(before.listings, (_, was, now) => {
    if is_own(was, tx) { is_open_to_seller(was, now) } else { is_open_to_reviewer(was, now, tx) }
  })

  kept = tx.keeps_rule("each step of a review is taken by the right person", holds)
  proved require kept
}

// Whatever their role, a seller only gets the status that their flags call for, records no
// decision, and can't get a listing out of a referral or a rejection. They may withdraw a rejected
// one, since its rejection stays.
fn is_open_to_seller(was: Private<Listing>?, now: Private<Listing>?) -> Bool {
  later = opened(now) else return status_of(was) != some(:referred)
  is_unmoved = changes_only_review(was, now) and status_of(was) == status_of(now)
  if status_of(was) is some(:referred | :rejected | :counterfeit) and not is_unmoved {
    return false
  }

  (is_unmoved or later.status == if later.flags.is_empty() { :published } else { :held })
    and later.decisions == (opened(was)?.decisions else [])
    and later.closed_appeals == (opened(was)?.closed_appeals else [])
}

// Anyone else changes a listing's status or flags only by upholding its appeal, or by a verdict.
fn is_open_to_reviewer(was: Private<Listing>?, now: Private<Listing>?, tx: Tx) -> Bool {
  earlier = opened(was) else return false
  later = opened(now) else return false
  if upholding(earlier, later, tx) is some(ruling) {
    follows_upholding(earlier, later, ruling)
  } else if new_verdict(earlier, later, tx) is some(verdict) {
    follows_verdict(earlier, later, verdict, tx)
  } else {
    is_screener(tx) and later.status == earlier.status and later.flags == earlier.flags
  }
}

fn follows_upholding(earlier: Listing, later: Listing, ruling: Ruling) -> Bool {
  cleared: Status = if earlier.status is :referred | :counterfeit {
    :referred
  } else if earlier.status is :rejected and not ruling.overturn {
    :rejected
  } else {
    :published
  }

  later.status == if later.flags.is_empty() { cleared } else { earlier.status }
}

fn follows_verdict(earlier: Listing, later: Listing, verdict: Verdict, tx: Tx) -> Bool {
  may_screen = is_screener(tx) and earlier.status is :held | :needs_correction
  may_stop = may_screen or (is_screener(tx) and earlier.status is :published)
  may_authenticate = tx.role == Role.authenticator.rank and earlier.status is :referred
  has_only_brands = later.flags.all(flag => flag.reason is :term(found) and found.kind is :brand)
  (later.flags == earlier.flags or verdict is :genuine) and match verdict {
    :pass => may_screen and later.status is :published
    :request_correction => may_screen and later.status is :needs_correction
    :refer => may_stop and later.status is :referred
    :reject => may_stop and later.status is :rejected
    :genuine => may_authenticate
      and later.status == if has_only_brands { :published } else { :held }
    :counterfeit => may_authenticate and later.status is :counterfeit
  }
}

fn only_authenticator_settles_referral(before: State, after: State, edit tx: Tx) {
  holds = after.listings.all_changes(before.listings, (_, was, now) => {
    status_of(was) != some(:referred)
      or status_of(now) == some(:referred)
      or tx.role == Role.authenticator.rank
  })

  kept = tx.keeps_rule("only an authenticator settles a referral", holds)
  proved require kept
}

fn upholding_waits_for_authenticator(before: State, after: State, edit tx: Tx) {
  holds = after.listings.all_changes(before.listings, (_, was, now) => {
    earlier = opened(was) else return true
    later = opened(now) else return true
    (_, ruling) = new_ruling(earlier, later) else return true
    earlier.status is not :referred or ruling.outcome is :denied
  })

  kept = tx.keeps_rule("no appeal is upheld during a referral", holds)
  proved require kept
}

// A rejected listing only gets another status when another screener says to overturn that.
fn rejection_stands_until_overturned(before: State, after: State, edit tx: Tx) {
  holds = after.listings.all_changes(before.listings, (_, was, now) => {
    earlier = opened(was) else return true
    later = opened(now) else return true
    if earlier.status is not :rejected or later.status is :rejected { return true }
    not is_own(was, tx) and upholding(earlier, later, tx) is some(ruling) and ruling.overturn
  })

  kept = tx.keeps_rule("a listing stays rejected until a screener overturns that", holds)
  proved require kept
}
