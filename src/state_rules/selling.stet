// The rules on a seller's own listings.
part of state

fn only_seller_writes_or_removes(before: State, after: State, edit tx: Tx) {
  holds = after.listings.all_changes(before.listings, (_, was, now) => {
    changes_only_review(was, now) or (is_own(was, tx) and is_own(now, tx))
  })

  kept = tx.keeps_rule("only its seller writes or removes a listing", holds)
  proved require kept
}

// A seller who keeps a published listing's words changes nothing about it, unless they file an
// appeal.
fn unchanged_save_changes_nothing(before: State, after: State, edit tx: Tx) {
  holds = after.listings.all_changes(before.listings, (_, was, now) => {
    earlier = opened(was) else return true
    later = opened(now) else return true
    if not is_own(was, tx) or earlier.status is not :published or earlier.wording != later.wording {
      return true
    }

    if earlier.open_appeal is none and later.open_appeal is some(appeal) {
      return later == Listing { ..earlier, open_appeal: appeal, version: later.version }
    }

    later == earlier
  })

  kept = tx.keeps_rule("saving a published listing unchanged changes nothing", holds)
  proved require kept
}

const max_listings_per_seller = 5_000

// No route tests this, so it isn't proved. A change that breaks it gets 409.
fn seller_stays_within_quota(before: State, after: State, edit tx: Tx) {
  holds = after.listings.all_new_values(
    before.listings,
    row => row.owner,
    seller => after.listings.count_by(it => it.seller, seller) <= max_listings_per_seller,
  )
  tx.guard_rule(
    "a seller's listings stay within the quota",
    holds,
    message: "You have too many listings.",
  )
}
