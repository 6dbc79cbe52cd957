// How the rules in state_rules/ read a change, where `was` and `now` are a row before and after it.
// They call none of the routes' helpers, since a slip in one would then be in its rule too.
part of state

// The rules have to see every seller's rows. main.stet keeps other code from using this.
fn opened(row: Private<Listing>?) -> read Listing? {
  stored = try row
  stored.read(private_rows.read_as(stored.owner))
}

fn status_of(row: Private<Listing>?) -> Status? { opened(row)?.status }

// True also if there's no such row.
fn is_own(row: Private<Listing>?, tx: Tx) -> Bool { row is none or row?.owner == some(tx.user_id) }

// Whether the listing is still there, with the same seller and the same words.
fn changes_only_review(was: Private<Listing>?, now: Private<Listing>?) -> Bool {
  opened(was) is some(earlier)
    and opened(now) is some(later)
    and earlier.wording == later.wording
    and was?.owner == now?.owner
}

fn is_screener(tx: Tx) -> Bool { tx.role == Role.screener.rank or tx.role == Role.admin.rank }

// The verdict that this change records in its caller's name.
fn new_verdict(earlier: Listing, later: Listing, tx: Tx) -> Verdict? {
  decision = try later.decisions.get(earlier.decisions.size)
  if decision.staff == tx.user_id { decision.verdict } else { none }
}

// The ruling that this change records, with the appeal that it's about.
fn new_ruling(earlier: Listing, later: Listing) -> (Appeal, Ruling)? {
  later.closed_appeals.get(earlier.closed_appeals.size)
}

// That ruling, if a screener gives it in their own name, and it closes the appeal that was open.
fn proper_ruling(earlier: Listing, later: Listing, tx: Tx) -> Ruling? {
  (appeal, ruling) = try new_ruling(earlier, later)
  closes_appeal = earlier.open_appeal == some(appeal) and later.open_appeal is none
  if is_screener(tx) and ruling.staff == tx.user_id and closes_appeal { ruling } else { none }
}

// A proper ruling that upholds the appeal.
fn upholding(earlier: Listing, later: Listing, tx: Tx) -> Ruling? {
  ruling = try proper_ruling(earlier, later, tx)
  if ruling.outcome is :upheld { ruling } else { none }
}
