// The rules on the rejections that listings are screened against.
part of state

// A proof starts from any rows at all, so this says that no change is the one that forgets.
fn rejected_listing_is_remembered(before: State, after: State, edit tx: Tx) {
  holds = after.listings.all_changes(before.listings, (id, _, _) => {
    after.remembers(id) or not before.remembers(id)
  })
    and after.rulebook.rejections.all_changes(before.rulebook.rejections, (id, _, _) => {
      after.remembers(id) or not before.remembers(id)
    })

  kept = tx.keeps_rule("a rejected listing is remembered", holds)
  proved require kept
}

// If that listing is rejected or counterfeit, it's among the rejections.
fn State.remembers(self, id: Str) -> Bool {
  status_of(@listings.get(id)) is not some(:rejected | :counterfeit) or @rulebook.rejections.has(id)
}

// A rejection takes its words from a rejected listing, and stands until that's cleared. That
// includes a counterfeit that has been referred again, and a listing that has been withdrawn.
fn rejection_keeps_its_words(before: State, after: State, edit tx: Tx) {
  holds = after.rulebook.rejections.all_changes(before.rulebook.rejections, (id, was, now) => {
    row = after.listings.get(id)
    was?.wording == now?.wording or match status_of(row) {
      some(:rejected | :counterfeit) => now?.wording == opened(row)?.wording
      some(:published | :held | :needs_correction) => now is none
      some(:referred) | none => false
    }
  })

  kept = tx.keeps_rule("a rejection keeps its listing's words", holds)
  proved require kept
}
