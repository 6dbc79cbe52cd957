// The stored data, and the rules that it follows. Rows are kept in memory, and each change is
// synced to a log on disk before its response is sent.
part state_claims, state_rules
part state_rules/screening, state_rules/review, state_rules/appeals, state_rules/selling

import server/private_rows { Private }
import server/saved_state { Tx }
import server/store
import ./exceptions { Exception }
import ./listing { Appeal, Listing, Ruling, Status, Verdict }
import ./roles { Role }
import ./rulebook { Rulebook }
import ./screening { screen }

pub data ListingIndexes {
  seller: store.Index<Text>,
  status: store.Index<Text>,
  appealed_at: store.Index<Moment>,
}

pub ListingIndexes is store.Indexes<Text, Private<Listing>> {
  fn add_keys(edit self, _id: Text, stored: Private<Listing>) {
    @seller.add(stored.owner)
    @status.add(stored.read_for_index(@status).status.name)
    if stored.read_for_index(@appealed_at).open_appeal is some(appeal) {
      @appealed_at.add(appeal.at)
    }
  }
}

pub type State {
  // A listing's owner is its seller. Other modules look inside one through access.stet.
  pub listings: store.Table<Text, Private<Listing>, store.InMemory, ListingIndexes> = store.Table(),
  pub rulebook: Rulebook = Rulebook.new(),
}

pub State is store.Tables

pub const database = saved_state.Database<State>.new()

// Saves a listing that staff have decided about, and keeps the rejections in step with it.
pub fn State.save_reviewed(edit self, id: Str, seller: Str, reviewed: Listing) {
  @listings.put(id, Private(seller, reviewed))
  match reviewed.status {
    :rejected | :counterfeit => @rulebook.add_rejection(id, reviewed.wording)
    // A counterfeit that's sent back stays rejected until an authenticator clears it.
    :referred => {}
    :published | :held | :needs_correction => @rulebook.lift_rejection(id)
  }
}

pub State is saved_state.Stored {
  keeps_members = true

  // This runs after every change, whichever route or job made it. If a rule is broken, nothing is
  // saved. Each group is a file in state_rules/, and the numbers are those of the rules in
  // NOTES.md.
  fn rules(before: State, after: State, edit tx: Tx) {
    // Screening. The claims in screening.stet cover 1 to 3.
    rejected_listing_is_remembered(before, after, edit tx)  // 4
    rejection_keeps_its_words(before, after, edit tx)       // 4

    // Review.
    only_other_staff_publish_flags(before, after, edit tx)       // 5
    right_person_takes_each_step(before, after, edit tx)         // 5 to 8
    only_authenticator_settles_referral(before, after, edit tx)  // 6
    upholding_waits_for_authenticator(before, after, edit tx)    // 6
    rejection_stands_until_overturned(before, after, edit tx)    // 8

    // Appeals.
    appeal_stays_open(before, after, edit tx)                   // 9
    only_seller_appeals_a_flag(before, after, edit tx)          // 10 and 11
    exception_is_what_was_won(before, after, edit tx)           // 10
    exception_is_against_flagged_words(before, after, edit tx)  // 10

    // Selling. The rest of 11, and 12, are about replies, which no rule here can see.
    only_seller_writes_or_removes(before, after, edit tx)   // 11
    unchanged_save_changes_nothing(before, after, edit tx)  // 13
    seller_stays_within_quota(before, after, edit tx)

    // Testing these would repeat each change's work, so they're only proved. The first two carry
    // screening's claims over to what's saved, for 1 to 4, and the last is 7. Keep these lines in
    // this function, or the prover won't take the rules above to the routes either.
    if not tx.skips_proof {
      proved require if before.rulebook.is_consistent() { after.rulebook.is_consistent() }
      proved require every id: Text {
        is_screened(before.rulebook, id, before.listings.row(id), after.listings.row(id))
      }

      proved require every id: Text {
        is_cleared_afresh(before.rulebook, id, before.listings.row(id), after.listings.row(id))
      }
    }
  }
}
