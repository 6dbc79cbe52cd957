// The stored data, and the rules that it follows. Rows are kept in memory, and each change is
// synced to a log on disk before its response is sent.
part state_rules, state_claims

import server/private_rows { Private }
import server/saved_state { Tx }
import server/store
import ./exceptions { Exception }
import ./listing { Appeal, Listing, Ruling, Status, Verdict, Wording }
import ./roles { Role }
import ./rulebook { Rulebook }
import ./screening { screen }

pub data ListingIndexes {
  seller: store.Index<Text>,
  status: store.Index<Text>,
  appealed_at: store.Index<Moment>,
}

pub ListingIndexes is store.Indexes<Text, Private<Listing>> {
  fn add_keys(edit self, _id: Text, stored: Private<Listing>) {
    @seller.add(stored.owner)
    @status.add(stored.read_for_index(@status).status.name)
    if stored.read_for_index(@appealed_at).open_appeal is some(appeal) {
      @appealed_at.add(appeal.at)
    }
  }
}

pub type State {
  // A listing's owner is its seller. Other modules look inside one through access.stet.
  pub listings: store.Table<Text, Private<Listing>, store.InMemory, ListingIndexes> = store.Table(),
  pub rulebook: Rulebook = Rulebook.new(),
}

pub State is store.Tables

pub const database = saved_state.Database<State>.new()

// Saves a listing that staff have decided about, and keeps the rejections in step with it.
pub fn State.save_reviewed(edit self, id: Str, seller: Str, reviewed: Listing) {
  @listings.put(id, Private(seller, reviewed))
  match reviewed.status {
    :rejected | :counterfeit => @rulebook.add_rejection(id, reviewed.wording)
    // A counterfeit that's sent back stays rejected until an authenticator clears it.
    :referred => {}
    :published | :held | :needs_correction => @rulebook.lift_rejection(id)
  }
}

const max_listings_per_seller = 5_000

pub State is saved_state.Stored {
  keeps_members = true

  // This runs after every change, whichever route or job made it. If a rule is broken, nothing is
  // saved.
  fn rules(before: State, after: State, edit tx: Tx) {
    State { listings, rulebook: book } = after

    only_seller = listings.all_changes(before.listings, (_, was, now) => {
      changes_only_review(was, now) or (is_own(was, tx) and is_own(now, tx))
    })

    kept_only_seller = tx.keeps_rule("only its seller writes or removes a listing", only_seller)
    proved require kept_only_seller

    was_passed =
      listings.all_changes(before.listings, (_, was, now) => { is_published_fairly(was, now, tx) })
    kept_was_passed = tx.keeps_rule("flagged words are published only by other staff", was_passed)
    proved require kept_was_passed

    is_authorized = listings.all_changes(before.listings, (_, was, now) => {
      if is_own(was, tx) { is_open_to_seller(was, now) } else { is_open_to_reviewer(was, now, tx) }
    })

    kept_is_authorized =
      tx.keeps_rule("each step of a review is taken by the right person", is_authorized)
    proved require kept_is_authorized

    is_undisturbed =
      listings.all_changes(before.listings, (_, was, now) => leaves_published_alone(was, now, tx))
    kept_is_undisturbed =
      tx.keeps_rule("saving a published listing unchanged changes nothing", is_undisturbed)
    proved require kept_is_undisturbed

    referral_holds = listings.all_changes(before.listings, (_, was, now) => {
      status_of(was) != some(:referred)
        or status_of(now) == some(:referred)
        or tx.role == Role.authenticator.rank
    })

    kept_referral_holds = tx.keeps_rule("only an authenticator settles a referral", referral_holds)
    proved require kept_referral_holds

    rejection_holds =
      listings.all_changes(before.listings, (_, was, now) => respects_rejection(was, now, tx))
    kept_rejection_holds =
      tx.keeps_rule("a listing stays rejected until a screener overturns that", rejection_holds)
    proved require kept_rejection_holds

    appeals_wait =
      listings.all_changes(before.listings, (_, was, now) => waits_for_finding(was, now))
    kept_appeals_wait = tx.keeps_rule("no appeal is upheld during a referral", appeals_wait)
    proved require kept_appeals_wait

    appeals_are_real =
      listings.all_changes(before.listings, (_, was, now) => is_appealed_fairly(was, now, tx))
    kept_appeals_are_real =
      tx.keeps_rule("an appeal is its seller's, about one of its flags", appeals_are_real)
    proved require kept_appeals_are_real

    appeals_last =
      listings.all_changes(before.listings, (_, was, now) => respects_appeal(was, now, tx))
    kept_appeals_last =
      tx.keeps_rule("an appeal ends only by a ruling, an edit or a withdrawal", appeals_last)
    proved require kept_appeals_last

    were_won = book.exceptions.all_changes(before.rulebook.exceptions, (_, was, now) => {
      added = now else return true
      was is none
        and was_won(added, before.listings.get(added.listing), listings.get(added.listing), tx)
    })

    kept_were_won = tx.keeps_rule("an exception is just what an upheld appeal asked for", were_won)
    proved require kept_were_won

    are_on_target = book.exceptions.all_changes(before.rulebook.exceptions, (_, _, now) => {
      added = now else return true
      is_against_flagged_words(added, before.rulebook)
    })
      and book.rejections.all_changes(before.rulebook.rejections, (id, _, now) => {
        now is not none or book.exceptions.count_by(it => it.subject, id) == 0
      })

    kept_are_on_target =
      tx.keeps_rule("an exception is against the rejected words that were flagged", are_on_target)
    proved require kept_are_on_target

    // A proof starts from any rows at all, so this says that no change is the one that forgets.
    is_remembered = listings.all_changes(before.listings, (id, _, _) => {
      after.remembers(id) or not before.remembers(id)
    })
      and book.rejections.all_changes(before.rulebook.rejections, (id, _, _) => {
        after.remembers(id) or not before.remembers(id)
      })

    kept_is_remembered = tx.keeps_rule("a rejected listing is remembered", is_remembered)
    proved require kept_is_remembered

    is_faithful = book.rejections.all_changes(before.rulebook.rejections, (id, was, now) => {
      follows_listing(was?.wording, now?.wording, listings.get(id))
    })

    kept_is_faithful = tx.keeps_rule("a rejection keeps its listing's words", is_faithful)
    proved require kept_is_faithful

    within_quota = listings.all_new_values(
      before.listings,
      row => row.owner,
      seller => listings.count_by(it => it.seller, seller) <= max_listings_per_seller,
    )
    tx.guard_rule(
      "a seller's listings stay within the quota",
      within_quota,
      message: "You have too many listings.",
    )

    // Testing these would repeat each change's work, so they're only proved.
    if not tx.skips_proof {
      proved require if before.rulebook.follows_tables() { book.follows_tables() }
      proved require every id: Text {
        is_screened(before.rulebook, id, before.listings.row(id), listings.row(id))
      }

      proved require every id: Text {
        is_cleared_afresh(before.rulebook, id, before.listings.row(id), listings.row(id))
      }
    }
  }
}
