// The stored data, and the rules that it follows. Rows are kept in memory, and each change is
// synced to a log on disk before its response is sent.
import server/private_rows { Private }
import server/saved_state { Tx }
import server/store
import ./listing { Listing }
import ./rulebook { Rulebook }

pub data ListingIndexes { seller: store.Index<Text>, status: store.Index<Text> }

pub ListingIndexes is store.Indexes<Text, Private<Listing>> {
  fn add_keys(edit self, _id: Text, stored: Private<Listing>) {
    @seller.add(stored.owner)
    @status.add(stored.read_for_index(@status).status.name)
  }
}

pub type State {
  // A listing's owner is its seller. Other modules look inside one through access.stet.
  pub listings: store.Table<Text, Private<Listing>, store.InMemory, ListingIndexes> = store.Table(),
  pub rulebook: Rulebook = Rulebook.new(),
}

pub State is store.Tables

pub const database = saved_state.Database<State>.new()

const max_listings_per_seller = 5_000

pub State is saved_state.Stored {
  keeps_members = true

  // This runs after every change, whichever route or job made it. If a rule is broken, nothing is
  // saved.
  fn rules(before: State, after: State, edit tx: Tx) {
    State { listings, rulebook: _ } = after

    true_seller = listings.all_new_values(before.listings, row => row.owner, id => id == tx.user_id)
    tx.guard_rule("a listing belongs to the seller who wrote it", true_seller)

    within_quota = listings.all_new_values(
      before.listings,
      row => row.owner,
      seller => listings.count_by(it => it.seller, seller) <= max_listings_per_seller,
    )
    tx.guard_rule(
      "a seller's listings stay within the quota",
      within_quota,
      message: "You have too many listings.",
    )
  }
}
