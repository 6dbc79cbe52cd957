// These tests break each rule in `State.rules` on purpose. The routes never do, so nothing else
// would notice if a rule were weakened or removed.
import ./listing { Wording }

// Returns whether the rules let `user_id` make this edit to `before`.
fn is_allowed(before: State, user_id: Str, make_edit: fn(edit State)) -> Bool {
  var after = copy before, tx = saved_state.fake_tx(user_id, Moment.epoch())
  make_edit(edit after)
  saved_state.run_rules(before, after, edit tx)
  tx.broken_rule is none
}

fn book() -> Listing { Listing(Wording { title: "本" }, [], Moment.epoch()) }

test "a listing belongs to the seller who wrote it" {
  expect is_allowed(State {}, "ann", state => state.listings.put("1", Private("ann", book())))
  expect not is_allowed(State {}, "bo", state => state.listings.put("1", Private("ann", book())))
}

test "a seller has at most 5,000 listings" {
  count = each(5_000, 5_001)
  allowed = is_allowed(State {}, "ann", state => {
    for number in 0..count { state.listings.put("{number}", Private("ann", book())) }
  })

  expect allowed == (count == 5_000)
}
