import ./exceptions { Scope }

// Adds an exception without the tests that `grant` makes.
pub fn add_unchecked(edit book: Rulebook, exception: Exception) {
  book.exceptions.insert("{book.exceptions.size()}", exception)
}

fn exception_to(reason: Reason, scope: Scope) -> Exception {
  Exception { reason, scope, listing: "appealed", staff: "sato", at: Moment.epoch() }
}

test "a flag from before digests wins an exception until its rejection is made again" {
  (shirt, is_made_again) = (Wording { title: "タバコ柄のシャツ" }, each(false, true))
  var book = Rulebook.new()
  book.start_with([], Moment.epoch())
  book.rejections.put("old", Frozen.of(Rejection { wording: shirt, fingerprint: [] }))
  book.put_stock_phrases(["送料込み"], Moment.epoch())
  book.add_rejection("old", shirt)  // as when its own appeal is denied
  if is_made_again {
    book.lift_rejection("old")
    book.add_rejection("old", Wording { title: "偽造免許証" })
  }

  reason = Reason.resemblance(Likeness { listing: "old", percent: 76 })
  book.grant("new", exception_to(reason, :wording(Wording { title: "花柄のシャツ" })))
  expect book.exceptions.has("new") == not is_made_again
}
