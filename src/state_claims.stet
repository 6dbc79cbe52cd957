// What it means for a change to have screened what it saves.
part of state

// A listing's words and flags are as they were, or else the flags are just what screening gives for
// its words. That's by the rulebook as the change found it, plus what an upheld appeal has won.
spec fn is_screened(
  book: Rulebook,
  id: Text,
  was: Private<Listing>?,
  now: Private<Listing>?,
) -> Bool {
  later = opened(now) else return true
  if gives_flags(book, later, "") { return true }
  earlier = opened(was) else return false
  earlier.wording == later.wording
    and (earlier.flags == later.flags or any amended: Rulebook {
      is_amended(amended, book, earlier) and gives_flags(amended, later, id)
    })
}

// A listing that an authenticator lets go has the flags that screening gives it now, and only goes
// on sale if those are all brands.
spec fn is_cleared_afresh(
  book: Rulebook,
  id: Text,
  was: Private<Listing>?,
  now: Private<Listing>?,
) -> Bool {
  later = opened(now) else return true
  if status_of(was) != some(:referred) or later.status is :referred | :counterfeit { return true }
  gives_flags(book, later, id)
    and if later.status is :published {
      every flag in later.flags { flag.reason is :term(found) and found.kind is :brand }
    }
}

spec fn is_amended(amended: Rulebook, book: Rulebook, appealed: Listing) -> Bool {
  amended.differs_only_in_exceptions(book) and every key: Text {
    amended.exceptions.row(key) == book.exceptions.row(key)
      or (book.exceptions.row(key) is none
        and amended.exceptions.row(key) is some(added)
        and was_asked_for(added, appealed))
  }
}

spec fn gives_flags(book: Rulebook, saved: Listing, own_id: Text) -> Bool {
  opaque
  screen(book, saved.wording, own_id) returns _
    and if screen(book, saved.wording, own_id) returns flagged { saved.flags == flagged }
}
