// What screening.stet's claims about earlier rejections mean.
part of screening

// A listing, with its fingerprint, that's compared with every rejection but its own.
spec data Comparison { case: Case, print: List<u32>, own_id: Text }

// Whether an exception that was won against this very rejection names the listing's wording.
spec fn Case.is_excused_from(self, id: Str) -> Bool {
  any key: Text {
    @book.exceptions.row(key) is some(exception)
      and exception.reason.subject() == id
      and exception.scope.names_wording(@book.normalizer(), @title, @description)
  }
}

// Whether it's at least that many percent like the rejection `id`, with no excuse.
spec fn Comparison.resembles(self, id: Str, at_least: Int) -> Bool {
  id != @own_id
    and @case.book.rejections.row(id) is some(rejection)
    and resemblance.scores(@print, rejection.fingerprint, at_least)
    and not @case.is_excused_from(id)
}

// If the reason is a resemblance, it has the exact score and the digest of a rejection that's close
// enough, and no other is closer.
spec fn Comparison.is_right_reason(self, reason: Reason) -> Bool {
  :resemblance(Likeness { listing, percent, digest }) = reason else return true
  percent >= 40
    and @case.book.rejections.row(listing) is some(rejection)
    and digest == some(rejection.wording.digest())
    and @resembles(listing, percent)
    and every id: Text { not @resembles(id, percent + 1) }
}

// The stored fingerprint of the rejection that a reason names, if it names one.
spec fn resembled_print(book: Rulebook, reason: Reason) -> Fingerprint? {
  :resemblance(likeness) = reason else return none
  book.rejections.row(likeness.listing)?.fingerprint
}

// The harm itself, with no mention of scores or of what's stored: a rejected listing's words, in
// any spelling that today's tables allow and with any of today's stock phrases, get through only if
// someone has won an exception for them.
pub proof fn a_rejected_listing_cannot_come_back(
  book: Rulebook,
  id: Str,
  again: Wording,
  own_id: Str,
) {
  require book.is_consistent(), id != own_id
  require book.rejections.row(id) is some(rejection)
    and book.stock().strip(book.normalizer().letters_of(rejection.wording.title))
      == book.stock().strip(book.normalizer().letters_of(again.title))
    and book.stock().strip(book.normalizer().letters_of(rejection.wording.description))
      == book.stock().strip(book.normalizer().letters_of(again.description))
  require not case_of(book, again).is_excused_from(id)
  claim if screen(book, again, own_id) returns flagged {
    any flag in flagged { flag.reason is :resemblance(_) }
  }

  if screen(book, again, own_id) returns _
      and book.normalizer() returns normalizer
      and fingerprint_of(normalizer, book.stock(), again) returns print
      and book.rejections.row(id) is some(rejection) {
    prove book.rejections_follow(normalizer, none)
    prove rejection.fingerprint == print  // No refresh is under way, so the stored one is current.
    prove resemblance.scores(print, print, 40)
  }
}
