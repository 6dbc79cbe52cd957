// What screening.stet's claims about earlier rejections mean.
part of screening

// A listing, with its fingerprint, that's compared with every rejection but its own.
spec data Comparison { case: Case, print: List<u32>, own_id: Text }

// Whether an exception that was won against this very rejection names the listing's wording.
spec fn Case.is_excused_from(self, id: Str) -> Bool {
  any key: Text {
    @book.exceptions.row(key) is some(exception)
      and exception.reason.subject() == id
      and exception.scope.names_wording(@book.normalizer(), @title, @description)
  }
}

// Whether it's at least that many percent like the rejection `id`, with no excuse.
spec fn Comparison.resembles(self, id: Str, at_least: Int) -> Bool {
  id != @own_id
    and @case.book.rejections.row(id) is some(rejection)
    and resemblance.scores(@print, rejection.fingerprint, at_least)
    and not @case.is_excused_from(id)
}

// If the reason is a resemblance, it has the exact score of a rejection that's close enough, and no
// other is closer.
spec fn Comparison.is_right_reason(self, reason: Reason) -> Bool {
  :resemblance(Likeness { listing, percent }) = reason else return true
  percent >= 40
    and @resembles(listing, percent)
    and every id: Text { not @resembles(id, percent + 1) }
}
