// The rules on appeals, and on the exceptions that they win.
part of state

// An open appeal stays, unless it's ruled on, or its seller edits or withdraws the listing. An edit
// may keep the same words, so it's known by the fresh status that it leaves.
fn appeal_stays_open(before: State, after: State, edit tx: Tx) {
  holds = after.listings.all_changes(before.listings, (_, was, now) => {
    earlier = opened(was) else return true
    if earlier.open_appeal is none or earlier.open_appeal == opened(now)?.open_appeal {
      return true
    }

    may_withdraw = is_own(was, tx) and earlier.status is not :referred
    later = opened(now) else return may_withdraw
    may_edit = is_own(was, tx) and earlier.status is :published | :held | :needs_correction
    is_edited = may_edit and later.status == if later.flags.is_empty() { :published } else { :held }
    is_edited or proper_ruling(earlier, later, tx) is not none
  })

  kept = tx.keeps_rule("an appeal ends only by a ruling, an edit or a withdrawal", holds)
  proved require kept
}

// Only its seller opens an appeal, about a flag that the listing has. It ends when the words
// change.
fn only_seller_appeals_a_flag(before: State, after: State, edit tx: Tx) {
  holds = after.listings.all_changes(before.listings, (_, was, now) => {
    appeal = opened(now)?.open_appeal else return true
    earlier = opened(was) else return false
    is_filed = earlier.open_appeal is none
      and is_own(was, tx)
      and earlier.flags.any(flag => flag.reason == appeal.reason)
    changes_only_review(was, now) and (earlier.open_appeal == some(appeal) or is_filed)
  })

  kept = tx.keeps_rule("an appeal is its seller's, about one of its flags", holds)
  proved require kept
}

fn exception_is_what_was_won(before: State, after: State, edit tx: Tx) {
  holds = after.rulebook.exceptions.all_changes(before.rulebook.exceptions, (_, was, now) => {
    added = now else return true
    was is none
      and was_won(added, before.listings.get(added.listing), after.listings.get(added.listing), tx)
  })

  kept = tx.keeps_rule("an exception is just what an upheld appeal asked for", holds)
  proved require kept
}

// `was` and `now` are the listing that the exception names.
fn was_won(exception: Exception, was: Private<Listing>?, now: Private<Listing>?, tx: Tx) -> Bool {
  opened(was) is some(earlier)
    and opened(now) is some(later)
    and upholding(earlier, later, tx) is not none
    and not is_own(was, tx)
    and was_asked_for(exception, earlier)
    and exception.seller == was?.owner
}

// Whether it's for the very flag and phrase of the listing's open appeal, or else for its wording.
fn was_asked_for(exception: Exception, appealed: Listing) -> Bool {
  appeal = appealed.open_appeal else return false
  exception.reason == appeal.reason and match exception.scope {
    :phrase(phrase) => appeal.phrase == some(phrase)
    :wording(wording) => appeal.phrase is none and wording == appealed.wording
  }
}

// It also goes when its rejection does, since that could be made again with other words.
fn exception_is_against_flagged_words(before: State, after: State, edit tx: Tx) {
  book = after.rulebook
  holds = book.exceptions.all_changes(before.rulebook.exceptions, (_, _, now) => {
    added = now else return true
    is_against_flagged_words(added, before.rulebook)
  })
    and book.rejections.all_changes(before.rulebook.rejections, (id, _, now) => {
      now is not none or book.exceptions.count_by(it => it.subject, id) == 0
    })

  kept = tx.keeps_rule("an exception is against the rejected words that were flagged", holds)
  proved require kept
}

// If it excuses a likeness, that's to the very words that its flag was about.
fn is_against_flagged_words(exception: Exception, book: Rulebook) -> Bool {
  :resemblance(likeness) = exception.reason else return true
  rejection = book.rejections.get(likeness.listing) else return false
  digest = likeness.digest else return rejection.predates_digests
  digest == rejection.wording.digest()
}
