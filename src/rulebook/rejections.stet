// The words of the listings that were rejected or found counterfeit.
part of rulebook

// One that already stands, with these words, is left as it is.
pub fn Rulebook.add_rejection(edit self, listing: Str, wording: Wording) {
  claim if (old self).is_consistent() { @is_consistent() }

  if @rejections.get(listing)?.wording == some(wording) { return }
  fingerprint = fingerprint_of(@normalizer(), @stock(), wording)
  @rejections.put(listing, Frozen.of(Rejection { wording, fingerprint, predates_digests: false }))
}

pub fn Rulebook.lift_rejection(edit self, listing: Str) {
  claim if (old self).is_consistent() { @is_consistent() }
  claim every key: Text {
    @exceptions.row(key) is none or @exceptions.row(key) == (old @exceptions).row(key)
  }

  claim @exceptions.count_by(it => it.subject, listing) == 0

  @rejections.remove(listing)
  @revoke_all_to(listing)
}

// Whether a flag that names this rejection's listing is about these very words. A flag from before
// digests can't say, but it can only be about a rejection that's as old.
fn Rejection.is_named_by(self, likeness: Likeness) -> Bool {
  if likeness.predates_digests() { return @predates_digests }
  likeness.digest == some(@wording.digest())
}

pub fn fingerprint_of(normalizer: Normalizer, listed: Stock, wording: Wording) -> Fingerprint {
  title = normalizer.letters_of(wording.title)
  listed.fingerprint(title, normalizer.letters_of(wording.description))
}
