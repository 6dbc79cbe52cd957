// What it means for the rulebook's derived data to agree with its spelling tables and stock
// phrases.
part of rulebook

// Whether the normalizer, the terms' letters, the stock phrases' automaton and the fingerprints are
// up to date, apart from those that a Refresh has yet to reach. state.stet proves that every change
// keeps this true. Nothing can be screened against a new rulebook, until `start_with` has merged
// its tables.
pub spec fn Rulebook.is_consistent(self) -> Bool {
  opaque
  normalizer = @merged.row(only) else return true
  is_merged(normalizer, @spelling_tables)
    and every id: Text { letters_follow(normalizer, @terms.row(id)) }
    and stock_follows(normalizer, @stock_phrases.row(only))
    and @rejections_follow(normalizer, @refresh.row(only)?.after)
}

// A rule on the store can't call code that might not return, so these four ask whether it does.
spec fn is_merged(normalizer: Normalizer, from: store.Table<Text, SpellingTable>) -> Bool {
  merge_all(from) returns _ and if merge_all(from) returns merged { identical(normalizer, merged) }
}

spec fn letters_follow(normalizer: Normalizer, row: Term?) -> Bool {
  term = row else return true
  normalizer.letters_of(term.text) returns _
    and if normalizer.letters_of(term.text) returns letters { term.letters == letters }
}

spec fn stock_follows(normalizer: Normalizer, row: Frozen<Stock>?) -> Bool {
  listed = row else return true
  Stock.new(normalizer, listed.phrases) returns _
    and if Stock.new(normalizer, listed.phrases) returns built { identical(listed.value, built) }
}

// With `through`, it leaves out the rejections after that id, which a Refresh has yet to reach.
pub spec fn Rulebook.rejections_follow(self, normalizer: Normalizer, through: Text?) -> Bool {
  every id: Text {
    if @rejections.row(id) is some(rejection) and not (through is some(last) and id > last) {
      fingerprint_of(normalizer, @stock(), rejection.wording) returns _
        and if fingerprint_of(normalizer, @stock(), rejection.wording) returns print {
          rejection.fingerprint == print
        }
    }
  }
}

pub spec fn Rulebook.differs_only_in_exceptions(self, other: Rulebook) -> Bool {
  identical(self, Rulebook { ..other, exceptions: @exceptions })
}

pub proof fn a_new_rulebook_is_consistent() { claim Rulebook.new().is_consistent() }
