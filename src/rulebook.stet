// The stored tables, terms, stock phrases, rejections and exceptions that listings are screened
// against. Only this module can edit them, so what's derived from them can't be left out of date.
//
// This file has what's stored, and rulebook/ has a part for what's done with each kind of row.
part rulebook/tables, rulebook/terms, rulebook/stock_phrases
part rulebook/rejections, rulebook/refresh, rulebook/exceptions
part rulebook_claims

import error
import server/store
import ./exceptions { Exception }
import ./flags { Likeness, Reason }
import ./listing { Wording }
import ./resemblance { Fingerprint }
import ./spelling { Normalizer }
import ./stock { Phrases, Stock }
import ./tables { SpellingTable }
import ./terms { Term, TermKind, TermText, Word }

// The CPU time for a change that rebuilds the stock phrases' automaton. The largest takes over half
// of the usual second, and a slower machine mustn't refuse a table for that.
pub const time_to_rebuild = 5s

// The key of a table that has a single row.
const only = 0

pub data TermIndexes { opening: store.Index<Int> }

pub TermIndexes is store.Indexes<Text, Term> {
  fn add_keys(edit self, _id: Text, term: Term) { @opening.add(terms.opening_of(term.letters)) }
}

pub data Rejection {
  wording: Wording,

  // That of `wording`, by the current tables and stock phrases once any Refresh is over.
  fingerprint: Fingerprint,

  // Whether it was made before flags had digests (see `is_named_by`). The default is what the rows
  // from that time are read as, so it has to be true. `add_rejection` saves false in every new one.
  predates_digests: Bool = true,
}

// The tables or the stock phrases have changed, and the rejections after this id still have their
// old fingerprints.
pub data Refresh { after: Text, due: Moment }
pub data RefreshIndexes { due: store.Due }

pub RefreshIndexes is store.Indexes<Int, Refresh> {
  fn add_keys(edit self, _key: Int, refresh: Refresh) { @due.add(refresh.due) }
}

pub data ExceptionIndexes { subject: store.Index<Text> }

pub ExceptionIndexes is store.Indexes<Text, Exception> {
  fn add_keys(edit self, _id: Text, exception: Exception) {
    @subject.add(exception.reason.subject())
  }
}

pub type Rulebook {
  pub readonly spelling_tables: store.Table<Text, SpellingTable> = store.Table(),
  merged: store.Table<Int, Frozen<Normalizer>> = store.Table(),
  pub readonly terms: store.Table<Text, Term, store.InMemory, TermIndexes> = store.Table(),
  stock_phrases: store.Table<Int, Frozen<Stock>> = store.Table(),

  // By listing. Each screening reads them all, and the store needn't unpack a Frozen row.
  pub readonly rejections: store.Table<Text, Frozen<Rejection>> = store.Table(),
  pub readonly refresh: store.Table<Int, Refresh, store.InMemory, RefreshIndexes> = store.Table(),
  pub readonly exceptions: store.Table<Text, Exception, store.InMemory, ExceptionIndexes> =
    store.Table(),
}

pub Rulebook is store.Tables

pub fn Rulebook.new() -> Rulebook { Rulebook {} }
