// The stored tables, terms, stock phrases, rejections and exceptions that listings are screened
// against. Only this module can edit them, so what's derived from them can't be left out of date.
part rulebook_claims

import error
import server/store
import ./exceptions { Exception }
import ./flags { Likeness, Reason }
import ./listing { Wording }
import ./resemblance { Fingerprint }
import ./spelling { Normalizer }
import ./stock { Phrases, Stock }
import ./tables { SpellingTable }
import ./terms { Term, TermKind, TermText, Word }

const max_tables = 50
const max_entries = 50_000  // in all tables together, so that one change has time to merge them
const max_terms = 10_000

// How much rejected text one change fingerprints again, while other writers wait.
const bytes_per_refresh = 200_000

// The CPU time for a change that rebuilds the stock phrases' automaton. The largest takes over half
// of the usual second, and a slower machine mustn't refuse a table for that.
pub const time_to_rebuild = 5s

// The key of a table that has a single row.
const only = 0

pub data TermIndexes { opening: store.Index<Int> }

pub TermIndexes is store.Indexes<Text, Term> {
  fn add_keys(edit self, _id: Text, term: Term) { @opening.add(terms.opening_of(term.letters)) }
}

// `fingerprint` is that of `wording`, by the current tables and stock phrases once any Refresh is
// over. Only older rows predate digests, so a flag that has none can't be about any other.
pub data Rejection { wording: Wording, fingerprint: Fingerprint, predates_digests: Bool = true }

// The tables or the stock phrases have changed, and the rejections after this id still have their
// old fingerprints.
pub data Refresh { after: Text, due: Moment }
pub data RefreshIndexes { due: store.Due }

pub RefreshIndexes is store.Indexes<Int, Refresh> {
  fn add_keys(edit self, _key: Int, refresh: Refresh) { @due.add(refresh.due) }
}

pub data ExceptionIndexes { subject: store.Index<Text> }

pub ExceptionIndexes is store.Indexes<Text, Exception> {
  fn add_keys(edit self, _id: Text, exception: Exception) {
    @subject.add(exception.reason.subject())
  }
}

pub type Rulebook {
  pub readonly spelling_tables: store.Table<Text, SpellingTable> = store.Table(),
  merged: store.Table<Int, Frozen<Normalizer>> = store.Table(),
  pub readonly terms: store.Table<Text, Term, store.InMemory, TermIndexes> = store.Table(),
  stock_phrases: store.Table<Int, Frozen<Stock>> = store.Table(),

  // By listing. Each screening reads them all, and the store needn't unpack a Frozen row.
  pub readonly rejections: store.Table<Text, Frozen<Rejection>> = store.Table(),
  pub readonly refresh: store.Table<Int, Refresh, store.InMemory, RefreshIndexes> = store.Table(),
  pub readonly exceptions: store.Table<Text, Exception, store.InMemory, ExceptionIndexes> =
    store.Table(),
}

pub Rulebook is store.Tables

pub fn Rulebook.new() -> Rulebook { Rulebook {} }

// Does nothing unless the store is new, so a starting table that staff removed stays removed.
pub fn Rulebook.start_with(edit self, starting: [(Text, SpellingTable)], now: Moment) {
  claim if succeeds and (old self).follows_tables() { @follows_tables() }

  if @merged.has(only) { return }
  for (name, spelling_table) in starting { @spelling_tables.put(name, spelling_table) }
  @merge_tables(now)
}

pub fn Rulebook.normalizer(self) -> Frozen<Normalizer> {
  @merged.get(only) else panic("main calls start_with before it serves")
}

pub fn Rulebook.put_table(edit self, name: Str, take spelling_table: SpellingTable, now: Moment) {
  @spelling_tables.put(name, spelling_table)
  if @spelling_tables.size() > max_tables { fail error.conflict(code: "too_many_tables") }
  @merge_tables(now)
}

pub fn Rulebook.remove_table(edit self, name: Str, now: Moment) {
  if not @spelling_tables.has(name) { fail error.not_found() }
  @spelling_tables.remove(name)
  @merge_tables(now)
}

fn merge_all(spelling_tables: store.Table<Text, SpellingTable>) -> Normalizer {
  all_tables = spelling_tables.all().values()
  if all_tables.sum(spelling_table => spelling_table.replace.size) > max_entries {
    fail error.conflict(code: "too_many_entries")
  }

  tables.merge(all_tables) catch bad {
    refusal = error.conflict("{bad.fault.reason}", code: "{bad.fault}")
    fail error.with_field(refusal, "replace.{bad.character}")
  }
}

fn Rulebook.merge_tables(edit self, now: Moment) {
  claim if succeeds { @follows_tables() }

  normalizer = merge_all(@spelling_tables)
  stored = @terms.all().to_list()
  for done, (id, term) in stored {
    invariant every key: Text {
      letters_follow(normalizer, @terms.row(key))
        or any at in done..stored.size { stored[at].0 == key }
    }

    letters = Word.of(normalizer.letters_of(term.text))
      else fail error.conflict("a restricted term would have no letters left", code: "erases_term")

    if letters != term.letters { @terms.put(id, Term { ..term, letters }) }
  }

  if @stock_phrases.get(only) is some(listed) {
    @stock_phrases.put(only, Frozen.of(Stock(normalizer, listed.phrases)))
  }

  @merged.put(only, Frozen.of(normalizer))
  @refresh_after(none, now)
}

pub fn Rulebook.add_term(edit self, id: Str, text: TermText, kind: TermKind) -> Term {
  claim if succeeds and (old self).follows_tables() { @follows_tables() }

  word = Word.of(@normalizer().letters_of(text))
  letters = error.check_field("text", word, "has only characters that the tables ignore")
  if @terms
      .all_with_key(it => it.opening, terms.opening_of(letters))
      .values()
      .any(other => other.letters == letters) {
    fail error.conflict("another term normalizes to the same letters", code: "duplicate_term")
  }

  if @terms.size() >= max_terms { fail error.conflict(code: "too_many_terms") }
  term = Term { text, kind, letters }
  @terms.insert(id, term)
  term
}

pub fn Rulebook.remove_term(edit self, id: Str) {
  claim if (old self).follows_tables() { @follows_tables() }

  if not @terms.has(id) { fail error.not_found() }
  @terms.remove(id)
  @revoke_all_to(id)
}

// There's no row until an admin first saves a list.
pub fn Rulebook.stock(self) -> Frozen<Stock> {
  @stock_phrases.get(only) else Frozen.of(Stock.empty())
}

pub fn Rulebook.put_stock_phrases(edit self, phrases: Phrases, now: Moment) {
  claim if (old self).follows_tables() { @follows_tables() }
  claim fails == phrases.any(phrase => (old self).normalizer().letters_of(phrase).is_empty())
  claim if succeeds { @stock().phrases == phrases } else { identical(self, old self) }

  normalizer = @normalizer()
  for at, phrase in phrases {
    word = Word.of(normalizer.letters_of(phrase))
    _ = error.check_field("phrases[{at}]", word, "has only characters that the tables ignore")
  }

  @stock_phrases.put(only, Frozen.of(Stock(normalizer, phrases)))
  @refresh_after(none, now)
}

// One that already stands, with these words, is left as it is.
pub fn Rulebook.add_rejection(edit self, listing: Str, wording: Wording) {
  claim if (old self).follows_tables() { @follows_tables() }

  if @rejections.get(listing)?.wording == some(wording) { return }
  fingerprint = fingerprint_of(@normalizer(), @stock(), wording)
  @rejections.put(listing, Frozen.of(Rejection { wording, fingerprint, predates_digests: false }))
}

pub fn Rulebook.lift_rejection(edit self, listing: Str) {
  claim if (old self).follows_tables() { @follows_tables() }
  claim every key: Text {
    @exceptions.row(key) is none or @exceptions.row(key) == (old @exceptions).row(key)
  }

  claim @exceptions.count_by(it => it.subject, listing) == 0

  @rejections.remove(listing)
  @revoke_all_to(listing)
}

pub fn Rulebook.is_refreshing(self) -> Bool { @refresh.has(only) }

// Screening against old fingerprints could miss a rejected item, so it has to wait.
pub fn Rulebook.check_refreshed(self) {
  if @is_refreshing() {
    fail error.with_retry_after(error.unavailable(code: "refreshing"), 1s)
  }
}

// The background job's step.
pub fn Rulebook.continue_refresh(edit self) {
  claim if (old self).follows_tables() { @follows_tables() }

  refresh = @refresh.get(only) else panic("the job only runs when a refresh is due")
  @refresh_after(refresh.after, refresh.due + 1ms)
}

// Fingerprints one batch of rejections, and schedules the next if any are left.
fn Rulebook.refresh_after(edit self, after: Text?, due: Moment) {
  claim identical(self, Rulebook { ..old self, rejections: @rejections, refresh: @refresh })
  claim if after is none or (old self).rejections_follow(@normalizer(), after) {
    @rejections_follow(@normalizer(), @refresh.row(only)?.after)
  }

  claim every id: Text {
    @rejections.row(id)?.wording == (old @rejections).row(id)?.wording
  }

  normalizer = @normalizer()
  listed = @stock()
  var last = after, bytes = 0
  while @rejections.all().after(last).limit(1).to_list() is [(id, rejection)] {
    invariant if after is none or (old self).rejections_follow(normalizer, after) {
      last is none or @rejections_follow(normalizer, last)
    }

    if bytes >= bytes_per_refresh and last is some(done) {
      return @refresh.put(only, Refresh { after: done, due })
    }

    fingerprint = fingerprint_of(normalizer, listed, rejection.wording)
    if fingerprint != rejection.fingerprint {
      @rejections.put(id, Frozen.of(Rejection { ..rejection.value, fingerprint }))
    }

    bytes += id.size + rejection.wording.title.size + rejection.wording.description.size
    last = id
  }

  @refresh.remove(only)
}

pub fn fingerprint_of(normalizer: Normalizer, listed: Stock, wording: Wording) -> Fingerprint {
  title = normalizer.letters_of(wording.title)
  listed.fingerprint(title, normalizer.letters_of(wording.description))
}

// The exceptions that were won against one term or rejection.
pub fn Rulebook.exceptions_to(self, subject: Str) -> List<Exception> {
  claim every exception in result {
    exception.reason.subject() == subject
      and any id: Text { @exceptions.row(id) == some(exception) }
  }

  claim every id: Text {
    if @exceptions.row(id) is some(exception) and exception.reason.subject() == subject {
      result.has(exception)
    }
  }

  @exceptions.all_with_key(it => it.subject, subject).values()
}

// Whether the term or the rejection that a flag named is still there. A rejection that has been
// made again with other words isn't the same one.
fn Rulebook.still_has(self, reason: Reason) -> Bool {
  match reason {
    :term(found) => @terms.has(found.id)
    :resemblance(Likeness { listing, digest, .. }) => {
      rejection = @rejections.get(listing) else return false
      if digest is none {
        rejection.predates_digests
      } else {
        digest == some(rejection.wording.digest())
      }
    }
  }
}

// One that's already granted isn't added again, so revoking it once is enough. Nor is one whose
// term or rejection has gone since it was flagged.
pub fn Rulebook.grant(edit self, id: Str, take exception: Exception) {
  claim if (old self).follows_tables() { @follows_tables() }
  claim @differs_only_in_exceptions(old self)
  claim if not (old self).still_has(exception.reason) { identical(self, old self) }
  claim every key: Text {
    @exceptions.row(key) == (old @exceptions).row(key)
      or ((old @exceptions).row(key) is none and @exceptions.row(key) == some(exception))
  }

  if not @still_has(exception.reason) { return }
  granted = @exceptions_to(exception.reason.subject())
  if exception.scope.is_among(granted, @normalizer()) { return }
  @exceptions.insert(id, exception)
}

fn Rulebook.revoke_all_to(edit self, subject: Str) {
  for id in @exceptions.all_with_key(it => it.subject, subject).keys() { @exceptions.remove(id) }
}

pub fn Rulebook.revoke(edit self, id: Str) {
  claim if (old self).follows_tables() { @follows_tables() }

  if not @exceptions.has(id) { fail error.not_found() }
  @exceptions.remove(id)
}

// The terms that could occur in these texts, oldest first. The rest needn't be searched for.
pub fn Rulebook.candidate_terms(self, title: [Char], description: [Char]) -> List<(Text, Term)> {
  claim every (id, term) in result { @terms.row(id) == some(term) }
  claim every id: Text, start: Int {
    if @terms.row(id) is some(term)
        and (terms.occurs_at(title, term.letters, start)
          or terms.occurs_at(description, term.letters, start)) {
      result.has((id, term))
    }
  }

  var found = List<(Text, Term)>()
  openings = terms.openings_in(title).union(terms.openings_in(description))
  for opening in openings {
    invariant every id: Text {
      if @terms.row(id) is some(term)
          and openings.has(terms.opening_of(term.letters))
          and not _rest.has(terms.opening_of(term.letters)) {
        found.has((id, term))
      }
    }

    found.append(@terms.all_with_key(it => it.opening, opening).to_list())
  }

  found.sort_by(((id, _)) => id[..])
  found
}
