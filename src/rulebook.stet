// The stored tables, terms and rejections that listings are screened against. Only this module can
// edit them, so what's derived from the spelling tables can't be left out of date.
import error
import server/store
import ./listing { Wording }
import ./resemblance { Fingerprint }
import ./spelling { Normalizer, text_of }
import ./tables { SpellingTable }
import ./terms { Term, TermKind, TermText, Word }

const max_tables = 50
const max_terms = 10_000

// The key of a table that has a single row.
const only = 0

pub data TermIndexes { letters: store.Index<Text> }

// A new table can make two terms normalize alike, so this index isn't unique.
pub TermIndexes is store.Indexes<Text, Term> {
  fn add_keys(edit self, _id: Text, term: Term) { @letters.add(text_of(term.letters)) }
}

// `fingerprint` is that of `wording`, normalized by the current tables.
pub data Rejection { listing: Text, wording: Wording, fingerprint: Fingerprint }

pub type Rulebook {
  pub readonly spelling_tables: store.Table<Text, SpellingTable> = store.Table(),
  merged: store.Table<Int, Frozen<Normalizer>> = store.Table(),
  pub readonly terms: store.Table<Text, Term, store.InMemory, TermIndexes> = store.Table(),
  pub readonly rejections: store.Table<Text, Rejection> = store.Table(),
}

pub Rulebook is store.Tables

pub fn Rulebook.new() -> Rulebook { Rulebook {} }

// Does nothing unless the store is new, so a starting table that staff removed stays removed.
pub fn Rulebook.start_with(edit self, starting: [(Text, SpellingTable)]) {
  if @merged.has(only) { return }
  for (name, spelling_table) in starting { @spelling_tables.put(name, spelling_table) }
  @merge_tables()
}

pub fn Rulebook.normalizer(self) -> Frozen<Normalizer> {
  @merged.get(only) else panic("main calls start_with before it serves")
}

pub fn Rulebook.put_table(edit self, name: Str, take spelling_table: SpellingTable) {
  @spelling_tables.put(name, spelling_table)
  if @spelling_tables.size() > max_tables { fail error.conflict(code: "too_many_tables") }
  @merge_tables()
}

pub fn Rulebook.remove_table(edit self, name: Str) {
  if not @spelling_tables.has(name) { fail error.not_found() }
  @spelling_tables.remove(name)
  @merge_tables()
}

fn Rulebook.merge_tables(edit self) {
  normalizer = tables.merge(@spelling_tables.all().values()) catch bad {
    refusal = error.conflict("{bad.fault.reason}", code: "{bad.fault}")
    fail error.with_field(refusal, "replace.{bad.character}")
  }

  for (id, term) in @terms.all().to_list() {
    letters = Word.of(normalizer.letters_of(term.text))
      else fail error.conflict("a restricted term would have no letters left", code: "erases_term")

    if letters != term.letters { @terms.put(id, Term { ..term, letters }) }
  }

  for (id, rejection) in @rejections.all().to_list() {
    fingerprint = fingerprint_of(normalizer, rejection.wording)
    if fingerprint != rejection.fingerprint {
      @rejections.put(id, Rejection { ..rejection, fingerprint })
    }
  }

  @merged.put(only, Frozen.of(normalizer))
}

pub fn Rulebook.add_term(edit self, id: Str, text: TermText, kind: TermKind) -> Term {
  word = Word.of(@normalizer().letters_of(text))
  letters = error.check_field("text", word, "has only characters that the tables ignore")
  if @terms.count_by(it => it.letters, text_of(letters)) > 0 {
    fail error.conflict("another term normalizes to the same letters", code: "duplicate_term")
  }

  if @terms.size() >= max_terms { fail error.conflict(code: "too_many_terms") }
  term = Term { text, kind, letters }
  @terms.insert(id, term)
  term
}

pub fn Rulebook.remove_term(edit self, id: Str) {
  if not @terms.has(id) { fail error.not_found() }
  @terms.remove(id)
}

pub fn Rulebook.add_rejection(edit self, id: Str, listing: Str, wording: Wording) {
  fingerprint = fingerprint_of(@normalizer(), wording)
  @rejections.insert(id, Rejection { listing, wording, fingerprint })
}

fn fingerprint_of(normalizer: Normalizer, wording: Wording) -> Fingerprint {
  title = normalizer.letters_of(wording.title)
  resemblance.fingerprint(title, normalizer.letters_of(wording.description))
}
