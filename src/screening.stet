// Screens a listing's words against the rulebook. The deciding is done on normalized letters alone,
// and only then traced back to what was typed.
import ./flags { Flag, Likeness, Reason, TermFound }
import ./listing { Wording }
import ./resemblance { Probe }
import ./rulebook { Rulebook }
import ./spelling { Span, Traced }
import ./terms { Term }

// A flag whose spans still count letters.
data Finding { reason: Reason, in_title: List<Span>, in_description: List<Span> }

// `own_id` is for a listing that may have been rejected, and would resemble itself.
pub fn screen(book: Rulebook, wording: Wording, own_id: Str = "") -> List<Flag> {
  book.check_refreshed()
  normalizer = book.normalizer()
  title = Traced(normalizer, wording.title)
  description = Traced(normalizer, wording.description)
  findings(book, title.letters, description.letters, own_id).map(finding => Flag {
    reason: finding.reason,
    in_title: finding.in_title.map(run => title.typed_span(run)),
    in_description: finding.in_description.map(run => description.typed_span(run)),
  })
}

fn findings(book: Rulebook, title: [Char], description: [Char], own_id: Str) -> List<Finding> {
  var found = List<Finding>()
  for (id, term) in book.candidate_terms(title, description) {
    if term_finding(book, id, term, title, description) is some(finding) { found.push(finding) }
  }

  if resemblance_finding(book, title, description, own_id) is some(finding) { found.push(finding) }
  found
}

fn term_finding(
  book: Rulebook,
  id: Str,
  term: Term,
  title: [Char],
  description: [Char],
) -> Finding? {
  var in_title = terms.occurrences(title, term.letters)
  var in_description = terms.occurrences(description, term.letters)
  if in_title.is_empty() and in_description.is_empty() { return none }

  normalizer = book.normalizer()
  for exception in book.exceptions_to(id) {
    if exception.scope.is_wording(normalizer, title, description) { return none }
    in_title = exception.scope.unsheltered(normalizer, title, term.letters, in_title)
    in_description =
      exception.scope.unsheltered(normalizer, description, term.letters, in_description)
  }

  if in_title.is_empty() and in_description.is_empty() { return none }
  Finding {
    reason: :term(TermFound { id, text: term.text, kind: term.kind }),
    in_title,
    in_description,
  }
}

// Only the closest rejection is reported, or the first submitted of those that tie.
fn resemblance_finding(
  book: Rulebook,
  title: [Char],
  description: [Char],
  own_id: Str,
) -> Finding? {
  probe = Probe(resemblance.fingerprint(title, description))
  var closest: Text? = none, best = resemblance.threshold - 1
  for row in book.rejections.all() {
    percent = row.read(rejection => probe.percent_like(rejection.fingerprint))
    if percent <= best or row.key() == own_id { continue }
    is_excused = book.exceptions_to(row.key())
      .any(exception => exception.scope.is_wording(book.normalizer(), title, description))
    if not is_excused { (closest, best) = (some(row.key()), percent) }
  }

  id = try closest
  rejection = book.rejections.get(id) else panic("it was just found")
  Finding {
    reason: :resemblance(Likeness { listing: id, percent: best }),
    in_title: resemblance.shared_runs(title, rejection.fingerprint),
    in_description: resemblance.shared_runs(description, rejection.fingerprint),
  }
}
