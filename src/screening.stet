// Screens a listing's words against the rulebook. The deciding is done on normalized letters alone,
// and only then traced back to what was typed.
part screening_claims, likeness_claims

import ./exceptions { Exception }
import ./flags { Flag, Likeness, Reason, TermFound }
import ./listing { Wording }
import ./resemblance { Fingerprint, Probe }
import ./rulebook { Rulebook, fingerprint_of }
import ./spelling { Normalizer, Span, Traced }
import ./terms { Term, Word, occurs_at }

// A flag whose spans still count letters.
data Finding { reason: Reason, in_title: List<Span>, in_description: List<Span> }

// `own_id` is for a listing that may have been rejected, and would resemble itself.
pub fn screen(book: Rulebook, wording: Wording, own_id: Str = "") -> List<Flag> {
  claim fails == book.is_refreshing()
  claim if succeeds {
    every flag in result { is_right_flag(flag, book, wording) }
  }

  claim if succeeds {
    every id: Text {
      if book.terms.row(id) is some(term) and case_of(book, wording).has_offense(id, term) {
        any flag in result { names_term(flag.reason, id) }
      }
    }
  }

  spec print = fingerprint_of(book.normalizer(), book.stock(), wording)
  spec compared = Comparison { case: case_of(book, wording), print, own_id }
  claim if succeeds {
    every flag in result { compared.is_right_reason(flag.reason) }
  }

  claim if succeeds {
    every id: Text {
      if compared.resembles(id, 40) {
        any flag in result { flag.reason is :resemblance(_) }
      }
    }
  }

  // A resemblance's passages are where the letters that it shares with the rejection were typed.
  spec title_letters = book.normalizer().letters_of(wording.title)
  spec description_letters = book.normalizer().letters_of(wording.description)
  claim if succeeds {
    every flag in result {
      if resembled_print(book, flag.reason) is some(rejected) {
        title_runs = book.stock().shared_runs(title_letters, rejected)
        description_runs = book.stock().shared_runs(description_letters, rejected)
        are_traced(flag.in_title, title_runs, book.normalizer(), wording.title.char_list())
          and are_traced(
            flag.in_description,
            description_runs,
            book.normalizer(),
            wording.description.char_list(),
          )
      }
    }
  }

  claim if succeeds {
    result.map(flag => flag.reason)
      == findings(book, title_letters, description_letters, own_id).map(finding => finding.reason)
  }

  book.check_refreshed()
  normalizer = book.normalizer()
  title = Traced(normalizer, wording.title)
  description = Traced(normalizer, wording.description)
  found = findings(book, title.letters, description.letters, own_id)
  var flagged = List<Flag>()
  for done, finding in found {
    invariant flagged.size == done
      and every at in 0..done { flagged[at].reason == found[at].reason }

    in_title = typed_spans(title, finding.in_title)
    in_description = typed_spans(description, finding.in_description)
    prove is_right_flag(
      Flag { reason: finding.reason, in_title, in_description },
      book,
      wording,
    ) by {
      if finding.reason is :term(TermFound { id, .. }) and book.terms.row(id) is some(term) {
        case = case_of(book, wording)
        traced_offenses_are_passages(case, in_title, finding.in_title, id, term, title.typed)
        traced_offenses_are_passages(
          case, in_description, finding.in_description, id, term, description.typed,
        )
      }
    }

    flagged.push(Flag { reason: finding.reason, in_title, in_description })
  }

  flagged
}

fn typed_spans(text: Traced, runs: [Span]) -> List<Span> {
  claim are_traced(result, runs, text.normalizer, text.typed)

  runs.map(run => text.typed_span(run))
}

fn findings(book: Rulebook, title: [Char], description: [Char], own_id: Str) -> List<Finding> {
  spec case = Case { book, title, description }
  claim every finding in result { case.is_right_finding(finding) }
  claim every id: Text {
    if book.terms.row(id) is some(term) and case.has_offense(id, term) {
      any finding in result { names_term(finding.reason, id) }
    }
  }

  spec compared = Comparison { case, print: book.stock().fingerprint(title, description), own_id }
  claim every finding in result { compared.is_right_reason(finding.reason) }
  claim every id: Text {
    if compared.resembles(id, 40) {
      any finding in result { finding.reason is :resemblance(_) }
    }
  }

  claim every finding in result {
    if resembled_print(book, finding.reason) is some(rejected) {
      finding.in_title == book.stock().shared_runs(title, rejected)
        and finding.in_description == book.stock().shared_runs(description, rejected)
    }
  }

  var found = List<Finding>()
  candidates = book.candidate_terms(title, description)
  for done, (id, term) in candidates {
    invariant every finding in found {
      finding.reason is :term(_) and case.is_right_finding(finding)
    }

    invariant every at in 0..done {
      if case.has_offense(candidates[at].0, candidates[at].1) {
        any finding in found { names_term(finding.reason, candidates[at].0) }
      }
    }

    if term_finding(book, id, term, title, description) is some(finding) {
      found.push(finding)
    } else {
      proof no_runs_means_no_offense(case, id, term, title)
      proof no_runs_means_no_offense(case, id, term, description)
    }
  }

  if resemblance_finding(book, title, description, own_id) is some(finding) { found.push(finding) }
  found
}

fn term_finding(
  book: Rulebook,
  id: Str,
  term: Term,
  title: [Char],
  description: [Char],
) -> Finding? {
  spec case = Case { book, title, description }
  claim case.are_offenses(result?.in_title else [], id, term, title)
  claim case.are_offenses(result?.in_description else [], id, term, description)
  claim if result is some(finding) {
    finding.reason is :term(found)
      and found.id == id
      and found.text == term.text
      and found.kind == term.kind
      and finding.in_title.size + finding.in_description.size > 0
  }

  var in_title = terms.occurrences(title, term.letters)
  var in_description = terms.occurrences(description, term.letters)
  if in_title.is_empty() and in_description.is_empty() { return none }

  normalizer = book.normalizer()
  granted = book.exceptions_to(id)
  for done, exception in granted {
    invariant every earlier in granted[..done] {
      not earlier.scope.names_wording(normalizer, title, description)
    }

    invariant are_unsheltered(in_title, granted[..done], normalizer, title, term.letters)
    invariant are_unsheltered(
      in_description,
      granted[..done],
      normalizer,
      description,
      term.letters,
    )

    if exception.scope.is_wording(normalizer, title, description) { return none }
    in_title = exception.scope.unsheltered(normalizer, title, term.letters, in_title)
    in_description =
      exception.scope.unsheltered(normalizer, description, term.letters, in_description)
  }

  if in_title.is_empty() and in_description.is_empty() { return none }
  Finding {
    reason: :term(TermFound { id, text: term.text, kind: term.kind }),
    in_title,
    in_description,
  }
}

// Only the closest rejection is reported, or the first submitted of those that tie.
fn resemblance_finding(
  book: Rulebook,
  title: [Char],
  description: [Char],
  own_id: Str,
) -> Finding? {
  spec print = book.stock().fingerprint(title, description)
  spec compared = Comparison { case: Case { book, title, description }, print, own_id }
  claim if result is some(finding) {
    finding.reason is :resemblance(_) and compared.is_right_reason(finding.reason)
  } else {
    every id: Text { not compared.resembles(id, 40) }
  }

  claim if result is some(finding) and resembled_print(book, finding.reason) is some(rejected) {
    finding.in_title == book.stock().shared_runs(title, rejected)
      and finding.in_description == book.stock().shared_runs(description, rejected)
  }

  probe = Probe(book.stock().fingerprint(title, description))
  var closest: Text? = none, best = resemblance.threshold - 1
  for row in book.rejections.all() {
    invariant if closest is some(id) {
      best >= 40 and compared.resembles(id, best)
    } else {
      best == 39
    }

    invariant every id: Text {
      _rest.rows_left().has(id) or not compared.resembles(id, best + 1)
    }

    percent = row.read(rejection => probe.percent_like(rejection.fingerprint))
    prove book.rejections.row(row.key()) is some(rejection) and every at_least: Int {
      (percent >= at_least) == resemblance.scores(print, rejection.fingerprint, at_least)
    }

    if percent <= best or row.key() == own_id { continue }
    is_excused = book.exceptions_to(row.key())
      .any(exception => exception.scope.is_wording(book.normalizer(), title, description))
    prove is_excused == compared.case.is_excused_from(row.key())
    if not is_excused { (closest, best) = (some(row.key()), percent) }
  }

  id = try closest
  rejection = book.rejections.get(id) else panic("it was just found")
  Finding {
    reason: :resemblance(Likeness {
      listing: id,
      percent: best,
      digest: rejection.wording.digest(),
    }),
    in_title: book.stock().shared_runs(title, rejection.fingerprint),
    in_description: book.stock().shared_runs(description, rejection.fingerprint),
  }
}
