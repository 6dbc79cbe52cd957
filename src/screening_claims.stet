// What screening.stet's claims mean, and the lemmas that they need.
part of screening

// A listing's normalized words, and the rulebook that they're screened against.
spec data Case { book: Rulebook, title: List<Char>, description: List<Char> }

spec fn case_of(book: Rulebook, wording: Wording) -> Case {
  Case {
    book,
    title: book.normalizer().normal(wording.title.char_list()),
    description: book.normalizer().normal(wording.description.char_list()),
  }
}

// Whether the term occurs at `start` in `letters`, which is the title or the description, with no
// excuse.
spec fn Case.offends(self, id: Str, term: Term, letters: [Char], start: Int) -> Bool {
  occurs_at(letters, term.letters, start) and @has_no_excuse(id, term, letters, start)
}

// Whether no exception that was won against this very term covers it at `start`.
spec fn Case.has_no_excuse(self, id: Str, term: Term, letters: [Char], start: Int) -> Bool {
  every key: Text {
    if @book.exceptions.row(key) is some(exception) and exception.reason.subject() == id {
      not exception.scope.names_wording(@book.normalizer(), @title, @description)
        and not exception.scope.shelters(@book.normalizer(), letters, start, term.letters.size)
    }
  }
}

spec fn Case.has_offense(self, id: Str, term: Term) -> Bool {
  any start: Int {
    @offends(id, term, @title, start) or @offends(id, term, @description, start)
  }
}

// Whether `runs` are just the offending occurrences in `letters`.
spec fn Case.are_offenses(self, runs: [Span], id: Str, term: Term, letters: [Char]) -> Bool {
  every run: Span {
    runs.has(run)
      == (run.end == run.start + term.letters.size and @offends(id, term, letters, run.start))
  }
}

// Whether each span is where an offending occurrence was typed, and each of those has its span.
spec fn Case.are_passages(self, spans: [Span], id: Str, term: Term, typed: [Char]) -> Bool {
  normalizer = @book.normalizer()
  letters = normalizer.normal(typed)
  size = term.letters.size
  are_right = every span in spans {
    any start: Int {
      @offends(id, term, letters, start)
        and normalizer.was_typed_at(typed, span, start, start + size)
    }
  }

  are_complete = every start: Int {
    if @offends(id, term, letters, start) {
      any span in spans { normalizer.was_typed_at(typed, span, start, start + size) }
    }
  }

  are_right and are_complete
}

// If the finding is about a term, that's a restricted one, and its runs are exactly right.
spec fn Case.is_right_finding(self, finding: Finding) -> Bool {
  :term(found) = finding.reason else return true
  @book.terms.row(found.id) is some(term)
    and (found.text == term.text and found.kind == term.kind)
    and finding.in_title.size + finding.in_description.size > 0
    and @are_offenses(finding.in_title, found.id, term, @title)
    and @are_offenses(finding.in_description, found.id, term, @description)
}

// The same for a flag, whose spans count typed characters.
spec fn is_right_flag(flag: Flag, book: Rulebook, wording: Wording) -> Bool {
  :term(found) = flag.reason else return true
  case = case_of(book, wording)
  book.terms.row(found.id) is some(term)
    and (found.text == term.text and found.kind == term.kind)
    and flag.in_title.size + flag.in_description.size > 0
    and case.are_passages(flag.in_title, found.id, term, wording.title.char_list())
    and case.are_passages(flag.in_description, found.id, term, wording.description.char_list())
}

spec fn names_term(reason: Reason, id: Str) -> Bool { reason is :term(found) and found.id == id }

// Whether `runs` are the occurrences of `word` that none of these exceptions shelters.
spec fn are_unsheltered(
  runs: [Span],
  granted: [Exception],
  normalizer: Normalizer,
  letters: [Char],
  word: Word,
) -> Bool {
  every run: Span {
    runs.has(run)
      == (run.end == run.start + word.size
        and occurs_at(letters, word, run.start)
        and every exception in granted {
          not exception.scope.shelters(normalizer, letters, run.start, word.size)
        })
  }
}

// Whether each span is where the run at the same position was typed.
spec fn are_traced(spans: [Span], runs: [Span], normalizer: Normalizer, typed: [Char]) -> Bool {
  spans.size == runs.size and every at in 0..runs.size {
    normalizer.was_typed_at(typed, spans[at], runs[at].start, runs[at].end)
  }
}

proof fn no_runs_means_no_offense(case: Case, id: Str, term: Term, letters: [Char]) {
  require letters.size <= 1 << 48, case.are_offenses([], id, term, letters)
  claim every start: Int { not case.offends(id, term, letters, start) }

  prove every start: Int {
    if case.offends(id, term, letters, start) {
      List<Span>().has(Span { start, end: start + term.letters.size })
    }
  }
}

proof fn traced_offenses_are_passages(
  case: Case,
  spans: [Span],
  runs: [Span],
  id: Str,
  term: Term,
  typed: [Char],
) {
  require case.are_offenses(runs, id, term, case.book.normalizer().normal(typed))
  require are_traced(spans, runs, case.book.normalizer(), typed)
  require case.book.normalizer().normal(typed).size <= 1 << 48
  claim case.are_passages(spans, id, term, typed)

  letters = case.book.normalizer().normal(typed)
  prove every at in 0..runs.size {
    runs.has(runs[at]) and case.offends(id, term, letters, runs[at].start)
  }

  prove every start: Int {
    if case.offends(id, term, letters, start) {
      runs.has(Span { start, end: start + term.letters.size })
    }
  }
}

pub proof fn alike_spellings_get_the_same_flags(
  book: Rulebook,
  one: Wording,
  other: Wording,
  own_id: Str,
) {
  require book.normalizer().letters_of(one.title) == book.normalizer().letters_of(other.title)
  require book.normalizer().letters_of(one.description)
    == book.normalizer().letters_of(other.description)
  claim if screen(book, one, own_id) returns first and screen(book, other, own_id) returns second {
    first.map(flag => flag.reason) == second.map(flag => flag.reason)
  }
}

// The harm itself, with no mention of what an occurrence is: if the first `cut` characters of the
// title or the description end in a term, then it's flagged there, whatever the rest are.
pub proof fn nothing_typed_after_a_term_hides_it(
  book: Rulebook,
  wording: Wording,
  own_id: Str,
  id: Str,
  term: Term,
  is_title: Bool,
  cut: Size,
  start: Size,
) {
  spec typed = if is_title { wording.title.char_list() } else { wording.description.char_list() }

  require book.terms.row(id) == some(term), cut <= typed.size

  spec so_far = book.normalizer().normal(typed[..cut])

  require start <= so_far.size and so_far[start..] == term.letters
  require case_of(book, wording).has_no_excuse(id, term, book.normalizer().normal(typed), start)

  claim if screen(book, wording, own_id) returns flagged {
    any flag in flagged {
      spans = if is_title { flag.in_title } else { flag.in_description }
      names_term(flag.reason, id) and any span in spans {
        book.normalizer().was_typed_at(typed, span, start, so_far.size)
      }
    }
  }

  spelling.typing_more_only_adds_letters(book.normalizer(), typed, cut)
  prove case_of(book, wording).offends(id, term, book.normalizer().normal(typed), start)
}
