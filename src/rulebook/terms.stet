// The restricted terms.
part of rulebook

const max_terms = 10_000

pub fn Rulebook.add_term(edit self, id: Str, text: TermText, kind: TermKind) -> Term {
  claim if succeeds and (old self).is_consistent() { @is_consistent() }

  word = Word.of(@normalizer().letters_of(text))
  letters = error.check_field("text", word, "has only characters that the tables ignore")
  if @terms
      .all_with_key(it => it.opening, terms.opening_of(letters))
      .values()
      .any(other => other.letters == letters) {
    fail error.conflict("another term normalizes to the same letters", code: "duplicate_term")
  }

  if @terms.size() >= max_terms { fail error.conflict(code: "too_many_terms") }
  term = Term { text, kind, letters }
  @terms.insert(id, term)
  term
}

pub fn Rulebook.remove_term(edit self, id: Str) {
  claim if (old self).is_consistent() { @is_consistent() }

  if not @terms.has(id) { fail error.not_found() }
  @terms.remove(id)
  @revoke_all_to(id)
}

// The terms that could occur in these texts, oldest first. The rest needn't be searched for.
pub fn Rulebook.candidate_terms(self, title: [Char], description: [Char]) -> List<(Text, Term)> {
  claim every (id, term) in result { @terms.row(id) == some(term) }
  claim every id: Text, start: Int {
    if @terms.row(id) is some(term)
        and (terms.occurs_at(title, term.letters, start)
          or terms.occurs_at(description, term.letters, start)) {
      result.has((id, term))
    }
  }

  var found = List<(Text, Term)>()
  openings = terms.openings_in(title).union(terms.openings_in(description))
  for opening in openings {
    invariant every id: Text {
      if @terms.row(id) is some(term)
          and openings.has(terms.opening_of(term.letters))
          and not _rest.has(terms.opening_of(term.letters)) {
        found.has((id, term))
      }
    }

    found.append(@terms.all_with_key(it => it.opening, opening).to_list())
  }

  found.sort_by(((id, _)) => id[..])
  found
}
