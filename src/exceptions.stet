// What a successful appeal excuses from then on.
import ./flags { Reason }
import ./listing { Appeal, Phrase, Wording }
import ./spelling { Normalizer, Span, is_voicing_mark }
import ./terms { Word, occurrences, occurs_at }

// A term is excused inside a longer phrase, or a flag is excused for one exact title and
// description. Both are kept as typed, so they follow the tables.
pub type Scope = phrase(Phrase) | wording(Wording)

// It only ever excuses the one term or rejection in `reason`. The other fields say who won it.
pub data Exception {
  reason: Reason,
  scope: Scope,
  listing: Text,
  staff: Text,
  at: Moment,
  seller: Text? = none,  // The listing may be withdrawn. Only older rows have none.
}

// `wording` is that of the appealed listing.
pub fn scope_asked_for(appeal: Appeal, wording: Wording) -> Scope {
  if appeal.phrase is some(phrase) { :phrase(phrase) } else { :wording(wording) }
}

pub spec fn Scope.names_wording(
  self,
  normalizer: Normalizer,
  title: [Char],
  description: [Char],
) -> Bool {
  self is :wording(excused)
    and normalizer.normal(excused.title.char_list()) == title
    and normalizer.normal(excused.description.char_list()) == description
}

pub fn Scope.is_wording(self, normalizer: Normalizer, title: [Char], description: [Char]) -> Bool {
  claim result == @names_wording(normalizer, title, description)

  self is :wording(excused)
    and normalizer.letters_of(excused.title) == title
    and normalizer.letters_of(excused.description) == description
}

// Whether the `size` letters at `start` lie inside an occurrence of the scope's phrase. A phrase
// that's no longer than they are shelters nothing, or it would excuse its term everywhere. Unlike a
// term, a phrase isn't found before a voicing mark, which may make it another word.
pub spec fn Scope.shelters(
  self,
  normalizer: Normalizer,
  letters: [Char],
  start: Int,
  size: Int,
) -> Bool {
  :phrase(typed) = self else return false
  phrase = normalizer.normal(typed.char_list())
  phrase.size > size and any at in 0..letters.size {
    end = at + phrase.size
    occurs_at(letters, phrase, at)
      and (end == letters.size or not is_voicing_mark(letters[end]))
      and at <= start
      and start + size <= end
  }
}

// Returns the runs, each an occurrence of `word`, that the scope doesn't shelter.
pub fn Scope.unsheltered(
  self,
  normalizer: Normalizer,
  letters: [Char],
  word: Word,
  take runs: List<Span>,
) -> List<Span> {
  proved require every run in runs { run.end == run.start + word.size }
  claim every run: Span {
    result.has(run)
      == ((old runs).has(run) and not @shelters(normalizer, letters, run.start, word.size))
  }

  :phrase(typed) = self else return runs
  phrase = Word.of(normalizer.letters_of(typed)) else return runs
  if phrase.size <= word.size { return runs }
  shelters = occurrences(letters, phrase)
    .filter(found => found.end == letters.size or not is_voicing_mark(letters[found.end]))
  runs.filter(
    run => not shelters.any(shelter => shelter.start <= run.start and run.end <= shelter.end)
  )
}

// Whether the scope shelters at least one occurrence of the term in this wording.
pub fn Scope.shelters_any(self, normalizer: Normalizer, wording: Wording, term: Str) -> Bool {
  word = Word.of(normalizer.letters_of(term)) else return false
  [normalizer.letters_of(wording.title), normalizer.letters_of(wording.description)].any(
    letters => {
      runs = occurrences(letters, word)
      @unsheltered(normalizer, letters, word, runs).size < runs.size
    }
  )
}

// Whether one of these exceptions has a scope that normalizes like this one. There may be
// thousands, so this one's text is only normalized once.
pub fn Scope.is_among(self, granted: [Exception], normalizer: Normalizer) -> Bool {
  match self {
    :phrase(typed) => {
      phrase = normalizer.letters_of(typed)
      granted.any(
        other => other.scope is :phrase(theirs) and normalizer.letters_of(theirs) == phrase
      )
    }
    :wording(typed) => {
      title = normalizer.letters_of(typed.title)
      description = normalizer.letters_of(typed.description)
      granted.any(other => other.scope.is_wording(normalizer, title, description))
    }
  }
}
