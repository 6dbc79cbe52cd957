// Restricted terms, and where they occur in normalized text.
import json { Json }
import ./spelling { Span, is_voicing_mark }

// A brand may be sold if it's genuine, so an authenticator can clear it.
pub type TermKind = prohibited | brand
pub TermKind is Json

pub type TermText = Text where 1 <= it.char_count() <= 100
pub type Word = List<Char> where it.size > 0

// `letters` is `text`, normalized by the current tables.
pub data Term { text: TermText, kind: TermKind, letters: Word }

// Whether `word` is spelled out at `start`. A voicing mark after it makes its last kana a different
// one, so バッグ doesn't hold バック.
pub spec fn occurs_at(letters: [Char], word: [Char], start: Int) -> Bool {
  end = start + word.size
  0 <= start
    and end <= letters.size
    and letters[start..end] == word
    and (end == letters.size or not is_voicing_mark(letters[end]))
}

// Returns every occurrence, including those that overlap.
pub fn occurrences(letters: [Char], word: Word) -> List<Span> {
  claim every run in result {
    occurs_at(letters, word, run.start) and run.end == run.start + word.size
  }

  claim every start in 0..letters.size {
    if occurs_at(letters, word, start) { result.any(run => run.start == start) }
  }

  var found = List<Span>()
  for start, letter in letters {
    end = start + word.size
    if letter != word[0] or end > letters.size or letters[start..end] != word { continue }
    if letters.get(end) is some(next) and is_voicing_mark(next) { continue }
    found.push(Span { start, end })
  }

  found
}
