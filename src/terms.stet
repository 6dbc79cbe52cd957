// Restricted terms, and where they occur in normalized text.
import json { Json }
import ./spelling { Span }

// A brand may be sold if it's genuine, so an authenticator can clear it.
pub type TermKind = prohibited | brand
pub TermKind is Json

pub type TermText = Text where 1 <= it.char_count() <= 100
pub type Word = List<Char> where it.size > 0

// `letters` is `text`, normalized by the current tables.
pub data Term { text: TermText, kind: TermKind, letters: Word }

// Whether `word` is spelled out at `start`, whatever follows it. A voicing mark there may be only a
// decoration, as in ナイフ☆ﾟ, so バッグ holds バック too.
pub spec fn occurs_at(letters: [Char], word: [Char], start: Int) -> Bool {
  end = start + word.size
  0 <= start and end <= letters.size and letters[start..end] == word
}

// Returns every occurrence, including those that overlap.
pub fn occurrences(letters: [Char], word: Word) -> List<Span> {
  claim every run in result {
    occurs_at(letters, word, run.start) and run.end == run.start + word.size
  }

  claim every start in 0..letters.size {
    if occurs_at(letters, word, start) { result.any(run => run.start == start) }
  }

  var found = List<Span>()
  for start, letter in letters {
    end = start + word.size
    if letter != word[0] or end > letters.size or letters[start..end] != word { continue }
    found.push(Span { start, end })
  }

  found
}

// A number for a word's first two letters, or its only one, by which terms are indexed.
pub fn opening_of(word: [Char]) -> Int {
  require word.size > 0

  if word.size == 1 { Int(word[0]) } else { (Int(word[0]) + 1) * 0x20_0000 + Int(word[1]) }
}

// The opening of every word that occurs in the text.
pub fn openings_in(letters: [Char]) -> Set<Int> {
  claim every word: Word, start: Int {
    if occurs_at(letters, word, start) { result.has(opening_of(word)) }
  }

  var found = Set<Int>()
  for start in 0..letters.size {
    found.add(opening_of(letters[start..start + 1]))
    found.add(opening_of(letters[start..]))
  }

  found
}
