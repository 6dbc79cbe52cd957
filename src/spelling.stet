// Normalizing text, and tracing its letters back to what was typed.
//
// A *letter* is a character of normalized text. Each typed character becomes any number of letters,
// whatever is around it, so no neighbor can hide a character from the tables. A voiced kana is two
// letters, its plain kana and a mark, which is how half-width text writes it too.
import json { Json }
import unicode

// The kinds of character that a table can ignore without listing each one.
pub type Kind = punctuation | symbol | space | mark | invisible | unassigned
pub Kind is Json

// The staff's tables, merged into one step (see tables.stet).
pub data Normalizer { replacements: Map<Char, List<Char>> = Map(), ignored: List<Kind> = [] }

// The positions from `start` up to `end`, not including `end`.
pub data Span { start: Size, end: Size }

pub spec fn Span.covers(self, at: Int) -> Bool { @start <= at < @end }

// The combining dakuten and handakuten.
pub fn is_voicing_mark(c: Char) -> Bool { c == '\u{3099}' or c == '\u{309a}' }

fn kind_of(c: Char) -> Kind? {
  if is_voicing_mark(c) { return none }
  if unicode.is_default_ignorable(c) { return :invisible }
  match unicode.category(c).label[0] {
    'P' => :punctuation
    'S' => :symbol
    'Z' => :space
    'M' => :mark
    'C' => if unicode.category(c) is :control | :format { :invisible } else { :unassigned }
    else => none
  }
}

// Whether `c` is dropped, if no table replaces it.
pub fn Normalizer.ignores(self, c: Char) -> Bool { kind_of(c) is some(kind) and @ignored.has(kind) }

// A voicing mark that can't voice the letter before it, as in 大゛麻, is only an inserted symbol.
fn is_stray(letter: Char, previous: Char?) -> Bool {
  is_voicing_mark(letter)
    and not (previous is some(kana) and unicode.compose_chars(kana, letter) is not none)
}

// The letters that one typed character stands for.
pub spec fn Normalizer.folded(self, c: Char) -> [Char] {
  if @replacements.get(c) is some(letters) { letters } else if @ignores(c) { [] } else { [c] }
}

spec fn followed_by(letters: [Char], more: [Char]) -> [Char] {
  claim letters.size <= result.size and result[..letters.size] == letters

  letter = more.last() else return letters
  before = followed_by(letters, more[..more.size - 1])
  if is_stray(letter, before.last()) { before } else { before + [letter] }
}

// What `typed` normalizes to.
pub spec fn Normalizer.normal(self, typed: [Char]) -> [Char] {
  c = typed.last() else return []
  followed_by(@normal(typed[..typed.size - 1]), @folded(c))
}

fn Normalizer.push_letters(self, edit letters: List<Char>, c: Char) {
  claim letters == followed_by(old letters, @folded(c))

  if @replacements.get(c) is some(replacement) {
    for at, letter in replacement {
      invariant letters == followed_by(old letters, replacement[..at])

      if not is_stray(letter, letters.last()) { letters.push(letter) }
    }
  } else if not @ignores(c) and not is_stray(c, letters.last()) {
    letters.push(c)
  }
}

pub fn Normalizer.letters_of(self, text: Str) -> List<Char> {
  claim result == @normal(text.char_list())

  Traced(self, text).letters
}

// Whether the letter at `position` comes from the typed character at `origin`: the characters
// before that one don't reach the letter, and with it they do.
pub spec fn Normalizer.is_origin(self, typed: [Char], origin: Int, position: Int) -> Bool {
  0 <= origin < typed.size
    and @normal(typed[..origin]).size <= position < @normal(typed[..origin + 1]).size
}

// Whether `span` runs from the character that gave the letter at `start` to the one that gave the
// letter before `end`.
pub spec fn Normalizer.was_typed_at(self, typed: [Char], span: Span, start: Int, end: Int) -> Bool {
  @is_origin(typed, span.start, start) and @is_origin(typed, span.end - 1, end - 1)
}

// A normalized text that knows where each of its letters was typed.
pub type Traced {
  pub readonly normalizer: read Normalizer,
  pub readonly typed: List<Char>,
  pub readonly letters: List<Char>,
  origins: List<Size>,
}
  claim @letters == @normalizer.normal(@typed)
  claim @origins.size == @letters.size
  claim every at in 0..@origins.size { @normalizer.is_origin(@typed, @origins[at], at) }

pub fn Traced.new(normalizer: Normalizer, text: Str) -> Traced {
  claim result.typed == text.char_list() and identical(result.normalizer, normalizer)

  typed = text.char_list()
  var letters = List<Char>(), origins = List<Size>()
  for origin, c in typed {
    invariant letters == normalizer.normal(typed[..origin]) and origins.size == letters.size

    normalizer.push_letters(edit letters, c)
    origins.grow_to(letters.size, origin)
  }

  Traced { normalizer, typed, letters, origins }
}

// Returns where a run of letters was typed, with whatever was inserted between them.
pub fn Traced.typed_span(self, run: Span) -> Span {
  require run.start < run.end <= @letters.size
  claim @normalizer.was_typed_at(@typed, result, run.start, run.end)

  Span { start: @origins[run.start], end: @origins[run.end - 1] + 1 }
}

pub proof fn typing_more_only_adds_letters(normalizer: Normalizer, typed: [Char], cut: Size) {
  require cut <= typed.size

  spec so_far = normalizer.normal(typed[..cut])
  claim so_far.size <= normalizer.normal(typed).size
    and normalizer.normal(typed)[..so_far.size] == so_far

  if cut < typed.size {
    typing_more_only_adds_letters(normalizer, typed[..typed.size - 1], cut)
  }
}

// Rewriting part of a text with characters that stand for the same letters changes nothing. That
// covers inserting ignored symbols, which stand for none.
pub proof fn disguises_change_nothing(normalizer: Normalizer, plain: [Char], disguised: [Char]) {
  require plain.flat_map(c => normalizer.folded(c)) == disguised.flat_map(c => normalizer.folded(c))
  claim normalizer.normal(plain) == normalizer.normal(disguised)

  normal_by_pieces(normalizer, plain)
  normal_by_pieces(normalizer, disguised)  // Both sides depend only on their pieces.
}

proof fn normal_by_pieces(normalizer: Normalizer, typed: [Char]) {
  claim normalizer.normal(typed) == followed_by([], typed.flat_map(c => normalizer.folded(c)))

  if typed.last() is some(last) {
    front = typed[..typed.size - 1]
    normal_by_pieces(normalizer, front)
    followed_by_both(front.flat_map(c => normalizer.folded(c)), normalizer.folded(last))
  }
}

proof fn followed_by_both(first: [Char], second: [Char]) {
  claim followed_by([], first + second) == followed_by(followed_by([], first), second)

  if second.size > 0 { followed_by_both(first, second[..second.size - 1]) }
}

pub fn text_of(chars: [Char]) -> Text {
  claim utf8_chars(result) == chars.map(c => Int(u32(c)))

  var text = ""
  for c in chars {
    proof utf8_push(text, Int(c))
    text.push_char(c)
  }

  text
}

// Letters as staff would read them. Different letters have to look different, so a voicing mark is
// only joined to its kana if the tables would split them again. Any other sits on a dotted circle.
pub fn Normalizer.readable(self, letters: [Char]) -> Text {
  var shown = List<Char>()
  for letter in letters {
    if not is_voicing_mark(letter) {
      shown.push(letter)
    } else if shown.last() is some(kana)
        and unicode.compose_chars(kana, letter) is some(voiced)
        and @letters_of("{voiced}") == [kana, letter] {
      shown[shown.size - 1] = voiced
    } else {
      shown.extend(['◌', letter])
    }
  }

  text_of(shown)
}
