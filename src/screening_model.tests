// A slow, plain version of screening, written from NOTES.md. It keeps nothing but what people
// typed, and has no hashes, indexes or merged tables. It must share no helper with the real code.
import random { Rng }
import sha256
import ./exceptions { Exception, Scope }
import ./flags { Flag, Likeness, Reason, TermFound }
import ./listing { Phrase, Wording }
import ./rulebook { Rulebook }
import ./screening { screen }
import ./spelling { Span }
import ./tables { SpellingTable }

const mark = '\u{3099}'

// Each of these is a table of its own, which is in force or not. Some of them chain.
const entries: List<(Char, Text)> = [
  ('力', "カ"),
  ('カ', "か"),
  ('が', "か\u{3099}"),
  ('ﾞ', "\u{3099}"),
  ('㌕', "のカ牙"),
  ('☆', ""),
]

data Model {
  in_force: Map<Char, Text> = Map(),
  terms: List<(Text, Text)> = [],
  stock_phrases: List<Text> = [],
  rejections: List<(Text, Wording)> = [],
  exceptions: List<(Text, Scope)> = [],
}

// A text's letters, the position at which each was typed, and those before which a stock phrase was
// taken out.
data Letters { chars: List<Char> = [], typed_at: List<Size> = [], gaps: List<Size> = [] }

fn Model.spell_out(self, c: Char) -> List<Char> {
  replacement = @in_force.get(c) else return [c]
  replacement.char_list().flat_map(next => @spell_out(next))
}

fn Model.letters(self, text: Str) -> Letters {
  var found = Letters {}
  for at, typed in text.char_list() {
    for letter in @spell_out(typed) {
      if letter == mark and found.chars.last() is not some('か' | 'カ') { continue }
      found.chars.push(letter)
      found.typed_at.push(at)
    }
  }

  found
}

fn Letters.typed(self, run: Span) -> Span {
  Span { start: @typed_at[run.start], end: @typed_at[run.end - 1] + 1 }
}

fn Letters.within(self, run: Span) -> List<Char> { copy @chars[run.start..run.end] }

// The runs that begin at `start` and part no kana from its mark, shortest first.
fn Letters.runs_from(self, start: Size) -> List<Span> {
  var runs = List<Span>()
  for end in start + 1..=@chars.size {
    if @chars[start] != mark and @chars.get(end) != some(mark) { runs.push(Span { start, end }) }
  }

  runs
}

// The shortest run from each position that passes the test.
fn Letters.runs_where(self, is_wanted: fn([Char]) -> Bool) -> List<Span> {
  var runs = List<Span>()
  for start in 0..@chars.size {
    if @runs_from(start).first_where(run => is_wanted(@within(run))) is some(run) { runs.push(run) }
  }

  runs
}

fn Letters.fragments(self) -> List<Span> {
  runs = @runs_where(chars => chars.sum(c => weight(c)) >= 5)
  if runs.is_empty() and not @chars.is_empty() {
    [Span { start: 0, end: @chars.size }]
  } else {
    runs
  }
}

table weight(letter: Char) -> Int {
  '\u{3099}'                   => 0
  'a' or '☆'                   => 1
  'か' or 'カ' or 'が' or 'の' => 2
  _                            => 3
}

fn Model.fragments(self, wording: Wording) -> Set<List<Char>> {
  texts = [@without_stock(wording.title), @without_stock(wording.description)]
  Set.of(texts.flat_map(letters => letters.fragments().map(run => letters.within(run))))
}

fn Model.score(self, rejected: Wording, new: Wording) -> Int {
  (theirs, ours) = (@fragments(rejected), @fragments(new))
  if theirs == ours { return 100 }
  in_both = theirs.intersection(ours).size
  contained = if theirs.size >= 12 { 100 * in_both / theirs.size } else { 0 }
  max(contained, 100 * 2 * in_both / (theirs.size + ours.size))
}

fn Model.scopes_for(self, subject: Str) -> List<Scope> {
  @exceptions.filter(exception => exception.0 == subject).map(exception => exception.1)
}

fn Model.excuses_wording(self, subject: Str, wording: Wording) -> Bool {
  @scopes_for(subject).any(scope => {
    scope is :wording(excused)
      and @letters(excused.title).chars == @letters(wording.title).chars
      and @letters(excused.description).chars == @letters(wording.description).chars
  })
}

fn Model.grant(edit self, subject: Str, scope: Scope) {
  is_repeat = match scope {
    :wording(wording) => @excuses_wording(subject, wording)
    :phrase(phrase) => @scopes_for(subject)
      .any(earlier => earlier is :phrase(other) and @letters(other).chars == @letters(phrase).chars)
  }

  if not is_repeat { @exceptions.push((subject, scope)) }
}

// A term is found whether or not a voicing mark follows its last letter.
fn Model.term_runs(self, letters: Letters, term: Str) -> List<Span> {
  wanted = @letters(term).chars
  var runs = List<Span>()
  for start in 0..letters.chars.size {
    if letters.chars[start..].first_items(wanted.size) == wanted {
      runs.push(Span { start, end: start + wanted.size })
    }
  }

  runs
}

fn Model.phrase_runs(self, letters: Letters, phrase: Str) -> List<Span> {
  wanted = @letters(phrase).chars
  letters.runs_where(chars => chars == wanted)
}

fn Model.without_stock(self, text: Str) -> Letters {
  letters = @letters(text)
  taken = @stock_phrases.flat_map(phrase => @phrase_runs(letters, phrase))
  var left = Letters {}
  for at, letter in letters.chars {
    if taken.any(run => run.start <= at < run.end) {
      left.gaps.push(left.chars.size)
    } else {
      left.chars.push(letter)
      left.typed_at.push(letters.typed_at[at])
    }
  }

  left
}

fn Model.term_passages(self, id: Str, term: Str, text: Str) -> List<Span> {
  letters = @letters(text)
  var runs = @term_runs(letters, term)
  for scope in @scopes_for(id) {
    :phrase(phrase) = scope else continue
    for shelter in @phrase_runs(letters, phrase) {
      runs.retain(run => run == shelter or run.start < shelter.start or run.end > shelter.end)
    }
  }

  runs.map(run => letters.typed(run))
}

fn Model.shared_passages(self, rejected: Wording, text: Str) -> List<Span> {
  (letters, theirs) = (@without_stock(text), @fragments(rejected))
  shared = letters.fragments().filter(run => theirs.has(letters.within(run)))
  var passages = List<Span>(), start: Size = 0
  for at in 0..=letters.chars.size {
    is_shared = shared.any(run => run.start <= at < run.end)
    if is_shared and not letters.gaps.has(at) { continue }
    if start < at { passages.push(letters.typed(Span { start, end: at })) }
    start = if is_shared { at } else { at + 1 }
  }

  passages
}

fn Model.screen(self, wording: Wording) -> List<Flag> {
  var found = List<Flag>()
  for (id, text) in @terms {
    in_title = @term_passages(id, text, wording.title)
    in_description = @term_passages(id, text, wording.description)
    if in_title.size + in_description.size > 0 and not @excuses_wording(id, wording) {
      reason = Reason.term(TermFound { id, text, kind: :prohibited })
      found.push(Flag { reason, in_title, in_description })
    }
  }

  unexcused = @rejections.filter(((id, _)) => not @excuses_wording(id, wording))
  (listing, closest) =
    unexcused.min_by(((id, rejected)) => (-@score(rejected, wording), id[..])) else return found

  percent = @score(closest, wording)
  if percent >= 40 {
    digest = sha256.sha256(concat([sha256.sha256(closest.title), closest.description]))
    found.push(Flag {
      reason: :resemblance(Likeness { listing, percent, digest }),
      in_title: @shared_passages(closest, wording.title),
      in_description: @shared_passages(closest, wording.description),
    })
  }

  found
}

fn made_up_text(edit rng: Rng, size: Int) -> Text {
  keys = "aaかカがﾞの力牙象☆㌕".char_list()
  var text = ""
  for _ in 0..size { text.push_char(keys[rng.below(keys.size)]) }
  text
}

// All of a run's words are cut from one text, so that they often overlap.
fn excerpt(edit rng: Rng, source: Str, max_size: Int) -> Text {
  chars = source.char_list()
  chars[rng.below(chars.size)..].first_items(1 + rng.below(max_size)).map(c => "{c}").join("")
}

fn toggled(book: Rulebook, key: Char, replacement: Str) -> Rulebook {
  var changed = copy book, added = SpellingTable {}
  added.replace["{key}"] = replacement
  if book.spelling_tables.has("{key}") {
    changed.remove_table("{key}", Moment.epoch())
  } else {
    changed.put_table("{key}", added, Moment.epoch())
  }

  changed
}

fn toggle_table(edit book: Rulebook, edit model: Model, key: Char, replacement: Str) {
  var changed = copy model
  if changed.in_force.swap_remove(key) is none { changed.in_force[key] = replacement }
  if changed.terms.any(term => changed.letters(term.1).chars.is_empty()) {
    expect toggled(book, key, replacement) fails _
  } else {
    (book, model) = (toggled(book, key, replacement), changed)
  }
}

test "screening agrees with a plain model, however the rulebook has changed" (seed: u64) {
  var rng = random.new(seed), book = Rulebook.new(), model = Model {}
  book.start_with([], Moment.epoch())
  source = made_up_text(edit rng, 36)
  var wording = Wording { title: source }
  for step in 10..54 {
    id = "{step}"
    flagged = model.screen(wording)
    expect screen(book, wording) == flagged

    match rng.below(11) {
      0 | 1 => {
        (key, replacement) = entries[rng.below(entries.size)]
        toggle_table(edit book, edit model, key, replacement)
      }
      2 => {
        text = excerpt(edit rng, source, 3)
        letters = model.letters(text).chars
        if letters.is_empty() or model.terms.any(term => model.letters(term.1).chars == letters) {
          expect book.add_term(id, text, :prohibited) fails _
        } else {
          _ = book.add_term(id, text, :prohibited)
          model.terms.push((id, text))
        }
      }
      3 => {
        book.add_rejection(id, wording)
        model.rejections.push((id, wording))
      }
      4 | 5 => if rng.choice(flagged) is some(Flag { reason, .. }) {
        scope: Scope = if rng.below(3) == 0 {
          :wording(wording)
        } else {
          :phrase(excerpt(edit rng, source, 12))
        }

        book.grant(id, Exception { reason, scope, listing: "", staff: "", at: Moment.epoch() })
        model.grant(reason.subject(), scope)
      }
      6 => if rng.choice(flagged) is some(Flag { reason, .. }) {
        gone = reason.subject()
        if reason is :term(_) { book.remove_term(gone) } else { book.lift_rejection(gone) }
        model.terms.retain(term => term.0 != gone)
        model.rejections.retain(rejection => rejection.0 != gone)
      }
      7 => {
        phrases = List.filled_by(rng.below(5), _ => Phrase(excerpt(edit rng, source, 6)))
        if phrases.any(phrase => model.letters(phrase).chars.is_empty()) {
          expect book.put_stock_phrases(phrases, Moment.epoch()) fails _
        } else {
          book.put_stock_phrases(phrases, Moment.epoch())
          model.stock_phrases = phrases.map(phrase => "{phrase}")
        }
      }
      else => {
        padding = made_up_text(edit rng, rng.below(20))
        wording = Wording {
          title: excerpt(edit rng, source, 6),
          description: excerpt(edit rng, source, 36) + padding,
        }
      }
    }
  }
}
