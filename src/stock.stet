// Stock phrases are the courtesies that sellers paste into every listing. Resemblance ignores them.
import server/store
import ./listing { Phrase }
import ./resemblance { Fingerprint }
import ./spelling { Normalizer, Span, is_voicing_mark }

pub type Phrases = List<Phrase> where it.size <= 1_000

// The staff's list, and an Aho-Corasick automaton for its normalized phrases. That finds them all
// in one pass over a text, however many there are and however they overlap.
pub type Stock { pub readonly phrases: Phrases, nodes: List<Node> }
pub Stock is store.Row

// A node stands for the first few letters of some phrase, and the root stands for none.
data Node {
  letter: Char,  // the last of those

  // Its children are next to each other, in the order of their letters.
  first_child: u32 = 0,
  child_count: u16 = 0,

  fallback: u32 = 0,     // the longest other node that its letters end with
  phrase_size: u16 = 0,  // that of the longest phrase that they end with
}

const root: u32 = 0

pub fn Stock.empty() -> Stock { Stock { phrases: [], nodes: [Node { letter: ' ' }] } }

// A phrase that has no letters matches nothing.
pub fn Stock.new(normalizer: Normalizer, take phrases: Phrases) -> Stock {
  claim result.phrases == phrases

  words = phrases.map(phrase => normalizer.letters_of(phrase)).sorted()
  var stock = Stock { ..Stock.empty(), phrases }

  // Each round adds one letter of every word, since a fallback needs all the shorter nodes.
  var reached = List.filled(words.size, root)
  for depth in 0..(words.map(word => word.size).max() else 0) {
    for at, word in words {
      reached[at] = stock.add_child(reached[at], word.get(depth) else continue)
      if word.size == depth + 1 { stock.nodes[reached[at]].phrase_size = u16(word.size) }
    }
  }

  stock
}

// Returns the child, which may be there already. A parent's letters have to be added in order, with
// no other parent's between them.
fn Stock.add_child(edit self, parent: u32, letter: Char) -> u32 {
  if @child(parent, letter) is some(known) { return known }
  fallback = if parent == root { root } else { @step(@nodes[parent].fallback, letter) }
  added = u32(@nodes.size)
  @nodes.push(Node { letter, fallback, phrase_size: @nodes[fallback].phrase_size })
  if @nodes[parent].child_count == 0 { @nodes[parent].first_child = added }
  @nodes[parent].child_count += 1
  added
}

fn Stock.child(self, parent: u32, letter: Char) -> u32? {
  Node { first_child, child_count, .. } = @nodes[parent]
  children = @nodes[first_child..first_child + child_count]
  at = children.partition_point(child => child.letter < letter)
  if children.get(at)?.letter == some(letter) { first_child + u32(at) } else { none }
}

// The longest node that a text ends with, if that was `from` before the text's last letter.
fn Stock.step(self, from: u32, letter: Char) -> u32 {
  var node = from
  loop {
    if @child(node, letter) is some(next) { return next }
    if node == root { return root }
    node = @nodes[node].fallback
  }
}

// For each letter, the size of the longest phrase that ends with it, or 0. Like an excused phrase,
// a stock phrase isn't found before a voicing mark, which may make it another word.
fn Stock.phrase_sizes(self, letters: [Char]) -> List<Size> {
  claim result.size == letters.size

  var sizes = List<Size>(), node = root
  for at, letter in letters {
    node = @step(node, letter)
    is_voiced = letters.get(at + 1) is some(next) and is_voicing_mark(next)
    sizes.push(if is_voiced { 0 } else { @nodes[node].phrase_size })
  }

  sizes
}

// Whether the letter at `at` is part of a phrase, given the sizes of those that end at each letter.
spec fn is_in_phrase(sizes: [Size], at: Int) -> Bool {
  any last in 0..sizes.size { last - sizes[last] < at <= last }
}

// The positions of the letters that are in no stock phrase, in order.
pub fn Stock.positions_left(self, letters: [Char]) -> List<Size> {
  claim is_rising(result) and every at in result { at < letters.size }
  claim every at in 0..letters.size {
    result.has(at) == not is_in_phrase(@phrase_sizes(letters), at)
  }

  var left = List<Size>()
  sizes = @phrase_sizes(letters)
  for at, size in sizes {
    invariant is_rising(left) and every kept in left { kept < at }
    invariant every earlier in 0..at { left.has(earlier) == not is_in_phrase(sizes[..at], earlier) }

    left.push(at)
    spec before = left
    while left.last() is some(last) and last > at - size {
      invariant every gone in left.size..before.size { before[gone] > at - size }

      _ = left.pop()
    }
  }

  left
}

// What's left of a normalized text once its stock phrases are out, joined up.
pub fn Stock.strip(self, letters: [Char]) -> List<Char> {
  claim result.size == @positions_left(letters).size
  claim every place, at in @positions_left(letters) { result[place] == letters[at] }

  @positions_left(letters).map(at => letters[at])
}

pub fn Stock.fingerprint(self, title: [Char], description: [Char]) -> Fingerprint {
  // Screening's claims go by this function, so they wouldn't notice a slip in it.
  claim result == resemblance.fingerprint(@strip(title), @strip(description))

  resemblance.fingerprint(@strip(title), @strip(description))
}

// The runs of the whole text that a rejected listing has too, once the stock phrases are out. A run
// breaks in two where one was taken out of it.
pub fn Stock.shared_runs(self, letters: [Char], rejected: Fingerprint) -> List<Span> {
  claim every run in result { run.start < run.end <= letters.size }
  claim every at in 1..result.size { result[at - 1].end < result[at].start }

  // They cover each letter that's left just if it's shared, and no letter of a stock phrase.
  claim every place, at in @positions_left(letters) {
    result.any(run => run.covers(at))
      == resemblance.shared_runs(@strip(letters), rejected).any(run => run.covers(place))
  }

  claim every at in 0..letters.size {
    if is_in_phrase(@phrase_sizes(letters), at) { not result.any(run => run.covers(at)) }
  }

  left = @positions_left(letters)
  shared = resemblance.shared_runs(@strip(letters), rejected)
  runs_of(picked(left, shared))
}

// The positions whose places in the list are in one of the runs.
fn picked(positions: [Size], runs: [Span]) -> List<Size> {
  proved require is_rising(positions)
  proved require every run in runs { run.start < run.end <= positions.size }
  proved require every at in 1..runs.size { runs[at - 1].end < runs[at].start }
  claim is_rising(result) and every at in result { positions.has(at) }
  claim every place, at in positions { result.has(at) == runs.any(run => run.covers(place)) }

  var found = List<Size>()
  for run in runs { found.extend(positions[run.start..run.end]) }

  found
}

// Joins rising positions where they touch.
fn runs_of(positions: [Size]) -> List<Span> {
  proved require is_rising(positions)
  claim every run in result { run.start < run.end }
  claim every at in 1..result.size { result[at - 1].end < result[at].start }
  claim every at: Size { result.any(run => run.covers(at)) == positions.has(at) }

  var runs = List<Span>()
  for at in positions {
    if edit runs.last() is some(last) and last.end == at {
      last.end += 1
    } else {
      runs.push(Span { start: at, end: at + 1 })
    }
  }

  runs
}

spec fn is_rising(positions: [Size]) -> Bool {
  every later in 0..positions.size {
    every earlier in 0..later { positions[earlier] < positions[later] }
  }
}
