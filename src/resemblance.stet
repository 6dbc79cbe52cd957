// How much a listing resembles one that was rejected.
//
// Japanese has no spaces between words, so texts are compared by their *fragments*: the short runs
// of letters that begin at each position. Reordering sentences or changing particles leaves most of
// those as they were.
import bitset { BitSet }
import xxh
import ./spelling { Span, is_voicing_mark }

// A listing that scores this many percent is held. Rewriting every sentence of a description
// leaves about this much.
pub const threshold = 40

// A shorter rejection could turn up inside a long, unrelated listing by chance.
const min_fragments_to_contain = 12

// A fragment is about as telling as two kanji, three kana or five Latin letters.
const fragment_weight = 5

table weight(letter: Char) -> Int {
  '\u{0}'..='\u{2fff}'     => 1
  '\u{3099}' or '\u{309a}' => 0
  '\u{3000}'..='\u{30ff}'  => 2
  _                        => 3
}

// Hashes are short enough for a bit set. Even with the longest listing, only about 1% of another's
// fragments would match by accident.
const hash_bits = 22

data Fragment { run: Span, hash: u32 }

// A text that's too short for a fragment counts as one.
fn fragments(letters: [Char]) -> List<Fragment> {
  claim every fragment in result {
    fragment.run.start < fragment.run.end <= letters.size
      and fragment.hash == hash_of(letters[fragment.run.start..fragment.run.end])
  }

  claim every later in 0..result.size {
    every earlier in 0..later { result[earlier].run.start < result[later].run.start }
  }

  claim result.is_empty() == letters.is_empty()

  var found = List<Fragment>()
  for start, letter in letters {
    if is_voicing_mark(letter) { continue }
    end = fragment_end(letters, start) else break
    found.push(Fragment { run: Span { start, end }, hash: hash_of(letters[start..end]) })
  }

  if found.is_empty() and not letters.is_empty() {
    found.push(Fragment { run: Span { start: 0, end: letters.size }, hash: hash_of(letters) })
  }

  found
}

// Returns none if too few letters are left. A fragment never parts a kana from its voicing mark.
fn fragment_end(letters: [Char], start: Size) -> Size? {
  claim if result is some(end) { start < end <= letters.size }

  var total = 0
  for at in start..letters.size {
    if total >= fragment_weight and not is_voicing_mark(letters[at]) { return at }
    total += weight(letters[at])
  }

  if total >= fragment_weight { letters.size } else { none }
}

// Fingerprints are stored, so a change to the fragments or their hash needs them all made again.
fn hash_of(letters: [Char]) -> u32 { xxh.xxh32(spelling.text_of(letters)) >> (32 - hash_bits) }

// The hashes of a listing's fragments, in order and without repeats.
pub type Fingerprint = List<u32>

pub fn fingerprint(title: [Char], description: [Char]) -> Fingerprint {
  claim every hash: u32 {
    result.has(hash)
      == (fragments(title).any(fragment => fragment.hash == hash)
        or fragments(description).any(fragment => fragment.hash == hash))
  }

  claim result.all_distinct(hash => hash)

  var hashes = (fragments(title) + fragments(description)).map(fragment => fragment.hash)
  hashes.sort()
  hashes.dedup()
  hashes
}

// Whether a new listing is at least that many percent like a rejected one.
pub spec fn scores(new: [u32], rejected: [u32], at_least: Int) -> Bool {
  opaque
  reaches(rejected.count(hash => new.has(hash)), rejected.size, new.size, at_least)
}

spec fn reaches(in_both: Int, in_rejected: Int, in_new: Int, at_least: Int) -> Bool {
  is_common = 100 * 2 * in_both >= at_least * (in_rejected + in_new)
  is_contained = in_rejected >= 12 and 100 * in_both >= at_least * in_rejected
  at_least <= 100 and (is_common or is_contained)
}

// A new listing's fingerprint, made ready to be compared with many others.
pub type Probe { pub readonly print: Fingerprint, hashes: BitSet }
  claim every hash: u32 { @hashes.has(hash) == @print.has(hash) }

pub fn Probe.new(take print: Fingerprint) -> Probe {
  claim result.print == print

  Probe { hashes: BitSet.of(print.map(hash => Size(hash))), print }
}

pub fn Probe.percent_like(self, rejected: Fingerprint) -> Int {
  claim every at_least: Int { (result >= at_least) == scores(@print, rejected, at_least) }

  percent(rejected.count(hash => @hashes.has(hash)), rejected.size, @print.size)
}

// The higher of two scores: how much of the two texts is common to both (Dice's coefficient), and
// how much of the rejected text is in the new one, which padding can't lower.
fn percent(in_both: Size, in_rejected: Size, in_new: Size) -> Int {
  require in_both <= in_rejected and in_both <= in_new
  claim every at_least: Int {
    (result >= at_least) == reaches(in_both, in_rejected, in_new, at_least)
  }

  if in_rejected + in_new == 0 { return 100 }  // Both are nothing but symbols.
  common = 200 * in_both / (in_rejected + in_new)
  if in_rejected < min_fragments_to_contain { return common }
  max(common, 100 * in_both / in_rejected)
}

// The runs of `letters` that a rejected listing has too, joined where they touch.
pub fn shared_runs(letters: [Char], rejected: Fingerprint) -> List<Span> {
  claim every run in result { run.start < run.end <= letters.size }
  claim every at in 1..result.size { result[at - 1].end < result[at].start }
  claim every at: Int {
    result.any(run => run.covers(at))
      == fragments(letters).any(fragment => rejected.has(fragment.hash) and fragment.run.covers(at))
  }

  hashes = Set.of(rejected)
  var runs = List<Span>()
  found = fragments(letters)
  for done, Fragment { run, hash } in found {
    invariant every later in done..found.size {
      every joined in runs { joined.start < found[later].run.start }
    }

    invariant every at: Int {
      runs.any(joined => joined.covers(at))
        == found[..done].any(fragment => rejected.has(fragment.hash) and fragment.run.covers(at))
    }

    if not hashes.has(hash) { continue }
    if edit runs.last() is some(last) and run.start <= last.end {
      last.end = max(last.end, run.end)
    } else {
      runs.push(run)
    }
  }

  runs
}
