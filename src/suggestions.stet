// Finds the sentences that many sellers use, which staff may want to list as stock phrases.
import json { Json }
import xxh
import ./listing { Description, Phrase }
import ./spelling { Normalizer, text_of }
import ./stock { Stock }

pub const max_sources = 2_000
const min_sellers = 3
const max_suggestions = 50

// A published listing.
pub data Source { seller: Text, description: Description }

pub data Suggestion is Json { text: Phrase, sellers: Int }

// A sentence, as a range of bytes in one source's description. There can be five million of these.
data Place { source: u16, start: u16, end: u16 }

// `sources` go from the newest to the oldest.
pub fn suggest(normalizer: Normalizer, listed: Stock, sources: [Source]) -> List<Suggestion> {
  // The list would accept each one as it stands.
  claim every suggestion in result { has_letters(normalizer, suggestion.text) }

  // Tallying all the sentences at once could take more memory than a request has. So they're sorted
  // into piles by a hash of their letters, and only the best so far outlast each pile's tally.
  var piles = Map<u16, List<Place>>()
  for at, source in sources {
    for (start, end) in sentences(source.description) {
      letters = normalizer.letters_of(source.description[start..end])
      place = Place { source: u16(at), start: u16(start), end: u16(end) }
      piles.get_or_insert(u16.wrap(xxh.xxh32(text_of(letters))), []).push(place)
    }
  }

  var best = List<Suggestion>()
  for _, pile in piles {
    best.append(common_sentences(normalizer, listed, sources, pile))
    best.sort_by(suggestion => (-suggestion.sellers, suggestion.text[..]))
    best.truncate(max_suggestions)
  }

  best
}

spec fn has_letters(normalizer: Normalizer, text: Str) -> Bool {
  normalizer.normal(text.char_list()).size > 0
}

// The byte range of each sentence that's of a size to be a phrase.
fn sentences(description: Str) -> List<(Size, Size)> {
  var found = List<(Size, Size)>(), start: Size = 0, end: Size = 0
  for c in "{description}\n".chars {
    if c is '\n' | '\r' | '。' | '｡' | '!' | '！' | '?' | '？' {
      if Phrase.of(description[start..end]) is not none { found.push((start, end)) }
      start = end + c.utf8_size()
    }

    end += c.utf8_size()
  }

  found
}

// `text` is how the sentence was typed at the first place that has it.
data Tally { text: Str, sellers: Set<Str> = Set() }

fn common_sentences(
  normalizer: Normalizer,
  listed: Stock,
  sources: [Source],
  places: [Place],
) -> List<Suggestion> {
  claim every suggestion in result { has_letters(normalizer, suggestion.text) }

  var tallies = Map<List<Char>, Tally>()
  for place in places {
    invariant every letters, tally in tallies {
      letters == normalizer.normal(tally.text.char_list())
    }

    source = sources[place.source]
    text = source.description[place.start..place.end]
    tallies.get_or_insert(normalizer.letters_of(text), Tally { text }).sellers.add(source.seller)
  }

  tallies.filter_map((letters, tally) => {
    if tally.sellers.size < min_sellers or listed.strip(letters).is_empty() { return none }
    Suggestion { text: tally.text, sellers: tally.sellers.size }
  })
}
