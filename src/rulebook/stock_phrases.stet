// The list of stock phrases.
part of rulebook

// There's no row until an admin first saves a list.
pub fn Rulebook.stock(self) -> Frozen<Stock> {
  @stock_phrases.get(only) else Frozen.of(Stock.empty())
}

pub fn Rulebook.put_stock_phrases(edit self, phrases: Phrases, now: Moment) {
  claim if (old self).is_consistent() { @is_consistent() }
  claim fails == phrases.any(phrase => (old self).normalizer().letters_of(phrase).is_empty())
  claim if succeeds { @stock().phrases == phrases } else { identical(self, old self) }

  normalizer = @normalizer()
  for at, phrase in phrases {
    word = Word.of(normalizer.letters_of(phrase))
    _ = error.check_field("phrases[{at}]", word, "has only characters that the tables ignore")
  }

  @stock_phrases.put(only, Frozen.of(Stock(normalizer, phrases)))
  @refresh_after(none, now)
}
