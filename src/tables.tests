fn replacing(pairs: [(Str, Str)]) -> SpellingTable {
  var result = SpellingTable {}
  for (key, replacement) in pairs { result.replace[key] = replacement }
  result
}

test "replacements chain across tables, in either order" {
  (width, kana) = (replacing([("ｶ", "カ")]), replacing([("カ", "か")]))
  normalizer = merge(each([width, kana], [kana, width]))
  expect normalizer.letters_of("ｶカか") == "かかか".char_list()
}

test "ignored characters are dropped from a replacement, unless they're kept by name" {
  symbols = SpellingTable { ignore: [:punctuation, :symbol] }
  normalizer = merge([replacing([("㈱", "(株)"), ("＋", "+"), ("+", "+")]), symbols])
  expect normalizer.letters_of("㈱＋!") == "株+".char_list()
}

test "two tables may repeat an entry, but not contradict each other" {
  expect merge([replacing([("a", "b")]), replacing([("a", "b")])]).letters_of("a") == ['b']
  expect merge([replacing([("a", "b")]), replacing([("a", "c")])]) fails BadEntry {
    character: 'a',
    fault: :conflict,
  }
}

expect merge([replacing([("a", "b"), ("b", "a")])]) fails BadEntry { fault: :endless, .. }
expect merge([replacing([("a", "ab")])]) fails BadEntry { fault: :too_long, .. }
expect merge([replacing([("a", "bbb"), ("b", "ccc")])]) fails BadEntry { fault: :too_long, .. }

type Letter = a | b | c | d

test "whatever tables are accepted, normalizing twice changes nothing" (
  entries: List<(Letter, Letter?, Letter?)>,
) {
  var spelling_table = SpellingTable {}
  for (key, first, second) in entries {
    spelling_table.replace[key.name] = "{first?.name else ""}{second?.name else ""}"
  }

  normalizer = merge([spelling_table]) catch _ { return }
  letters = normalizer.letters_of("abcd")
  expect normalizer.letters_of(spelling.text_of(letters)) == letters
}
