fn small_normalizer() -> Normalizer {
  pairs = [
    ('ｶ', "か"),
    ('ﾞ', "\u{3099}"),
    ('が', "か\u{3099}"),
    ('㌔', "きろ"),
    ('ー', ""),
    ('+', "+"),
  ]
  Normalizer {
    replacements: Map.of(pairs, ((c, letters)) => (c, letters.char_list())),
    ignored: [:punctuation, :symbol, :space, :invisible],
  }
}

fn normalized(text: Str) -> Text {
  normalizer = small_normalizer()
  normalizer.readable(normalizer.letters_of(text))
}

expect normalized("") == ""
expect normalized("ｶー☆\u{200b}　㌔。\n") == "かきろ"

// A replacement wins over an ignored kind.
expect normalized("a+b=c") == "a+bc"

// A voicing mark joins its kana across symbols, and is dropped where it voices nothing.
expect normalized(each("が", "ｶﾞ", "ｶ・ﾞ", "がﾞﾞ", "ﾞが")) == "が"
expect normalized("大ﾞ麻") == "大麻"

// These tables don't split ぎ, so a き with a mark mustn't be shown as one.
expect normalized("ぎきﾞ") == "ぎき◌\u{3099}"

test "each kind of character is ignored only when a table asks" {
  (kind, c) = each(
    (Kind.punctuation, '・'),
    (Kind.symbol, '😀'),
    (Kind.space, '\u{3000}'),
    (Kind.mark, '\u{301}'),
    (Kind.invisible, '\u{3164}'),
    (Kind.unassigned, '\u{e000}'),
  )
  expect Normalizer { ignored: [kind] }.ignores(c)
  expect not Normalizer { ignored: Kind.all.filter(other => other != kind) }.ignores(c)
}

test "a run of letters is traced to its typed characters, without the symbols around it" {
  normalizer = small_normalizer()
  traced = Traced(normalizer, "😀☆ｶ・ﾞ ㌔!")
  expect normalizer.readable(traced.letters) == "がきろ"
  expect traced.typed_span(Span { start: 0, end: 2 }) == Span { start: 2, end: 5 }
  expect traced.typed_span(Span { start: 0, end: 3 }) == Span { start: 2, end: 7 }
  expect traced.typed_span(Span { start: 3, end: 4 }) == Span { start: 6, end: 7 }
}
