import ./fixtures { standard }

fn normalized(text: Str) -> Text { standard.readable(standard.letters_of(text)) }

expect normalized(each("たばこ", "タバコ", "ﾀﾊﾞｺ", "たﾊﾞコ", "タハ゛コ", "た・ば・こ", "㋟㋩ﾞ㋙"))
  == "たばこ"

expect normalized(each("タ☆バ😀コ", "タ\u{200b}バ\u{fe0f}コ", "タ\nバ\u{3000}コ", "ターバ〜コ"))
  == "たばこ"

expect normalized(each("GUCCI", "ＧＵＣＣＩ", "g.u.c.c.i", "ⓖⓤⓒⓒⓘ", "𝐆𝐮𝐜𝐜𝐢", "Gücci")) == "gucci"
expect normalized(each("シャネル", "ｼｬﾈﾙ", "シヤネル")) == "しやねる"
expect normalized(each("大麻", "⼤⿇", "大゛麻", "大ｰ麻")) == "大麻"
expect normalized("㌫") == "ぱせんと"

// Voicing still tells words apart.
expect normalized("バッグ パック バック") == "ばつぐぱつくばつく"

test "every kana normalizes as its other widths and its other syllabary do" {
  for c in characters('ぁ', 'ゖ') {
    katakana = Char.of(u32(Int(c) + 0x60)) else panic("a surrogate")
    expect normalized("{c}") == normalized("{katakana}")
    expect normalized("{c}") == normalized(unicode.nfd("{katakana}"))
  }

  for plain in characters('ｦ', 'ﾝ') {
    for mark in ["", "ﾞ", "ﾟ"] {
      expect normalized("{plain}{mark}") == normalized(unicode.nfkc("{plain}{mark}"))
    }
  }
}

test "every letter and number in Unicode normalizes as its plain form and its lower case do" {
  for code in 0..=0x10_ffff {
    c = Char.of(u32(code)) else continue
    if unicode.category(c).label[0] is not 'L' | 'N' { continue }

    // A table has no room for the 11,172 Hangul syllables, or for a ligature of 18 characters.
    if c is '가'..='힣' | '\u{fdfa}' { continue }
    for form in [unicode.nfkd("{c}"), unicode.lower("{c}")] {
      expect (c, standard.letters_of("{c}")) == (c, standard.letters_of(form))
    }
  }
}

// They come in whole alphabets, such as Ⓐ to Ⓩ, and not all of those have a plain form to go by.
test "every symbol that Unicode gives a case is read as its letter" {
  cased = characters('0', '\u{10ffff}').filter(
    c => unicode.category(c).label[0] == 'S' and (unicode.is_upper(c) or unicode.is_lower(c))
  )
  expect cased.size > 0
  for alphabet in cased.chunks(26) {
    expect (alphabet[0], normalized(text_of(alphabet)))
      == (alphabet[0], "abcdefghijklmnopqrstuvwxyz")
  }
}

// Unicode calls some of these letters. Those that really are, such as ʰ, have a plain form.
test "every spacing modifier that has no plain form is ignored" {
  for c in characters('\u{2b0}', '\u{2ff}') {
    if unicode.nfkd("{c}") == "{c}" { expect (c, normalized("タ{c}バ{c}コ")) == (c, "たばこ") }
  }
}

test "every round mark that's typed for まる is ignored, even in a number" {
  for c in "○◯〇●◎◦⚪⚫⭕❍∘°。゜・".chars { expect (c, normalized("二{c}二四")) == (c, "二二四") }
}

test "no other letter or number is ignored, unless its plain form is" {
  dropped = characters('0', '\u{10ffff}').filter(c => {
    unicode.category(c).label[0] is 'L' | 'N'
      and not unicode.is_default_ignorable(c)
      and unicode.nfkd("{c}") == "{c}"
      and standard.letters_of("{c}").is_empty()
  })

  marks = characters('\u{2b9}', '\u{2c1}') + characters('\u{2c6}', '\u{2d1}')
  expect text_of(dropped) == "{text_of(marks)}\u{2ec}\u{2ee}〇ー"
}

// A symbol that only stands for letters can't be used to split a term.
expect normalized("タ™バ℃コ№") == "たばこ"

test "normalizing twice changes nothing" (text: Text) {
  letters = standard.letters_of(text)
  expect standard.letters_of(text_of(letters)) == letters
  expect standard.letters_of(standard.readable(letters)) == letters
}

test "under any of the tables, two forms of a text are shown alike just when they normalize alike" (
  is_in_force: [Bool; 4],
  drawn: Text,
) {
  var in_force = List<SpellingTable>()
  for at, (_, spelling_table) in all {
    if is_in_force[at] { in_force.push(spelling_table) }
  }

  normalizer = tables.merge(in_force)

  for text in [drawn, "ば", "バ", "ﾊﾟ", "ヷ", "ゞ", "é", "담", "\u{2126}", "\u{2fa15}"] {
    own = normalizer.letters_of(text)
    for form in [unicode.nfc(text), unicode.nfd(text), unicode.nfkc(text), unicode.nfkd(text)] {
      other = normalizer.letters_of(form)
      expect (normalizer.readable(own) == normalizer.readable(other)) == (own == other)
    }
  }
}
