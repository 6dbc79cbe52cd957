import ./spelling { Normalizer, readable }

pub const standard: Normalizer = merged()

fn merged() -> Normalizer {
  tables.merge(all.map(((_, each)) => each)) catch _ { panic("a clash") }
}

fn normalized(text: Str) -> Text { readable(standard.letters_of(text)) }

expect normalized(each("たばこ", "タバコ", "ﾀﾊﾞｺ", "たﾊﾞコ", "タハ゛コ", "た・ば・こ", "㋟㋩ﾞ㋙"))
  == "たばこ"

expect normalized(each("タ☆バ😀コ", "タ\u{200b}バ\u{fe0f}コ", "タ\nバ\u{3000}コ", "ターバ〜コ"))
  == "たばこ"

expect normalized(each("GUCCI", "ＧＵＣＣＩ", "g.u.c.c.i", "ⓖⓤⓒⓒⓘ", "𝐆𝐮𝐜𝐜𝐢", "Gücci")) == "gucci"
expect normalized(each("シャネル", "ｼｬﾈﾙ", "シヤネル")) == "しやねる"
expect normalized(each("大麻", "⼤⿇", "大゛麻", "大ｰ麻")) == "大麻"
expect normalized("㌫") == "ぱせんと"

// Voicing still tells words apart.
expect normalized("バッグ パック バック") == "ばつぐぱつくばつく"

test "every kana normalizes as its other widths and its other syllabary do" {
  for c in characters('ぁ', 'ゖ') {
    katakana = Char.of(u32(Int(c) + 0x60)) else panic("a surrogate")
    expect normalized("{c}") == normalized("{katakana}")
    expect normalized("{c}") == normalized(unicode.nfd("{katakana}"))
  }

  for plain in characters('ｦ', 'ﾝ') {
    for mark in ["", "ﾞ", "ﾟ"] {
      expect normalized("{plain}{mark}") == normalized(unicode.nfkc("{plain}{mark}"))
    }
  }
}

test "normalizing twice changes nothing" (text: Text) {
  letters = standard.letters_of(text)
  expect standard.letters_of(text_of(letters)) == letters
  expect standard.letters_of(readable(letters)) == letters
}
