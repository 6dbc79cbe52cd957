import error
import ./exceptions { Scope }
import ./fixtures { book_with, exception_to, term }
import ./listing { Description, Title }
import ./spelling { text_of }
import ./tables

// The passages of a description that are flagged.
fn flagged(book: Rulebook, description: Str) -> List<Text> {
  typed = description.char_list()
  screen(book, Wording { title: "品", description })
    .flat_map(flag => flag.in_description.map(span => text_of(typed[span.start..span.end])))
}

test "a passage is what was typed, from the term's first character to its last" {
  book = book_with(["タバコ", "キロ", "GUCCI"])
  expect flagged(book, "😀☆ﾀ･ﾊﾞ･ｺ☆とたばこ") == ["ﾀ･ﾊﾞ･ｺ", "たばこ"]
  expect flagged(book, "ｇ ｕ ｃ ｃ ｉ、3㌖") == ["ｇ ｕ ｃ ｃ ｉ", "㌖"]
  expect flagged(book, "たはこ、だばこ、たばのこ").is_empty()
  expect flagged(book, "たばご、ﾀﾊﾞｺﾞ") == ["たばご", "ﾀﾊﾞｺ"]
}

test "a term that ends in a voiced kana needs that very mark" {
  expect flagged(book_with(["ハーブ"]), "ハーフ、ハープ、ﾊｰﾌﾞ、ハーブ☆ﾟ") == ["ﾊｰﾌﾞ", "ハーブ"]
}

test "a term isn't hidden by its case, its accents, its style or the size of its kana" {
  book = book_with(["GUCCI", "CHANEL", "Tiffany", "водка", "タバコ", "大麻"])
  for typed in ["GỤCCỊ", "𝔾𝕌ℂℂ𝕀", "𝑐ℎ𝑎𝑛𝑒𝑙", "Tiﬀany", "ВОДКА", "タバ\u{1b155}", "大\u{2fa15}"] {
    expect flagged(book, typed) == [typed]
  }
}

test "with a table that drops the voicing marks, none of them hides a term" {
  var book = book_with(["ナイフ", "タバコ"])
  unvoiced = tables.SpellingTable { replace: Map.of_pairs([("\u{309a}", ""), ("\u{3099}", "")]) }
  book.put_table("unvoiced", unvoiced, Moment.epoch())
  expect flagged(book, "ナイフ☆ﾟと゛タバコ゛とタ・゛バコ") == ["タバコ", "タ・゛バコ", "ナイフ"]
}

test "a term inside another is flagged too" {
  expect flagged(book_with(["大麻", "大麻草"]), "大麻草") == ["大麻", "大麻草"]
}

test "a term doesn't run from the title into the description" {
  expect screen(book_with(["象牙"]), Wording { title: "象", description: "牙" }).is_empty()
}

// The ways to write each kana of たばこ, and what may come between them.
const spellings: List<List<Text>> = [
  ["た", "タ", "ﾀ", "㋟"],
  ["ば", "バ", "ﾊﾞ", "ハ・゛"],
  ["こ", "コ", "ｺ", "㋙"],
]

const fillers: List<Text> = ["", "・", "\u{3000}", "☆😀", "\u{200b}", "ー", "\n", "\u{fe0f}"]
const endings: List<Text> = ["", "品", "゛", "ﾞ", "ﾟ", "☆ﾞ", " (\u{3099}∀\u{309a})", "ー゛゜"]

test "however a term is disguised, and whatever is around it, its exact characters are flagged" (
  before: Text,
  after: Text,
  choices: [u8; 6],
) {
  disguised = spellings[0][choices[0] % 4]
    + fillers[choices[1] % 8]
    + spellings[1][choices[2] % 4]
    + fillers[choices[3] % 8]
    + spellings[2][choices[4] % 4]
  description = Description.of("{before}{disguised}{endings[choices[5] % 8]}{after}") else return
  flags_found = screen(book_with(["たばこ"]), Wording { title: "品", description })
  start = before.char_count()
  expect flags_found[0].in_description.has(Span { start, end: start + disguised.char_count() })
}

fn resembled(book: Rulebook, title: Title) -> Text? {
  :resemblance(likeness) = (try screen(book, Wording { title }).last()).reason else return none
  likeness.listing
}

test "the closest rejection is reported, and the earliest if they tie" {
  var book = book_with([])
  book.add_rejection("near", Wording { title: "鼈甲の眼鏡枠、昭和初期" })
  book.add_rejection("same", Wording { title: "鼈甲の眼鏡枠、大正時代" })
  book.add_rejection("tied", Wording { title: "鼈甲の眼鏡枠、大正時代" })
  expect resembled(book, "鼈甲ノ眼鏡枠★大正時代") == some("same")
}

test "a rejection is still recognized after the tables change" {
  var book = book_with([])
  book.add_rejection("old", Wording { title: "ベッコウ" })
  book.remove_table("kana", Moment.epoch())
  expect resembled(book, "ベッコウ") == some("old")
}

test "nothing is screened until every rejection has caught up with the latest tables" {
  var book = book_with([])
  for number in 10..50 {
    book.add_rejection("{number}", Wording { title: "本", description: "ホ".repeat(5_000) })
  }

  book.add_rejection("last", Wording { title: "ﾍﾞｯｺｳ" })
  book.remove_table("kana", Moment.epoch())
  book.continue_refresh()
  book.remove_table("width", Moment.epoch())
  while book.is_refreshing() {
    expect resembled(book, "ﾍﾞｯｺｳ") fails error.Error { status: 503, .. }
    book.continue_refresh()
  }

  expect resembled(book, "ﾍﾞｯｺｳ") == some("last")
}

test "nothing is screened until every rejection has caught up with the latest stock phrases" {
  var book = book_with([])
  for number in 10..50 {
    book.add_rejection("{number}", Wording { title: "本", description: "ホ".repeat(5_000) })
  }

  book.add_rejection("last", Wording { title: "鼈甲、送料込みで即購入できます" })
  book.put_stock_phrases(["ホ"], Moment.epoch())
  book.continue_refresh()
  book.put_stock_phrases(["送料込みで即購入できます"], Moment.epoch())
  expect book.is_refreshing()
  while book.is_refreshing() {
    expect resembled(book, "鼈甲") fails error.Error { status: 503, .. }
    book.continue_refresh()
  }

  expect resembled(book, "鼈甲") == some("last")
}

fn excuse(edit book: Rulebook, reason: Reason, scope: Scope) {
  book.grant("{book.exceptions.size()}", exception_to(reason, scope))
}

test "an exception excuses its term inside its phrase, however that's spelled, and nowhere else" {
  var book = book_with(["象牙", "タバコ"])
  excuse(edit book, term("象牙"), :phrase("象牙色"))
  expect flagged(book, "象牙色の箸、象☆牙☆色の皿").is_empty()
  expect flagged(book, "象牙色の箱に本象・牙の箸") == ["象・牙"]
  expect flagged(book, "象牙色のﾀﾊﾞｺ") == ["ﾀﾊﾞｺ"]
}

test "an exception doesn't excuse another term, even inside its own phrase or wording" {
  var book = book_with(["象牙", "タバコ", "象牙色"])
  whole = Wording { title: "品", description: "象牙色のタバコ入れ" }
  excuse(edit book, term("象牙"), each(Scope.phrase("象牙色のタバコ入れ"), Scope.wording(whole)))
  expect flagged(book, whole.description) == ["タバコ", "象牙色"]
}

test "an exception doesn't excuse an occurrence that only overlaps its phrase" {
  var book = book_with(["ああ"])
  excuse(edit book, term("ああ"), :phrase("いああ"))
  expect flagged(book, "いあ・あ★あ") == ["あ★あ"]
}

test "voicing counts in an excused phrase, even after its last letter" {
  var book = book_with(["タバコ", "バック"])
  excuse(edit book, term("タバコ"), :phrase("タバコケース"))
  excuse(edit book, term("バック"), :phrase("バッグ"))
  expect flagged(book, "タバコケースとバッグ").is_empty()
  expect flagged(book, "たばこケーズ、ﾀﾊﾞｺゲース、バック") == ["たばこ", "ﾀﾊﾞｺ", "バック"]
}

test "a phrase that a new table cuts down to its term excuses nothing" {
  var book = book_with(["象牙"])
  excuse(edit book, term("象牙"), :phrase("象牙色"))
  book.put_table(
    "more",
    tables.SpellingTable { replace: Map.of_pairs([("色", "")]) },
    Moment.epoch(),
  )
  expect flagged(book, "本物の象牙") == ["象牙"]
}

test "an exception to a rejection covers one wording and that rejection alone" {
  var book = book_with([])
  book.add_rejection("first", Wording { title: "鼈甲の眼鏡枠、大正時代" })
  wooden = Wording { title: "木の眼鏡枠、大正時代" }
  excuse(edit book, screen(book, wooden)[0].reason, :wording(wooden))
  expect resembled(book, "木ノ眼鏡枠★大正時代") is none
  expect resembled(book, "亀の眼鏡枠、大正時代") == some("first")
  book.add_rejection("second", Wording { title: "象の眼鏡枠、大正時代" })
  expect resembled(book, "木の眼鏡枠、大正時代") == some("second")
}

test "the same exception is only kept once" {
  var book = book_with(["象牙"])
  for phrase in ["象牙色", "象・牙・色", "象牙風"] {
    excuse(edit book, term("象牙"), :phrase(phrase))
  }

  expect book.exceptions.size() == 2
}
