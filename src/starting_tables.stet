// The tables that a new server begins with. Staff can replace or remove each of them.
import unicode
import ./spelling { Kind, text_of }
import ./tables { SpellingTable }

pub const all: List<(Text, SpellingTable)> = [
  ("width", width()),
  ("kana", kana()),
  ("voicing", voicing()),
  ("symbols", symbols()),
]

// The blocks whose characters are other forms of ordinary ones.
const variant_blocks: List<(Char, Char)> = [
  ('A', 'Z'),
  ('À', 'ɏ'),                  // accented Latin letters
  ('\u{2460}', '\u{24ff}'),    // circled letters and digits
  ('\u{2f00}', '\u{2fdf}'),    // radicals that look like kanji
  ('\u{31f0}', '\u{33ff}'),    // circled kana, and words in a square
  ('\u{f900}', '\u{faff}'),    // duplicate kanji
  ('\u{ff00}', '\u{ffef}'),    // full-width and half-width forms
  ('\u{1d400}', '\u{1d7ff}'),  // bold, italic and script letters
  ('\u{1f100}', '\u{1f2ff}'),  // letters and kana in boxes
]

fn width() -> SpellingTable {
  var result = SpellingTable {}
  for (first, last) in variant_blocks {
    for c in characters(first, last) {
      add(edit result, c, unicode.fold_simple(unicode.nfkd("{c}")))
    }
  }

  result
}

// Katakana become hiragana, and small kana become large ones.
fn kana() -> SpellingTable {
  var result = SpellingTable {}
  add_pairs(edit result, characters('ァ', 'ヶ'), characters('ぁ', 'ゖ'))
  add_pairs(
    edit result,
    "ぁぃぅぇぉっゃゅょゎゕゖ".char_list(),
    "あいうえおつやゆよわかけ".char_list(),
  )
  add_pairs(edit result, characters('ㇰ', 'ㇿ'), "くしすとぬはひふへほむらりるれろ".char_list())
  add_pairs(edit result, "ヷヸヹヺヽヾ".char_list(), "わゐゑをゝゞ".char_list())
  result
}

// A voiced kana becomes its plain kana and a mark, so that が, ｶﾞ and か゛ all agree.
fn voicing() -> SpellingTable {
  var result = SpellingTable {}
  for c in characters('ぁ', 'ゞ') { add(edit result, c, unicode.nfkd("{c}").trim()) }
  result
}

// The long vowel mark is dropped along with the dashes that sellers would write in its place.
fn symbols() -> SpellingTable {
  SpellingTable { replace: Map.of_pairs([("ー", "")]), ignore: copy Kind.all }
}

fn characters(first: Char, last: Char) -> List<Char> {
  var result = List<Char>()
  for code in Int(first)..=Int(last) { result.push(Char.of(u32(code)) else panic("a surrogate")) }
  result
}

fn add_pairs(edit to: SpellingTable, keys: [Char], replacements: [Char]) {
  require keys.size == replacements.size

  for at, key in keys { add(edit to, key, "{replacements[at]}") }
}

fn add(edit to: SpellingTable, c: Char, replacement: Str) {
  // allow(slow-guard): this only runs at build time.
  if replacement != "{c}" { to.replace["{c}"] = replacement }
}
