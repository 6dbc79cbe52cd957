// The tables that a new server begins with. Staff can replace or remove each of them.
import unicode
import ./spelling { Kind, text_of }
import ./tables { SpellingTable }

pub const all: List<(Text, SpellingTable)> = [
  ("width", width()),
  ("kana", kana()),
  ("voicing", voicing()),
  ("symbols", symbols()),
]

// Letters and numbers become their plain forms, in lower case.
fn width() -> SpellingTable {
  var result = SpellingTable {}
  for c in characters('0', '\u{2ffff}') {
    if is_spelled_out(c) { add(edit result, c, plain_form(c)) }
  }

  // Unicode gives these two alphabets no plain forms.
  add_pairs(edit result, characters('🅐', '🅩'), characters('a', 'z'))
  add_pairs(edit result, characters('🅰', '🆉'), characters('a', 'z'))
  result
}

// Most symbols are left to be ignored. If ™ became letters, inserting it would split a term.
fn is_spelled_out(c: Char) -> Bool {
  match c {
    'ぁ'..='ゞ' | 'ァ'..='ヾ' => false  // The kana and voicing tables have these.
    '가'..='힣' | '\u{fdfa}' => false   // too many for a table, and too long
    '\u{2460}'..='\u{24ff}' => true     // circled letters
    '\u{2f00}'..='\u{2fdf}' => true     // radicals that look like kanji
    '\u{3200}'..='\u{33ff}' => true     // circled kana, and words in a square
    '\u{ff00}'..='\u{ffef}' => true     // full-width and half-width forms
    '\u{1d400}'..='\u{1d7ff}' => true   // bold and italic signs
    '\u{1f100}'..='\u{1f2ff}' => true   // letters and kana in boxes
    else => unicode.category(c).label[0] is 'L' | 'N'
  }
}

// Only letters are folded, or the accent under ᾳ would become one.
fn plain_form(c: Char) -> Text {
  parts = unicode.nfkd("{c}").char_list()
  text_of(parts.map(part => if unicode.is_letter(part) { unicode.fold_char(part) } else { part }))
}

// Katakana become hiragana, and small kana become large ones.
fn kana() -> SpellingTable {
  var result = SpellingTable {}
  add_pairs(edit result, characters('ァ', 'ヶ'), characters('ぁ', 'ゖ'))
  add_pairs(
    edit result,
    "ぁぃぅぇぉっゃゅょゎゕゖ".char_list(),
    "あいうえおつやゆよわかけ".char_list(),
  )
  add_pairs(edit result, characters('ㇰ', 'ㇿ'), "くしすとぬはひふへほむらりるれろ".char_list())
  add_pairs(
    edit result,
    "\u{1b132}\u{1b150}\u{1b151}\u{1b152}\u{1b155}\u{1b164}\u{1b165}\u{1b166}\u{1b167}".char_list(),
    "こゐゑをこゐゑをん".char_list(),
  )
  add_pairs(edit result, "ヷヸヹヺヽヾ".char_list(), "わゐゑをゝゞ".char_list())
  result
}

// A voiced kana becomes its plain kana and a mark, so that が, ｶﾞ and か゛ all agree.
fn voicing() -> SpellingTable {
  var result = SpellingTable {}
  for c in characters('ぁ', 'ゞ') { add(edit result, c, unicode.nfkd("{c}").trim()) }
  result
}

// Unicode counts a few symbols as letters or numbers, so those are dropped by name: the long vowel
// mark and 〇, which sellers swap for dashes and ○, and marks such as ˇ.
fn symbols() -> SpellingTable {
  var result = SpellingTable { ignore: copy Kind.all }
  marks = characters('\u{2b9}', '\u{2c1}') + characters('\u{2c6}', '\u{2d1}')
  for c in "ー〇\u{2ec}\u{2ee}".char_list() + marks { add(edit result, c, "") }
  result
}

fn characters(first: Char, last: Char) -> List<Char> {
  var result = List<Char>()
  for code in Int(first)..=Int(last) {
    if Char.of(u32(code)) is some(c) { result.push(c) }  // A surrogate isn't a character.
  }

  result
}

fn add_pairs(edit to: SpellingTable, keys: [Char], replacements: [Char]) {
  require keys.size == replacements.size

  for at, key in keys { add(edit to, key, "{replacements[at]}") }
}

fn add(edit to: SpellingTable, c: Char, replacement: Str) {
  // allow(slow-guard): this only runs at build time.
  if replacement != "{c}" { to.replace["{c}"] = replacement }
}
