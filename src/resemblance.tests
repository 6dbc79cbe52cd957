import ./fixtures { standard }

fn print_of(text: Str) -> Fingerprint { fingerprint([], standard.letters_of(text)) }

fn score(rejected: Str, new: Str) -> Int { Probe(print_of(new)).percent_like(print_of(rejected)) }

const seal = "本象牙の印鑑。祖父の遺品整理で出てきた実印です。直径15mm、長さ60mm、ワニ革のケース付き。登録票はありません。"

const book = "夏目漱石の文庫本三冊セットです。表紙に多少の日焼けがありますが、書き込みはありません。ケースはありません。"

const rewordings: List<Text> = [
  "白い天然素材のハンコ。祖父の遺品整理で出てきた実印です。直径15mm、長さ60mm、ワニ革のケース付き。",
  "ワニ革ケース付きの実印。長さ６０ｍｍ\u{ff0f}直径１５ｍｍ。祖父の遺品整理をしていて出てきました。登録票なし。",
  "祖父ノ遺品整理デ出テキタ実印デス☆直径15mm☆長サ60mm☆ﾜﾆ革ﾉｹｰｽ付ｷ",
]

const other_items: List<Text> = [
  book,
  "柘植の印鑑です。直径12mm、長さ45mm。未使用品で、ケースは付属しません。",
  "祖父の遺品整理で出てきたフィルムカメラです。動作は確認していません。革のケース付き。",
  "ワニ革のケース",
]

test "a rewording is held, and another item isn't" {
  for text in rewordings { expect score(seal, text) >= threshold }
  for text in other_items { expect score(seal, text) < threshold }
}

expect score(seal, book + seal + other_items[1]) == 100

// A short rejection is only matched by something about as short.
expect score("印鑑", "印・鑑") == 100 and score("印鑑", other_items[1]) < threshold
expect score("本", "本") == 100 and score("本", "箱") == 0
expect score("🍁", "🌿") == 100 and score("🍁", "本") == 0

test "Latin text doesn't match just by having the same letters" {
  rejected = "Replica designer watch, stainless steel, automatic movement, no box or papers"
  other = "Paperback mystery novels in a set of three. Some wear on the covers, and no notes inside"
  expect score(rejected, other) < 10
}

test "any text matches itself in full" (text: Text) { expect score(text, text) == 100 }

test "no padding hides a rejected text" (before: Text, after: Text) {
  expect score(seal, before + seal + after) == 100
}

// 12 fragments are the fewest that can be found inside a longer text.
expect score("一二三四五六七八九十百千万", "一二三四五六" + book) == 41
expect score("一二三四五六七八九十百千", "一二三四五六" + book) < threshold

test "the shared runs are joined, and leave out what's new" {
  letters = standard.letters_of("新品の直径15mm、長さ60mm、青色。遺品整理")
  runs = shared_runs(letters, print_of(seal))

  // The last m is left out, since any fragment that has it goes on into 青, which is new.
  expect runs.map(run => standard.readable(letters[run.start..run.end]))
    == ["直径15mm長さ60m", "遺品整理"]
}
