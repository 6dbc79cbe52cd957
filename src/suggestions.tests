import random { Rng }
import ./fixtures { standard }
import ./stock { Phrases }

// Each description is from a seller of its own, and the newest is first.
fn suggested(descriptions: [Str], phrases: Phrases = []) -> List<Text> {
  sources = List.filled_by(descriptions.size, at => Source {
    seller: "{at}",
    description: descriptions[at],
  })

  suggest(standard, Stock(standard, phrases), sources).map(suggestion => "{suggestion.text}")
}

fn from_three(description: Str, phrases: Phrases = []) -> List<Text> {
  suggested([description, description, description], phrases)
}

test "a sentence ends at a line break, a full stop, an exclamation or a question, and nothing else" {
  expect from_three("a\nb\rc。d｡e!f！g?h？i.j、k\u{2028}l")
    == ["a", "b", "c", "d", "e", "f", "g", "h", "i.j、k\u{2028}l"]
}

test "a sentence is given as it's first typed in the newest listing that has it" {
  expect suggested(["本", "箱。 送料込ミ☆。送料込み", "送料込み", "送料込ﾐ"]) == [" 送料込ミ☆"]
}

test "a sentence of over 200 typed characters doesn't count, though an alike one may" {
  (longest, too_long) = ("𠮷" + "😀".repeat(199), "𠮷" + "☆".repeat(200))
  expect suggested([too_long, longest, "𠮷"]).is_empty()
  expect suggested([too_long, longest, "𠮷", "𠮷"]) == [longest]
}

test "a sentence needs a letter that's in no stock phrase, and is compared whole" {
  expect from_three("☆。。送料込み。送料込みです", ["送料", "込み"]) == ["送料込みです"]
  expect suggested(["美品", "美品送料込み", "送料込み美品"], ["送料込み"]).is_empty()
}

test "ties go by code point, and only the first 50 are given" {
  expect from_three("𠮷。ｱ。b。C") == ["C", "b", "ｱ", "𠮷"]
  numbers = List.filled_by(60, at => "{at + 10}")
  all = numbers.reversed().join("。")
  expect suggested([all, all, all, "69"]) == ["69"] + numbers[..49]
}

test "the last sentence of the longest description is found" {
  expect from_three("😀".repeat(4_998) + "。本") == ["本"]
}

// A slow, plain version, written from NOTES.md, for lists whose only phrase is `a`.
fn plain_suggestions(sources: [Source]) -> List<Suggestion> {
  var uses = List<(Text, Text, List<Char>)>()
  for source in sources {
    for text in source.description.replace("。", "!").split('!') {
      uses.push((source.seller, text, standard.letters_of(text)))
    }
  }

  var found = List<Suggestion>()
  for at, (_, text, letters) in uses {
    if letters.all(letter => letter == 'a') or uses[..at].any(use => use.2 == letters) { continue }
    sellers = Set.of(uses.filter(use => use.2 == letters).map(use => use.0)).size
    if sellers >= 3 { found.push(Suggestion { text, sellers }) }
  }

  found.sort_by(suggestion => suggestion.text.char_list())
  found.sort_by(suggestion => -suggestion.sellers)
  found.truncate(50)
  found
}

fn made_up_source(edit rng: Rng) -> Source {
  keys = ["a", "Ａ", "b", "か", "ｶ", "ﾞ", "𠮷", "本", "☆", "。", "。", "!", "!"]
  description = List.filled_by(rng.below(120), _ => keys[rng.below(keys.size)]).join("")
  Source { seller: "{rng.below(8)}", description }
}

test "suggestions agree with a plain version" (seed: u64) {
  var rng = random.new(seed)
  sources = List.filled_by(rng.below(60), _ => made_up_source(edit rng))
  expect suggest(standard, Stock(standard, ["a"]), sources) == plain_suggestions(sources)
}
