import random { Rng }
import ./fixtures { standard }

fn stripped(phrases: Phrases, text: Str) -> Text {
  standard.readable(Stock(standard, phrases).strip(standard.letters_of(text)))
}

test "a stock phrase is taken out wherever it occurs, in any alike spelling" {
  expect stripped(["送料込み"], "送料込ミの本、送☆料☆込☆ﾐ") == "の本"
  expect stripped(["送料込み", "送料込ミ"], "本、送料込み") == "本"
}

test "phrases that overlap, or lie inside each other, all go" {
  expect stripped(["送料込み", "込みです"], "本送料込みです箱") == "本箱"
  expect stripped(["ああ"], "本あああ箱あ") == "本箱あ"
  expect stripped(["料", "送料込み"], "送料込みと送料込") == "と送込"
}

test "a phrase that's only made by joining what's left stays" {
  expect stripped(["送料込み", "バック"], "バ送料込みック") == "ばつく"
}

test "a phrase isn't found before a voicing mark" {
  expect stripped(["バック"], "バッグとバック") == "ばつぐと"
  expect stripped(["バック", "バッ"], "バッグ") == "ぐ"
}

test "an empty list, or a phrase with no letters, takes nothing out" {
  expect stripped(each<Phrases>([], ["☆"]), "本☆箱") == "本箱"
  expect Stock.empty().strip(['本', ' ']) == ['本', ' ']
}

// There are so few letters that phrases often overlap, and begin or end alike.
fn made_up_text(edit rng: Rng, size: Int) -> Text {
  keys = ["a", "a", "a", "b", "か", "が", "ﾞ"]
  List.filled_by(size, _ => keys[rng.below(keys.size)]).join("")
}

test "the automaton takes out just what trying each phrase at each position does" (seed: u64) {
  var rng = random.new(seed)
  for _ in 0..20 {
    phrases = List.filled_by(rng.below(12), _ => Phrase(made_up_text(edit rng, 1 + rng.below(7))))
    letters = standard.letters_of(made_up_text(edit rng, rng.below(80)))
    var left = List.filled_by(letters.size, at => at)
    for word in phrases.map(phrase => standard.letters_of(phrase)) {
      for start in 0..letters.size {
        end = start + word.size
        if letters[start..].first_items(word.size) == word
            and letters.get(end) != some('\u{3099}') {
          left.retain(at => not (start <= at < end))
        }
      }
    }

    expect Stock(standard, phrases).positions_left(letters) == left
  }
}
