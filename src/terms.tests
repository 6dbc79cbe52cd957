fn starts(text: Str, word: Str) -> List<Size> {
  occurrences(text.char_list(), Word.of(word.char_list()) else panic("it's empty"))
    .map(run => run.start)
}

expect starts("象牙の象牙", "象牙") == [0, 3]
expect starts("あああ", "ああ") == [0, 1]
expect starts(each("", "象", "牙象"), "象牙").is_empty()
expect starts("はつく\u{3099}はつく", "はつく") == [0, 4]
expect starts("はつく\u{3099}はつく", "はつく\u{3099}") == [0]
