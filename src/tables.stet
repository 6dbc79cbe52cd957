// The tables that staff supply, and how they're merged into one Normalizer.
import json { Json }
import ./spelling { Kind, Normalizer }

const max_letters_per_character = 8
const max_chain = 16

pub type Character = Text where it.char_count() == 1, "must be one character"
pub type Replacement = Text where it.char_count() <= max_letters_per_character
pub type Replacements = Map<Character, Replacement> where it.size <= 10_000

// A character that's replaced by "" is dropped. One that's replaced by itself is kept, even if its
// kind is ignored.
pub data SpellingTable is Json { replace: Replacements = Map(), ignore: List<Kind> = [] }

pub table Fault | reason: Literal {
  conflict      | "is replaced differently in another table"
  too_long      | "would become too many letters"
  endless       | "is replaced in a loop, or in too long a chain"
}

pub data BadEntry { character: Char, fault: Fault }

// Each replacement is run through all the tables until it settles. So their order doesn't matter,
// and if one table turns ｶ into カ and another turns カ into か, then ｶ becomes か.
pub fn merge(tables: [SpellingTable]) -> Normalizer {
  var one_step = Normalizer {}
  for spelling_table in tables {
    for kind in spelling_table.ignore { one_step.ignored.push_unique(kind) }
    for key, replacement in spelling_table.replace {
      (character, letters) = (key.char_list()[0], replacement.char_list())
      if one_step.replacements.get_or_insert(character, letters) != letters {
        fail BadEntry { character, fault: :conflict }
      }
    }
  }

  var merged = Normalizer { ignored: one_step.ignored }
  for character, _ in one_step.replacements {
    merged.replacements[character] = settle(one_step, character)
  }

  merged
}

fn settle(one_step: Normalizer, character: Char) -> List<Char> {
  var letters: List<Char> = [character]
  for _ in 0..=max_chain {
    next = replace_once(one_step, letters)
    if next == letters { return letters }
    if next.size > max_letters_per_character { fail BadEntry { character, fault: :too_long } }
    letters = next
  }

  fail BadEntry { character, fault: :endless }
}

fn replace_once(one_step: Normalizer, letters: [Char]) -> List<Char> {
  var next = List<Char>()
  for letter in letters {
    if one_step.replacements.get(letter) is some(replacement) {
      next.extend(replacement)
    } else if not one_step.ignores(letter) {
      next.push(letter)
    }
  }

  next
}
