import ./model { Letter }
import ./notation { letters_of, word }

test "a loop can be started anywhere on it, or off it" {
  expect word("abc").is_conjugate_to(word(each("abc", "bca", "cab", "xycabYX")))
}

test "a loop that's reversed, reordered or repeated is another loop" {
  expect not word("abc").is_conjugate_to(word(each("CBA", "acb", "abcabc", "")))
}

test "a word is its own conjugate by the empty path" {
  letters = each("", "abab", "cabC")
  expect word(letters).conjugator_to(word(letters)) == word("")
}

fn conjugate(letters: Str, path: Str) -> Text { model.cancel(path + letters + model.undo(path)) }

test "every pair of short words agrees with trying each path" {
  short = model.words("aAbB", 4)
  for first in short {
    conjugates = Set.of(short.map(path => conjugate(first, path)))
    for second in short {
      expect word(first).is_conjugate_to(word(second)) == conjugates.has(second)
    }
  }
}

test "the path that's found leads to the other word" (drawn: List<Letter>, path: List<Letter>) {
  letters = model.spell(drawn)
  other = conjugate(letters, model.spell(path))
  expect letters_of(word(letters).conjugated_by(word(model.spell(path)))) == other
  expect word(letters).conjugator_to(word(other)) is some(found)
    and conjugate(letters, letters_of(found)) == other
}
