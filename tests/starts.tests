import ./model { Letter }
import ./notation { letters_of, word }

fn started(letters: Str, start: Int) -> Text { letters_of(word(letters).started_at(start)) }

test "the moves before the start are carried to the end of a new word" {
  mine = word("abcd")
  expect mine.started_at(1) == word("bcda")
  expect mine.started_at(3) == word("dabc")
  expect mine == word("abcd")
}

test "carried moves keep their order and direction" {
  expect started("abAB", 2) == "ABab"
  expect started("abab", 2) == "abab"
}

test "a start wraps round by the word's length" {
  expect started("aBc", each(0, 3, -3)) == "aBc"
  expect started("aBc", 4) == "Bca"
  expect started("A", 7) == "A"
}

test "a negative start counts from the end" {
  expect started("abcd", -1) == "dabc"
  expect started("abcd", -6) == "cdab"
}

test "the empty word stays empty, whatever the start" {
  expect started("", each(0, 5, -5, Int.min_value(), Int.max_value())) == ""
}

test "the highest and lowest starts wrap like any other" {
  expect started("abcdef", Int.max_value()) == "bcdefa"
  expect started("abcdef", Int.min_value()) == "efabcd"
  expect started("A", each(Int.min_value(), Int.max_value())) == "A"
}

test "ends that undo each other cancel when a new start brings them together" {
  expect started("abA", each(1, 2, -1)) == "b"
  expect started("abcBA", each(1, 4)) == "bcB"
  expect started("abcBA", each(2, 3)) == "c"
  expect started("abcBA", each(0, 5, -5)) == "abcBA"
}

test "every start of a short word agrees with carrying one move at a time" {
  for letters in model.words("aAbB", 5) {
    for start in -11..=11 {
      expect started(letters, start) == model.cancel(model.carry(letters, start))
    }
  }
}

test "any start gives the same loop" (drawn: List<Letter>, start: Int) {
  mine = word(model.spell(drawn))
  expect mine.is_conjugate_to(mine.started_at(start))
  expect mine.started_at(start).is_conjugate_to(mine)
}
