import freegroup { TooLong }
import ./model { Letter }
import ./notation { letters_of, word }

test "a power is the word written out that many times" (drawn: List<Letter>) {
  letters = model.spell(drawn)
  for count in 0..=4 {
    expect letters_of(word(letters).power(count)) == model.cancel(letters.repeat(count))
    expect letters_of(word(letters).power(-count))
      == model.cancel(model.undo(letters).repeat(count))
  }
}

test "a power's limit counts the moves that are left" {
  expect word("abA").power(3, max_size: 5) == word("abbbA")
  expect word("abA").power(-4, max_size: 5) fails TooLong { max_size: 5 }
  expect word("abA").power(0, max_size: 0).is_empty()
}

test "the largest exponents are answered at once" {
  exponent = each(Int.min_value(), Int.max_value())
  expect word("").power(exponent).is_empty()
  expect word("ab").power(exponent) fails TooLong { .. }
}

test "a refused power names the limit to raise" {
  expect "{TooLong { max_size: 5 }}" == "the power would have more moves than max_size, which is 5"
}
