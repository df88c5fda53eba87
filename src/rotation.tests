test "a partial match that fails can hold the start of the real one" {
  expect find_shift("aabaaab".bytes, "aaabaab".bytes) == 3
  expect find_shift("aabb".bytes, "abab".bytes) is none
}

test "a list of another size is never a rotation" {
  expect find_shift("abab".bytes, each("", "ab", "ababab").bytes) is none
}

fn bits(number: Int, size: Size) -> List<Int> { List.filled_by(size, at => (number >> at) & 1) }

test "every pair of short lists agrees with trying each shift" {
  size = each(0..=6)
  least = each(0..=min(size, 2))
  for first in 0..1 << size {
    for second in 0..1 << size {
      (items, wanted) = (bits(first, size), bits(second, size))
      var expected: Size? = none
      for shift in reverse least..=size {
        if items[shift..] + items[..shift] == wanted { expected = shift }
      }

      expect find_shift(items, wanted, least) == expected
    }
  }
}
