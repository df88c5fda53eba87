import freegroup { Word }
import ./model { Letter }
import ./notation { letters_of, word }

test "a move and its undoing disappear, from the inside out" {
  expect word("abBA").is_empty()
  expect letters_of(word("aBbAc")) == "c"
  expect word("abAB").size() == 4
}

test "every short sequence of moves cancels as it does by hand" {
  for letters in model.texts("aAbB", 6) {
    expect letters_of(word(letters)) == model.cancel(letters)
  }
}

test "pushing the inverse of the last move takes it back" {
  var path = word("ab")
  path.push(:backward('b'))
  expect path == Word.single('a')
  path.push(:forward('a'))
  expect letters_of(path) == "aa"
}

data Post { name: Text, height: Int }

test "symbols can be records, and words can be keys" {
  oak = Post { name: "oak", height: 9 }
  stump = Post { name: "oak", height: 1 }
  var seen = Set<Word<Post>>()
  seen.add(Word.single(oak))
  expect seen.has(Word.of([:forward(oak), :backward(stump), :forward(stump)]))
  expect not seen.has(Word.of([:forward(oak), :backward(stump), :forward(oak)]))
}

test "a word prints its moves" {
  expect "{word("aBB")}" == "a b⁻¹ b⁻¹"
  expect "{word("")}" == "ε"
}

test "a product cancels where its words meet" {
  expect word("abc").times(word("CBa")) == word("aa")
  expect word("a").times(word("b")) != word("b").times(word("a"))
}

test "a word can be appended to itself" {
  var path = word("abA")
  path.append(path)
  expect path == word("abbA")
}

test "products and inverses are as by hand" (first: List<Letter>, second: List<Letter>) {
  (left, right) = (model.spell(first), model.spell(second))
  expect letters_of(word(left).times(word(right))) == model.cancel(left + right)
  expect letters_of(word(left).inverse()) == model.cancel(model.undo(left))
  expect word(left).times(word(left).inverse()).is_empty()
}
