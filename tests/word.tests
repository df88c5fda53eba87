import freegroup { Word }
import ./model { Letter }
import ./notation { letters_of, word }

test "a move and its undoing disappear, from the inside out" {
  expect word("abBA").is_empty()
  expect letters_of(word("aBbAc")) == "c"
  expect word("abAB").size() == 4
}

test "every short sequence of moves cancels as it does by hand" {
  for letters in model.texts("aAbB", 6) {
    expect letters_of(word(letters)) == model.cancel(letters)
  }
}

test "pushing the inverse of the last move takes it back" {
  var path = word("ab")
  path.push(:backward('b'))
  expect path == Word.single('a')
  path.push(:forward('a'))
  expect letters_of(path) == "aa"
}

data Post { name: Text, height: Int }

test "symbols can be records, and words can be keys" {
  oak = Post { name: "oak", height: 9 }
  stump = Post { name: "oak", height: 1 }
  var seen = Set<Word<Post>>()
  seen.add(Word.single(oak))
  expect seen.has(Word.of([:forward(oak), :backward(stump), :forward(stump)]))
  expect not seen.has(Word.of([:forward(oak), :backward(stump), :forward(oak)]))
}

test "a word prints its moves" {
  expect "{word("aBB")}" == "a b⁻¹ b⁻¹"
  expect "{word("")}" == "ε"
}

test "a symbol prints as it is, so different words can print alike" {
  expect "{Word.single(word("ab")).inverse()}" == "a b⁻¹"
  expect "{Word.single(word("aB"))}" == "a b⁻¹"
}

test "a product cancels where its words meet" {
  expect word("abc").times(word("CBa")) == word("aa")
  expect word("a").times(word("b")) != word("b").times(word("a"))
}

test "a word can be appended to itself" {
  var path = word("abA")
  path.append(path)
  expect path == word("abbA")
}

test "products and inverses are as by hand" (first: List<Letter>, second: List<Letter>) {
  (left, right) = (model.spell(first), model.spell(second))
  expect letters_of(word(left).times(word(right))) == model.cancel(left + right)
  expect letters_of(word(left).inverse()) == model.cancel(model.undo(left))
  expect word(left).times(word(left).inverse()).is_empty()
}

test "substituting is as by hand" (drawn: List<Letter>, images: [List<Letter>; 3]) {
  letters = model.spell(drawn)
  var written_out = ""
  for letter in letters.bytes {
    image = model.spell(images[letter.lower_ascii() - 'a'])
    written_out += if letter is 'a'..='z' { image } else { model.undo(image) }
  }

  substituted = word(letters).substitute(symbol => word(model.spell(images[Int(symbol) - 'a'])))
  expect letters_of(substituted) == model.cancel(written_out)
}

test "long images cancel each other as they do by hand" {
  image = "a".repeat(250) + "b" + "A".repeat(250)
  substituted = word("c".repeat(500)).substitute(_ => word(image))
  expect letters_of(substituted) == model.cancel(image.repeat(500))
}

test "symbols are all replaced at once" {
  swapped = word("aaB").substitute(symbol => word(if symbol == 'a' { "b" } else { "a" }))
  expect swapped == word("bbA")
}

data Unknown { symbol: Char }

fn full_name(symbol: Char) -> Word<Text> {
  if symbol == 'n' { Word<Text>.single("north") } else { fail Unknown { symbol } }
}

test "a substitution can change the type of symbol, or fail" {
  expect "{word("NN").substitute(full_name)}" == "north⁻¹ north⁻¹"
  expect word("nXy").substitute(full_name) fails Unknown { symbol: 'x' }
}

// Returns the symbols that `substitute` asks for, if each is replaced with the same image.
fn symbols_asked(letters: Str, image: Str) -> Text {
  var asked = ""
  _ = word(letters).substitute(symbol => {
    asked.push_char(symbol)
    word(image)
  })

  asked
}

test "a symbol is asked for again at each of its moves, unless they've cancelled" {
  image = each("", "a", "xY")
  expect symbols_asked("aaBcAb", image) == "aabcab"
  expect symbols_asked("abBc", image) == "ac"
  expect symbols_asked("", image) == ""
}

test "the closure is called once for each move, in order" (
  drawn: List<Letter>,
  image: List<Letter>,
) {
  letters = model.spell(drawn)
  expect symbols_asked(letters, model.spell(image)) == model.cancel(letters).lower_ascii()
}

test "each move gets the image that its own call returned" {
  var calls = 0
  numbered = word("aaBA").substitute(_ => {
    calls += 1
    Word<Int>.single(calls)
  })

  expect numbered == Word<Int>.of([:forward(1), :forward(2), :backward(3), :backward(4)])
}

test "the closure isn't called again after it fails" {
  known = each("", "n", "NN")
  var asked = ""
  expect word(known + each("xyn", "Xyn")).substitute(symbol => {
    asked.push_char(symbol)
    full_name(symbol)
  }) fails Unknown { symbol: 'x' }

  expect asked == known.lower_ascii() + "x"
}
