import freegroup { RecipeTooLong, Recipes, Subgroup, Word }
import random
import ./model { Letter }
import ./notation { word }
import ./samples { doubling_words, follow, prepare, random_product, random_words, recipe }

test "a recipe names the given words by position" {
  expect recipe(["aa", "ab"], "Ab") == "0⁻¹ 1"
  expect recipe(["aba", "ab"], "a") == "1⁻¹ 0"
  expect recipe(["aba", "ab"], "b") == "0⁻¹ 1 1"
}

test "a limit of 0 only allows the empty recipe, and doesn't hide a refusal" {
  expect recipe(["aa", "ab"], each("b", "a", "c", "aacD"), 0) is none
  expect recipe(["aa", "ab"], "", 0) == "ε"
  expect recipe([], "", 0) == "ε"
  expect recipe(["aa", "ab"], "aa", 0) fails RecipeTooLong { max_size: 0 }
}

test "exactly the limit is allowed" {
  expect recipe(["aa", "ab"], "a".repeat(10), 5) == "0 0 0 0 0"
  expect recipe(["aa", "ab"], "a".repeat(10), 4) fails RecipeTooLong { max_size: 4 }
  expect "{RecipeTooLong { max_size: 4 }}"
    == "the recipe or its working would have more moves than max_size, which is 4"
}

test "empty and repeated words keep their positions" {
  given: List<Text> = ["", "ab", "BA", "ab", "c"]
  expect recipe(given, "cBA") == "4 1⁻¹"
  expect recipe(given, "BA") == "1⁻¹"
}

test "a given word has a recipe of one move, even if the others build it" {
  expect recipe(["aa", "aaa"], "aaa") == "1"
  expect recipe(["a", "b", "ab"], "BA", 1) == "2⁻¹"
  found = prepare(["aa", "aaa"]).recipe_for(word("a")) else panic("no recipe")
  expect follow(["aa", "aaa"], found) == "a"
}

test "a word that the others build can shorten a recipe" {
  given: List<Text> = ["a", "b", "abAB"]
  expect recipe(given, "baBA") == "2⁻¹"
  expect recipe(given, "abA") == "2 1"
}

test "empty words only build the empty target" {
  expect recipe(["", ""], "", 0) == "ε"
  expect recipe(["", ""], "a", 0) is none
}

test "recipes are for the list as it was prepared, and name positions and not symbols" {
  (zero, one) = (Word<Int>.single(0), Word<Int>.single(1))
  var given: List<Word<Int>> = [one, zero]
  recipes = Recipes.of(given)
  given[0].push(:forward(7))
  expect recipes.recipe_for(one.conjugated_by(zero)).map(found => "{found}") == "1 0 1⁻¹"
  expect recipes.recipe_for(one).map(found => "{found}") == "0"
  expect "{given[0]}" == "1 7" and recipes.recipe_for(given[0]) is none
}

test "an astronomical recipe is too long, and doesn't spoil the others" {
  given = doubling_words()
  recipes = Recipes.of(given)
  expect recipes.recipe_for(Word<Text>.single("x100")) fails RecipeTooLong { max_size: 1_000_000 }
  expect recipes.recipe_for(Word<Text>.single("x2")).map(found => "{found}") == "2 1 0 0 1 0 0"
  expect recipes.recipe_for(Word<Text>.single("x10"))?.size() == 2047
  expect recipes.recipe_for(Word<Text>.of([:forward("x100"), :forward("y")])) is none
  expect recipes.recipe_for(given[100]) == Word<Int>.single(100)
}

// It takes three words, since a product of two is found without any pieces.
test "long pieces may cancel to a recipe that's within a low limit" {
  given = doubling_words()
  expect Recipes.of(given).recipe_for(given[15].times(given[14]).times(given[13]), 3)
    == Word<Int>.of([:forward(15), :forward(14), :forward(13)])
}

test "a target that can't be built is refused, however long its start would be" {
  y = Word<Text>.single("y")
  recipes = Recipes.of(doubling_words() + [y.power(2)])
  expect recipes.recipe_for(Word<Text>.single("x100").times(y)) is none
}

test "500 random products all get right recipes" {
  var rng = random.new(8)
  for _ in 0..500 {
    given = random_words(edit rng)
    target = random_product(edit rng, given)
    found = prepare(given).recipe_for(word(target)) else panic("no recipe")
    expect follow(given, found) == target
  }
}

test "just the accepted targets have recipes, which name no repeat" (drawn: [List<Letter>; 3]) {
  [first, second, third] = drawn.map(letters => model.cancel(model.spell(letters))) else never
  given: List<Text> = ["", first, model.undo(first), second, first, "", third, second]
  (recipes, built) = (prepare(given), Subgroup.of(given.map(letters => word(letters))))
  for target in model.words("aAbBcC", 2) + given + [model.cancel(second + first + third)] {
    answer = recipes.recipe_for(word(target))
    expect (answer is not none) == built.has(word(target))
    found = answer else continue
    expect follow(given, found) == target
    if given.has(target) { expect found.size() == min(target.size, 1) }
    for move in found.moves {
      (named, earlier) = (given[move.symbol()], given[..move.symbol()])
      expect named != "" and not earlier.has(named) and not earlier.has(model.undo(named))
    }
  }
}

test "a recipe doesn't depend on the limit, or on what was asked before" (seed: u64) {
  var rng = random.new(seed)
  given = random_words(edit rng)
  target = word(random_product(edit rng, given))
  found = prepare(given).recipe_for(target) else panic("no recipe")

  recipes = prepare(given)
  _ = recipes.recipe_for(word(random_product(edit rng, given)))
  if not found.is_empty() {
    expect recipes.recipe_for(target, found.size() - 1) fails RecipeTooLong { .. }
  }

  for max_size in [found.size(), Size.largest()] {
    expect recipes.recipe_for(target, max_size) == found
  }
}
