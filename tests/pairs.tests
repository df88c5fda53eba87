// A product of two given words has a recipe of at most two moves.

import freegroup { RecipeTooLong, Recipes, Word }
import random
import ../test/support/words { scrambled_pair }
import ./model { Letter }
import ./notation { word }
import ./samples { doubling_words, follow, prepare, random_product, random_words, recipe }

test "two words that cancel where they meet need a limit of 2" {
  given: List<Text> = ["ab", "Bc"]
  expect recipe(given, "ac", 2) == "0 1"
  expect recipe(given, "CA", 2) == "1⁻¹ 0⁻¹"
  expect recipe(given, "ac", 1) fails RecipeTooLong { max_size: 1 }
  expect recipe(given, "ca", 1) is none
}

test "one word of a pair may cancel completely" {
  given: List<Text> = ["abc", "CB"]
  expect recipe(given, "a") == "0 1"
  expect recipe(given, "aa", 4) == "0 1 0 1"
  expect recipe(given, "aa", 3) fails RecipeTooLong { max_size: 3 }
}

test "two words that are scrambled together still have their products" {
  (u, v) = scrambled_pair<Char>('a', 'b', 17)
  expect (u.size(), v.size()) == (4181, 2584)
  recipes = Recipes.of([u, v])
  (first, second) = (Word<Int>.single(0), Word<Int>.single(1))
  expect recipes.recipe_for(u.times(v)) == first.times(second)
  expect recipes.recipe_for(u.times(v), 2) == first.times(second)
  expect recipes.recipe_for(u.times(v), 1) fails RecipeTooLong { max_size: 1 }
  expect recipes.recipe_for(v.times(u)) == second.times(first)
  expect recipes.recipe_for(u.times(v).inverse()) == first.times(second).inverse()
}

test "adding a word doesn't lose a recipe of two moves" {
  given = ["a".repeat(610), "a".repeat(987)]
  expect recipe(given, "a".repeat(1220), each(1_000_000, Size.largest())) == "0 0"
  expect recipe(given, "A".repeat(1974)) == "1⁻¹ 1⁻¹"
  expect recipe(given, "a".repeat(377)) is some("0⁻¹ 1" | "1 0⁻¹")
  expect recipe(["aa", "aaa"], "aaaa") == "0 0"
}

test "a recipe of two moves names no empty or repeated word" {
  given: List<Text> = ["", "aa", "AA", "aaa"]
  expect recipe(given, "AAAA", 2) == "1⁻¹ 1⁻¹"
  expect recipe(given, "aaaaaa", 2) == "3 3"
  expect recipe(given, "aaa", 2) == "3"
  expect recipe(given, "b", 2) is none
}

test "a recipe of two moves needs no working, however long that would be" {
  last = each(27, 100)
  given = doubling_words()
  recipes = Recipes.of(given[..=last])
  target = given[last].times(given[last - 1])
  expected = Word<Int>.of([:forward(last), :forward(last - 1)])
  expect recipes.recipe_for(target) == expected
  expect recipes.recipe_for(target, Size.largest()) == expected
}

test "a pair from the middle of the doubling words is within a limit of 2" {
  given = doubling_words()
  expect Recipes.of(given).recipe_for(given[15].times(given[14]), 2)
    == Word<Int>.of([:forward(15), :forward(14)])
}

fn expect_short_recipes(given: [Text]) {
  recipes = prepare(given)
  factors = given + given.map(letters => model.undo(letters))
  for first in factors {
    for second in factors {
      target = model.cancel(first + second)
      found = recipes.recipe_for(word(target), 2) else panic("no recipe")
      expect found.size() <= 2 and follow(given, found) == target
      expect recipes.recipe_for(word(target), Size.largest()) == found
    }
  }
}

test "every product of two words has a short recipe" (drawn: [List<Letter>; 4]) {
  expect_short_recipes(drawn.map(letters => model.cancel(model.spell(letters))))
}

test "so does every product of two words that are built from each other" (seed: u64) {
  var rng = random.new(seed)
  var given = copy random_words(edit rng).first_items(2)
  for _ in 0..3 { given.push(random_product(edit rng, given.first_items(2))) }

  expect_short_recipes(given)
}
