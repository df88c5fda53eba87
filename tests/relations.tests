import freegroup { RecipeTooLong, Recipes, Word }
import random
import ./model
import ./notation { word }
import ./samples { doubling_words, follow, prepare, random_words }

fn has_right_relation(given: [Text]) -> Bool {
  relation = prepare(given).relation() else return false
  not relation.is_empty() and follow(given, relation) == ""
}

test "independent words have no relation, whatever the limit" {
  expect prepare(["aa", "ab"]).rank() == 2
  expect prepare(["aa", "ab"]).relation(0) is none
  expect prepare([]).rank() == 0
  expect prepare([]).relation() is none
}

test "the rank may be more than the number of symbols" {
  expect prepare(["aa", "bb", "ab"]).rank() == 3
}

test "empty and repeated words make relations" {
  given: List<Text> = ["", "ab", "BA", "ab", "c"]
  expect prepare(given).rank() == 2 and has_right_relation(given)
  expect prepare([""]).rank() == 0 and has_right_relation([""])
  expect has_right_relation(["ab", each("ab", "BA")])
  expect prepare(["a", "a", ""]).relation(1)?.size() == 1
  expect prepare(["a", "a"]).relation(1) fails RecipeTooLong { max_size: 1 }
}

test "a square and a cube have a relation of five moves" {
  recipes = prepare(["aa", "aaa"])
  expect recipes.rank() == 1 and has_right_relation(["aa", "aaa"])
  expect recipes.relation(5)?.size() == 5
  expect recipes.relation(3) fails RecipeTooLong { max_size: 3 }
}

test "the relation of two words and their commutator is over four moves" {
  recipes = prepare(["a", "b", "abAB"])
  expect recipes.rank() == 2
  expect recipes.relation(4) fails RecipeTooLong { max_size: 4 }
}

test "even an empty word's relation is over a limit of 0" {
  recipes = prepare(["", ""])
  expect recipes.rank() == 0
  expect recipes.relation(0) fails RecipeTooLong { max_size: 0 }
}

test "astronomical recipes don't hide that there's no relation" {
  recipes = Recipes.of(doubling_words())
  expect recipes.rank() == 101
  expect recipes.relation(each(0, 1_000_000)) is none
}

test "an astronomical relation is too long, and the rank is still known" {
  recipes = Recipes.of(doubling_words() + [Word<Text>.single("x100")])
  expect recipes.rank() == 101
  expect recipes.relation() fails RecipeTooLong { max_size: 1_000_000 }
}

test "a short relation is found beside an astronomical one" {
  extra = [Word<Text>.single("x100"), Word<Text>.single("x0").power(2)]
  expect Recipes.of(doubling_words() + extra).relation()?.size() == 3
}

test "the rank is the model's, and there's a relation just if it's short of the list" (seed: u64) {
  var rng = random.new(seed)

  // Short words have relations far more often.
  max_size = 1 + rng.below(8)
  given: List<Text> = random_words(edit rng).map(letters => copy letters.first_bytes(max_size))
  recipes = prepare(given)
  expect recipes.rank() == model.rank(given)
  if recipes.rank() == given.size {
    expect recipes.relation(0) is none
  } else {
    expect has_right_relation(given)
    size = recipes.relation()?.size() else panic("no relation")
    expect recipes.relation(size) == recipes.relation(Size.largest())
    expect recipes.relation(size - 1) fails RecipeTooLong { .. }
  }
}

// Multiplying one word by another, or inverting one, keeps independent words independent.
test "scrambled independent words give a target its only recipe" (seed: u64) {
  var rng = random.new(seed)
  var given: List<Text> = ["aa", "ab", "cbC"]
  for _ in 0..rng.below(10) {
    changed = rng.below(3)
    product = model.cancel(given[changed] + given[(changed + 1 + rng.below(2)) % 3])
    given[changed] = if rng.below(2) == 0 { product } else { model.undo(product) }
  }

  var recipe = Word<Int>.empty()
  for _ in 0..10 {
    recipe.push(if rng.below(2) == 0 { :forward(rng.below(3)) } else { :backward(rng.below(3)) })
  }

  recipes = prepare(given)
  expect recipes.rank() == 3 and recipes.relation() is none
  expect recipes.recipe_for(word(follow(given, recipe)), 10) == recipe
}
