// Prepares about a million moves in several shapes, and asks for long recipes and relations. It
// prints how long each case took, and fails if that's too long.

import freegroup { Recipes, Word }
import random
import ./support/checks { gives }
import ./support/timing { size, time_case }
import ./support/words { doublings_of, random_word, symbol }

fn finds_recipe(recipes: Recipes<Int>, given: [Word<Int>], target: Word<Int>) -> Bool {
  recipe = recipes.recipe_for(target) else return false
  gives(given, recipe, target)
}

fn is_too_long(recipes: Recipes<Int>, target: Word<Int>, max_size: Size) -> Bool {
  _ = recipes.recipe_for(target, max_size) catch e { return e.max_size == max_size }
  false
}

fn in_order(count: Size) -> Word<Int> {
  var recipe = Word<Int>.empty()
  for position in 0..count { recipe.push(:forward(position)) }

  recipe
}

fn shares_long_stems() -> Bool {
  (a, b) = (symbol(0), symbol(1))
  recipes = Recipes.of(List.filled_by(1000, count => b.conjugated_by(a.power(count))))
  target = b.times(a).power(1000).times(a.power(-1000))
  recipes.recipe_for(target) == in_order(1000) and recipes.rank() == 1000
}

// Each word is a power of one symbol, so a relation's exponents only have to add up to 0.
fn folds_to_one_vertex(first: Int, second: Int) -> Bool {
  exponents = [first, second]
  given = [symbol(0).power(first), symbol(0).power(second)]
  recipes = Recipes.of(given)
  relation = recipes.relation(max_size: 2 * size) else return false
  total = relation.moves.sum(move => {
    if move is :forward(_) { exponents[move.symbol()] } else { -exponents[move.symbol()] }
  })

  total == 0 and recipes.rank() == 1 and finds_recipe(recipes, given, symbol(0).power(3))
}

fn chains_many_symbols() -> Bool {
  given = List.filled_by(size / 2, at => symbol(at).times(symbol(at + 1).inverse()))
  recipes = Recipes.of(given)
  recipes.recipe_for(symbol(0).times(symbol(size / 2).inverse())) == in_order(size / 2)
    and finds_recipe(recipes, given, given[7].times(given[size / 3]))
    and recipes.relation() is none
}

fn mixes_random_words(count: Size) -> Bool {
  var rng = random.new(4)
  given = List.filled_by(count, _ => random_word(edit rng, size / count))
  (recipes, pair) = (Recipes.of(given), given[1].times(given[0].inverse()))
  finds_recipe(recipes, given, pair) and finds_recipe(recipes, given, pair.times(given[1]))
}

fn keeps_default_limit() -> Bool {
  recipes = Recipes.of([symbol(0).power(2)])
  (longest, over) = (symbol(0).power(2_000_000), symbol(0).power(2_000_002))
  if recipes.recipe_for(longest)?.size() != 1_000_000 { return false }
  _ = recipes.recipe_for(over) catch e { return e.max_size == 1_000_000 }
  false
}

// The recipe for symbol n has 2^(n + 1) - 1 moves.
fn doubles_each_time() -> Bool {
  doublings = doublings_of(List.filled_by(101, at => Int(at)))
  recipes = Recipes.of(doublings[1..] + doublings[..1])
  exact = (1 << 23) - 1
  recipes.recipe_for(symbol(22), exact)?.size() == exact
    and is_too_long(recipes, symbol(22), exact - 1)
    and is_too_long(recipes, symbol(100), Size.largest())
}

fn main() {
  time_case("long stems", shares_long_stems)
  time_case("two long powers", () => folds_to_one_vertex(size / 2, size / 2 + 1))
  time_case("a long power and its root", () => folds_to_one_vertex(size, 1))
  time_case("a root and its long power", () => folds_to_one_vertex(1, size))
  time_case("many symbols", chains_many_symbols)
  time_case("two long words", () => mixes_random_words(2))
  time_case("many short words", () => mixes_random_words(size / 16))
  time_case("the default limit", keeps_default_limit)
  time_case("higher limits", doubles_each_time)
}
