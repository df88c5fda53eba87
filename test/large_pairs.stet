// Asks for products of two words, from words that have long working and from long lists. It prints
// how long each case took, and fails if that's too long.

import freegroup { Recipes, Word }
import random
import ./support/checks { gives }
import ./support/timing { size, time_case }
import ./support/words { random_word, scrambled_pair, symbol }

fn finds_scrambled_pair() -> Bool {
  (u, v) = scrambled_pair<Int>(0, 1, 25)
  (recipes, expected) = (Recipes.of([u, v]), symbol(0).times(symbol(1)))
  recipes.recipe_for(u.times(v)) == expected
    and recipes.recipe_for(u.times(v), Size.largest()) == expected
}

// Half of the targets are products of two, and half are products of three.
fn finds_many_recipes(given: [Word<Int>]) -> Bool {
  var rng = random.new(7)
  recipes = Recipes.of(given)
  for asked in 0..10_000 {
    factor_count = 2 + asked % 2
    var target = Word<Int>.empty()
    for _ in 0..factor_count {
      factor = given[rng.below(given.size)]
      target.append(if rng.below(2) == 0 { factor } else { factor.inverse() })
    }

    recipe = recipes.recipe_for(target) else return false
    if factor_count == 2 and recipe.size() > 2 { return false }
    if not gives(given, recipe, target) { return false }
  }

  true
}

fn random_words(count: Size) -> List<Word<Int>> {
  var rng = random.new(4)
  List.filled_by(count, _ => random_word(edit rng, 10))
}

// Every word and every inverse starts with the same 20 moves.
fn on_one_stem() -> List<Word<Int>> {
  stem = symbol(3).power(20)
  random_words(size / 50).map(word => word.conjugated_by(stem))
}

// Hundreds of long words start and end like each target, and no product of three is one of two.
fn odd_powers() -> List<Word<Int>> { List.filled_by(1000, at => symbol(0).power(2 * at + 1)) }

fn main() {
  time_case("two scrambled words", finds_scrambled_pair)
  time_case("many short words", () => finds_many_recipes(random_words(size / 10)))
  time_case("many words on one stem", () => finds_many_recipes(on_one_stem()))
  time_case("many powers", () => finds_many_recipes(odd_powers()))
}
