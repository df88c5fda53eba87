// What it means to be a recipe or a relation. This module is only for claims, and knows nothing of
// graphs.

part proofs/recipe_spec

import ./lists { list_limit }
import ./products { Product, can_build }
import ./reduction { Move, directed, inverted, is_reduced, reduced }
import ./word { Word }

// Each forward move is replaced with the word at its position, and each backward move with that
// word's inverse. Nothing is cancelled.
pub spec fn substituted<S: Key + Copy + Owned>(given: [Word<S>], recipe: [Move<Int>]) -> [Move<S>] {
  last = recipe.last() else return []
  substituted(given, recipe[..recipe.size - 1]) + image(given, last)
}

pub spec fn image<S: Key + Copy + Owned>(given: [Word<S>], move: Move<Int>) -> [Move<S>] {
  if given.get(move.symbol()) is some(word) { directed(move, word.moves) } else { [] }
}

// It only names given words, and substituting them gives the target.
pub spec fn is_recipe<S: Key + Copy + Owned>(
  given: [Word<S>],
  recipe: [Move<Int>],
  target: [Move<S>],
) -> Bool {
  (every move in recipe { 0 <= move.symbol() < given.size })
    and reduced(substituted(given, recipe)) == target
}

// Moves over positions. There may be any number of them, even more than a Word could hold.
pub spec data Recipe { moves: List<Move<Int>> }

pub spec fn has_recipe<S: Key + Copy + Owned>(given: [Word<S>], target: [Move<S>]) -> Bool {
  opaque

  any recipe: Recipe { is_recipe(given, recipe.moves, target) }
}

// Each of the two is a given word or the inverse of one, and they may be the same.
pub spec fn is_product_of_two<S: Key + Copy + Owned>(given: [Word<S>], target: [Move<S>]) -> Bool {
  opaque

  any recipe: Recipe {
    recipe.moves.size == 2 and is_recipe(given, recipe.moves, target)
  }
}

// It's a word that isn't empty, and is a recipe for the empty word.
pub spec fn is_relation<S: Key + Copy + Owned>(given: [Word<S>], recipe: [Move<Int>]) -> Bool {
  recipe.size > 0 and is_reduced(recipe) and is_recipe(given, recipe, [])
}

pub spec fn has_relation<S: Key + Copy + Owned>(given: [Word<S>]) -> Bool {
  opaque

  any recipe: Recipe { is_relation(given, recipe.moves) }
}

// Once both are cancelled, the recipe gives the moves and names no empty word.
pub spec fn builds(given: [Word<Int>], recipe: [Move<Int>], moves: [Move<Int>]) -> Bool {
  opaque

  is_recipe(given, reduced(recipe), reduced(moves)) and skips_empty_words(given, reduced(recipe))
}

pub spec fn skips_empty_words(given: [Word<Int>], recipe: [Move<Int>]) -> Bool {
  every move in recipe {
    given.get(move.symbol()) is some(word) and word.moves.size > 0
  }
}
