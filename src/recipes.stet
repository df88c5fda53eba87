// Shows how a target is built from some given words.

import ./alphabet { Alphabet }
import ./cookbook { Cookbook, RecipeTooLong }
import ./word { Word }

const default_max_size = 1_000_000

// Some words, prepared for finding recipes. A recipe is a word whose symbols are their positions.
pub type Recipes<S: Key + Copy + Owned> { alphabet: Alphabet<S>, cookbook: Cookbook }

// Prepares the words, which can then be asked for any number of recipes.
pub fn Recipes.of(given: [Word<S>]) -> Recipes<S> {
  alphabet = Alphabet.of(given)
  cookbook = Cookbook.of(given.map(word => alphabet.spell(word)))
  Recipes { alphabet, cookbook }
}

// Returns a recipe that gives the target when the given words are substituted into it, or none if
// the target can't be built. It fails if the recipe that it finds has more than max_size moves, and
// may fail if its working passes both max_size and 1,000,000 moves. A shorter one may still exist.
pub fn Recipes.recipe_for(self, target: Word<S>, max_size: Size = default_max_size) -> Word<Int>?
    fails RecipeTooLong {
  if not @alphabet.can_spell(target) { return none }
  @cookbook.recipe_for(@alphabet.spell(target), max_size)
}

// Returns the fewest words that build exactly the same targets. They needn't be given ones.
pub fn Recipes.rank(self) -> Int { @cookbook.rank }

// Returns a recipe for the empty word that isn't itself empty. If there's none, no target has two
// recipes, and the rank is the number of given words. It fails as `recipe_for` does.
pub fn Recipes.relation(self, max_size: Size = default_max_size) -> Word<Int>? fails RecipeTooLong {
  @cookbook.relation(max_size)
}
