// Shows how a target is built from some given words.

import ./alphabet { Alphabet }
import ./cookbook { Cookbook }
import ./lists { list_limit }
import ./products { can_build }
import ./recipe_limit { RecipeTooLong, default_max_size }
import ./recipe_spec { has_relation, is_product_of_two, is_recipe, is_relation }
import ./word { Word }

// Some words, prepared for finding recipes. A recipe is a word whose symbols are their positions.
pub type Recipes<S: Key + Copy + Owned> {
  letters: Alphabet<S>,
  cookbook: Cookbook,
  pub readonly given: ProofOnly<List<Word<S>>>,
}
  claim @given.size <= list_limit and @letters.are_numberings(@given, @cookbook.given)

// Prepares the words, which can then be asked for any number of recipes.
pub fn Recipes.of(given: [Word<S>]) -> Recipes<S> {
  claim never panics
  claim terminates
  claim result.given == given

  letters = Alphabet.of(given)
  cookbook = Cookbook.of(letters.number_each(given) else panic("each symbol has a number"))
  Recipes { letters, cookbook, given: proof_only(given) }
}

// Returns a recipe that gives the target when the given words are substituted into it, or none if
// the target can't be built. It fails if the recipe that it finds has more than max_size moves, and
// may fail if its working passes both max_size and 1,000,000 moves. A shorter one may still exist,
// but a product of two given words or their inverses always has a recipe of at most two moves.
pub fn Recipes.recipe_for(self, target: Word<S>, max_size: Size = default_max_size) -> Word<Int>?
    fails RecipeTooLong {
  claim never panics
  claim terminates
  claim if succeeds and result is some(found) {
    is_recipe(@given, found.moves, target.moves) and found.moves.size <= max_size
  }

  claim (succeeds and result is none) == not can_build(@given, target.moves)
  claim if max_size >= 2 and is_product_of_two(@given, target.moves) {
    succeeds and result is some(found) and found.moves.size <= 2
  }

  proof recipe_spec.recipes_are_products(@given, target.moves)
  numbered = @letters.number(target) else {
    proof alphabet.new_symbols_have_no_recipe(@letters, @given, @cookbook.given, target.moves)
    return none
  }

  proof alphabet.same_targets(@letters, @given, @cookbook.given, target.moves, numbered.moves)
  recipe = try @cookbook.recipe_for(numbered, max_size)
  proof alphabet.same_recipe(
    @letters, @given, @cookbook.given, target.moves, numbered.moves, recipe.moves,
  )
  recipe
}

// Returns the fewest words that build exactly the same targets. They needn't be given ones.
pub fn Recipes.rank(self) -> Int {
  claim result <= @given.size and (result == @given.size) == not has_relation(@given)

  proof alphabet.same_relations(@letters, @given, @cookbook.given)
  @cookbook.rank()
}

// Returns a recipe for the empty word that isn't itself empty. If there's none, no target has two
// recipes, and the rank is the number of given words. It fails as `recipe_for` does.
pub fn Recipes.relation(self, max_size: Size = default_max_size) -> Word<Int>? fails RecipeTooLong {
  claim never panics
  claim terminates
  claim if succeeds and result is some(found) {
    is_relation(@given, found.moves) and found.moves.size <= max_size
  }

  claim (succeeds and result is none) == not has_relation(@given)

  proof alphabet.same_relations(@letters, @given, @cookbook.given)
  relation = try @cookbook.relation(max_size)
  proof alphabet.same_recipe(@letters, @given, @cookbook.given, [], [], relation.moves)
  relation
}
