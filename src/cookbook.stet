// Prepares words whose symbols have been numbered, and chooses how each recipe is found.

part relations

import ./pairs { Pairs }
import ./petals { without_repeats }
import ./recipe_graph { RecipeGraph }
import ./recipe_limit { RecipeTooLong, within_limit, work_out }
import ./recipe_spec { has_recipe, has_relation, is_product_of_two, is_recipe, is_relation }
import ./shortcuts { Shortcuts }
import ./word { Word }

pub type Cookbook {
  pairs: Pairs,
  graph: RecipeGraph,
  // A relation for each word that's empty or a repeat.
  repeats: List<Word<Int>>,
  word_count: Size,
  pub readonly given: ProofOnly<List<Word<Int>>>,
}
  // Every part is for the same words.
  claim @pairs.shortcuts.given == @given and @graph.given == @given and @word_count == @given.size
  claim every relation in @repeats { is_relation(@given, relation.moves) }
  // If the words have any relation, a repeat or a loop shows one.
  claim has_relation(@given) == (@repeats.size + @graph.loops.size > 0)

pub fn Cookbook.of(given: [Word<Int>]) -> Cookbook {
  claim never panics
  claim terminates
  claim result.given == given

  shortcuts = Shortcuts.of(given)
  (kept, repeats) = without_repeats(given, shortcuts)
  graph = RecipeGraph.of(kept)
  pairs = Pairs.of(shortcuts)
  Cookbook { pairs, graph, repeats, word_count: given.size, given: proof_only(given) }
}

// Tries for a recipe of one move, and then of two, before it works one out from the graph's pieces.
pub fn Cookbook.recipe_for(self, target: Word<Int>, max_size: Size) -> Word<Int>?
    fails RecipeTooLong {
  claim never panics
  claim terminates
  claim if succeeds and result is some(found) {
    is_recipe(@given, found.moves, target.moves) and found.moves.size <= max_size
  }

  claim (succeeds and result is none) == not has_recipe(@given, target.moves)
  claim if max_size >= 2 and is_product_of_two(@given, target.moves) {
    succeeds and result is some(found) and found.moves.size <= 2
  }

  if @pairs.shortcuts.recipe_for(target) is some(recipe) { return within_limit(recipe, max_size) }

  // The pieces are looked up now, so that no pair is searched for if the target can't be built.
  parts = try @graph.pieces_for(target)
  if @pairs.recipe_for(target) is some(recipe) { return within_limit(recipe, max_size) }

  work_out(@graph.table, parts, max_size)
}
