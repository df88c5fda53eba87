// Finds recipes and relations for words whose symbols have been numbered.

part proofs/cookbook

import ./atlas { Atlas, Reading, Trip }
import ./diagram { Diagram, between }
import ./flower { center }
import ./lists { list_limit }
import ./pairs { Pairs }
import ./petals { are_among, is_covered, without_repeats }
import ./pieces { Piece, PieceTable }
import ./recipe_limit { RecipeTooLong, within_limit, work_out }
import ./recipe_spec {
  Recipe, builds, has_recipe, has_relation, is_product_of_two, is_recipe, is_relation, substituted,
}
import ./reduction { Move, inverted, reduced }
import ./shortcuts { Shortcuts }
import ./sliding
import ./word { Word }

pub type Cookbook {
  pairs: Pairs,
  atlas: Atlas,
  table: PieceTable,
  // A relation for each word that's empty or a repeat.
  repeats: List<Word<Int>>,
  // A relation for each loop that folding closed up.
  loops: List<Piece>,
  pub readonly rank: Int,
  pub readonly given: ProofOnly<List<Word<Int>>>,
  petals: ProofOnly<List<Word<Int>>>,
  routes: ProofOnly<List<List<Move<Int>>>>,
}
  claim @pairs.shortcuts.given == @given and are_among(@petals, @given)
  claim every _, step in @atlas.steps { @table.holds(step.piece) }
  claim is_on_route(@atlas, @petals, @routes)
  claim reads_all(Reading { atlas: @atlas, is_exact: false }, @given)
  claim every relation in @repeats { is_relation(@given, relation.moves) }
  claim every piece in @loops { @table.holds(piece) and relates(@given, piece) }
  claim has_relation(@given) == (@repeats.size + @loops.size > 0)
  claim @rank == @given.size - @repeats.size - @loops.size

pub fn Cookbook.of(given: [Word<Int>]) -> Cookbook {
  claim never panics
  claim terminates
  claim result.given == given

  shortcuts = Shortcuts.of(given)
  (kept, repeats) = without_repeats(given, shortcuts)
  folded = sliding.fold(Diagram.of(kept.words))
  map = Atlas.of(folded.arcs)
  loops = closed_loops(folded)
  proof atlas_is_sound(map, folded)
  proof atlas_is_complete(Reading { atlas: map, is_exact: false }, folded, given)
  proof loops_are_relations(folded, given)
  prove has_relation(given) == (repeats.size + loops.size > 0) by {
    if loops.size > 0 {
      prove relates(given, loops[0])
    } else if repeats.size == 0 {
      // Nothing was left out, so the atlas reads every recipe back from what it builds.
      atlas_is_complete(Reading { atlas: map, is_exact: true }, folded, given)
      exact_reading_rules_out_relations(Reading { atlas: map, is_exact: true }, given)
    }
  }

  rank = given.size - repeats.size - loops.size
  Cookbook {
    pairs: Pairs.of(shortcuts),
    atlas: map,
    table: folded.table,
    repeats,
    loops,
    rank,
    given: proof_only(given),
    petals: folded.given,
    routes: folded.routes,
  }
}

fn closed_loops(folded: Diagram) -> List<Piece> {
  claim every piece in result {
    any arc in folded.arcs { arc.role is :relation and identical(arc.piece, piece) }
  }

  claim result.size > 0 or every arc in folded.arcs { arc.role is not :relation }

  folded.arcs.filter(arc => arc.role is :relation).map(arc => arc.piece)
}

pub fn Cookbook.recipe_for(self, target: Word<Int>, max_size: Size) -> Word<Int>?
    fails RecipeTooLong {
  claim never panics
  claim terminates
  claim if succeeds and result is some(found) {
    is_recipe(@given, found.moves, target.moves) and found.moves.size <= max_size
  }

  claim (succeeds and result is none) == not has_recipe(@given, target.moves)
  claim if max_size >= 2 and is_product_of_two(@given, target.moves) {
    succeeds and result is some(found) and found.moves.size <= 2
  }

  proof recipe_spec.products_of_two_have_recipes(@given, target.moves)
  proof round_trips_are_recipes(self, target)
  if @pairs.shortcuts.recipe_for(target) is some(recipe) { return within_limit(recipe, max_size) }

  // This comes first, so that no pair is searched for if the target can't be built.
  parts = try @atlas.round_trip(target.moves)
  if @pairs.recipe_for(target) is some(recipe) { return within_limit(recipe, max_size) }

  work_out(@table, parts, max_size)
}

pub fn Cookbook.relation(self, max_size: Size) -> Word<Int>? fails RecipeTooLong {
  claim never panics
  claim terminates
  claim if succeeds and result is some(found) {
    is_relation(@given, found.moves) and found.moves.size <= max_size
  }

  claim (succeeds and result is none) == not has_relation(@given)

  if @repeats.min_by(relation => relation.size()) is some(shortest) {
    return within_limit(shortest, max_size)
  }

  easiest = try @loops.min_by(piece => @table.working(piece))
  work_out(@table, [easiest], max_size)
}
