// What's kept of folding the petals. A target can be built just if it makes a round trip through
// the atlas, and the pieces along the way multiply out to a recipe for it.

part proofs/recipe_graph

import ./atlas { Atlas, Reading, Trip }
import ./diagram { Diagram, between }
import ./flower { center }
import ./lists { list_limit }
import ./petals { Petals, are_among, is_covered }
import ./pieces { Piece, PieceTable }
import ./recipe_spec {
  Recipe, builds, has_recipe, has_relation, is_recipe, is_relation, substituted,
}
import ./reduction { Move, inverted, reduced }
import ./sliding
import ./word { Word }

pub type RecipeGraph {
  atlas: Atlas,
  pub readonly table: PieceTable,
  // The piece of each loop that folding closed up.
  pub readonly loops: List<Piece>,
  pub readonly given: ProofOnly<List<Word<Int>>>,
  petals: ProofOnly<List<Word<Int>>>,
  routes: ProofOnly<List<List<Move<Int>>>>,
}
  // Each step's piece can be written out.
  claim every _, step in @atlas.steps { @table.holds(step.piece) }
  // Every round trip collects a right recipe.
  claim are_among(@petals, @given) and is_on_route(@atlas, @petals, @routes)
  // Every given word makes a round trip, and so all their products do.
  claim reads_all(Reading { atlas: @atlas, is_exact: false }, @given)
  // Each loop can be written out, and gives a relation.
  claim every piece in @loops { @table.holds(piece) and relates(@given, piece) }

pub fn RecipeGraph.of(kept: Petals) -> RecipeGraph {
  claim never panics
  claim terminates
  claim result.given == kept.given
  claim if result.loops.size > 0 { has_relation(kept.given) }
  claim if result.loops.size == 0 and kept.has_every_word() { not has_relation(kept.given) }

  folded = sliding.fold(Diagram.of(kept.words))
  map = Atlas.of(folded.arcs)
  loops = closed_loops(folded)

  proof atlas_is_sound(map, folded)
  proof atlas_is_complete(Reading { atlas: map, is_exact: false }, folded, kept.given)
  proof loops_are_relations(folded, kept.given)
  proof no_relation_is_missed(map, folded, kept)

  RecipeGraph {
    atlas: map,
    table: folded.table,
    loops,
    given: kept.given,
    petals: folded.given,
    routes: folded.routes,
  }
}

fn closed_loops(folded: Diagram) -> List<Piece> {
  claim every piece in result {
    any arc in folded.arcs { arc.role is :relation and identical(arc.piece, piece) }
  }

  claim result.size > 0 or every arc in folded.arcs { arc.role is not :relation }

  folded.arcs.filter(arc => arc.role is :relation).map(arc => arc.piece)
}

// Returns pieces whose product is a recipe for the target, or none if it can't be built.
pub fn RecipeGraph.pieces_for(self, target: Word<Int>) -> List<Piece>? {
  claim never panics
  claim terminates
  claim (result is not none) == has_recipe(@given, target.moves)
  claim if result is some(parts) {
    is_recipe(@given, reduced(pieces.product(parts)), target.moves)
      and every piece in parts { @table.holds(piece) }
  }

  proof round_trips_are_recipes(self, target)
  @atlas.round_trip(target.moves)
}
