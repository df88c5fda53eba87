// Decides which words can be built from some given ones.

import ./flower { Flower, center }
import ./folding
import ./reduction { Move }
import ./word { Word }

// Where each move leads from each vertex of a folded graph.
type Steps<S: Key + Copy + Owned> = Map<(Size, Move<S>), Size>

// All the products of some words, its generators, and their inverses.
pub type Subgroup<S: Key + Copy + Owned> { steps: Steps<S> }

// Folds the generators into a graph, which can then be asked about any number of targets. For n
// moves in all, that takes O(n log n) steps.
pub fn Subgroup.of(generators: [Word<S>]) -> Subgroup<S> {
  var petals = Flower<S>.new()
  for generator in generators { petals.add_petal(generator.moves) }
  groups = folding.fold(petals.vertex_count, petals.edges)

  var steps = Steps<S>()
  for edge in petals.edges { steps[(groups[edge.from], edge.label)] = groups[edge.to] }
  Subgroup { steps }
}

// Says whether some product of the generators and their inverses reduces to the target. Each may be
// used any number of times, in any order. It takes one lookup for each of the target's moves.
pub fn Subgroup.has(self, target: Word<S>) -> Bool {
  var vertex = center
  for move in target.moves { vertex = @steps.get((vertex, move)) else return false }
  vertex == center
}
