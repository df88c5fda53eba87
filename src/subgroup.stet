// Decides which words can be built from some given ones.

part proofs/walks, proofs/cosets

import ./flower { Flower, center }
import ./folding { Edge }
import ./lists { list_limit }
import ./products { Product, can_build, routes_meet }
import ./reduction { Move, inverted, reduced }
import ./word { Word }

// Where each move leads from each vertex of a folded graph.
type Steps<S: Key + Copy + Owned> = Map<(Size, Move<S>), Size>

// All the products of some given words and their inverses.
pub type Subgroup<S: Key + Copy + Owned> {
  steps: Steps<S>,
  // The given words. This name and the label in `of` are public, so users may rely on them.
  pub readonly generators: ProofOnly<List<Word<S>>>,
  routes: ProofOnly<List<List<Move<S>>>>,
}
  claim is_reversible(@steps) and follows_routes(@steps, @generators, @routes)
  claim every word in @generators { walk(@steps, center, word.moves) == center }

// Folds the given words into a graph, which can then be asked about any number of targets. For n
// moves in all, that takes O(n log n) steps.
pub fn Subgroup.of(generators: [Word<S>]) -> Subgroup<S> {
  claim never panics
  claim terminates
  claim result.generators == generators

  // It only runs out of numbers for its vertices if the given words have billions of moves.
  claim before folding.too_many_vertices() { generators.sum(word => word.moves.size) >= 1 << 32 }

  petals = Flower.of(generators)

  // allow(slow-guard): It's one pass over the edges.
  groups = folding.fold(petals.vertex_count, petals.edges)
  steps = steps_between(groups, petals.edges)
  prove every word in generators { walk(steps, center, word.moves) == center } by {
    path_survives(steps, groups, petals.edges, word.moves, center)
  }

  proof cosets_are_folded(generators, petals.routes, petals.edges)
  proof folding_keeps_routes(steps, groups, petals.edges, generators, petals.routes)

  Subgroup { steps, generators: proof_only(generators), routes: petals.routes }
}

fn steps_between<S: Key + Copy + Owned>(groups: [Size], edges: [Edge<Move<S>>]) -> Steps<S> {
  proved require folding.is_folded(edges, groups)
  claim are_steps_between(result, groups, edges)

  var steps = Steps<S>()
  for edge in edges { steps[(groups[edge.from], edge.label)] = groups[edge.to] }

  steps
}

// Says whether some product of the given words and their inverses reduces to the target. Each may
// be used any number of times, in any order. It takes one lookup for each of the target's moves.
pub fn Subgroup.has(self, target: Word<S>) -> Bool {
  claim never panics
  claim result == can_build(@generators, target.moves)
  claim terminates

  proof returning_words_are_built(@steps, @generators, @routes, target.moves)
  proof built_words_return(@steps, @generators, target.moves)
  @end_of(target.moves) == center
}

fn Subgroup.end_of(self, moves: [Move<S>]) -> Size? {
  claim result == walk(@steps, center, moves)

  var vertex = center
  for at, move in moves {
    invariant walk(@steps, vertex, moves[at..]) == walk(@steps, center, moves)

    vertex = try @steps.get((vertex, move))
  }

  vertex
}

// Where the moves lead from a vertex, or none if they leave the graph.
spec fn walk<S: Key + Copy + Owned>(steps: Steps<S>, from: Size, moves: [Move<S>]) -> Size? {
  first = moves.first() else return from
  walk(steps, try steps.get((from, first)), moves[1..])
}

// Every step is undone by the inverse move.
spec fn is_reversible<S: Key + Copy + Owned>(steps: Steps<S>) -> Bool {
  every start, to in steps { steps.get((to, start.1.inverse())) == start.0 }
}

// The steps are just the edges, with each vertex replaced by its group.
spec fn are_steps_between<S: Key + Copy + Owned>(
  steps: Steps<S>,
  groups: [Size],
  edges: [Edge<Move<S>>],
) -> Bool {
  folding.is_graph(groups.size, edges)
    and (every edge in edges {
      steps.get((groups[edge.from], edge.label)) == groups[edge.to]
    })
    and every start, to in steps {
      any edge in edges {
        start == (groups[edge.from], edge.label) and to == groups[edge.to]
      }
    }
}

// Each step agrees with the routes to its two ends.
spec fn follows_routes<S: Key + Copy + Owned>(
  steps: Steps<S>,
  given: [Word<S>],
  routes: [List<Move<S>>],
) -> Bool {
  center < routes.size and routes[center].size == 0 and every start, to in steps {
    start.0 < routes.size
      and to < routes.size
      and routes_meet(given, routes[start.0] + [start.1], routes[to])
  }
}
