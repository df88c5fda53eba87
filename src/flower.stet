// The graph that folding starts from. It has a petal for each given word, which is a loop that
// leaves the center, spells that word and comes back.

part proofs/flower

import ./folding { Edge }
import ./products { routes_meet }
import ./reduction { Move }
import ./word { Word }

pub const center: Size = 0

pub type Flower<S: Key + Copy + Owned> {
  pub readonly vertex_count: Size,
  pub readonly edges: List<Edge<Move<S>>>,
  // The moves that lead from the center to each vertex, along its petal.
  pub readonly routes: ProofOnly<List<List<Move<S>>>>,
  given: ProofOnly<List<Word<S>>>,
}
  claim center < @vertex_count and folding.is_graph(@vertex_count, @edges)
  claim is_two_way(@edges)
  claim @routes.size == @vertex_count

// As a claim on the type, this would need a `proved require` of `routes_meet` on the methods. An
// importer can't show that one returns, and would then use none of our claims for its `must` lines.
spec fn Flower.is_on_route(self) -> Bool { follows_routes(@edges, @given, @routes) }

// Each vertex but the center came with an edge, so their count can't overflow.
spec fn Flower.has_few_vertices(self) -> Bool { @vertex_count <= @edges.size + 1 }

pub fn Flower.of(given: [Word<S>]) -> Flower<S> {
  claim every word in given { leads_to(result.edges, word.moves, center) }
  claim follows_routes(result.edges, given, result.routes)
  claim result.vertex_count <= 1 + given.sum(word => word.moves.size)

  var flower = Flower<S> {
    vertex_count: 1,
    edges: [],
    routes: proof_only([[]]),
    given: proof_only(given),
  }

  for at, word in given {
    // The petals so far still spell their words.
    invariant flower.given == given
      and every done in given[..at] { leads_to(flower.edges, done.moves, center) }

    // Each move adds at most one vertex.
    invariant flower.vertex_count <= 1 + given[..at].sum(done => done.moves.size)

    proof products.given_word_meets_start(given, word)
    spec before = flower.edges
    flower.add_petal(word.moves)
    prove every done in given[..at] { leads_to(flower.edges, done.moves, center) } by {
      still_leads_to(before, flower.edges, done.moves, center)
    }
  }

  flower
}

fn Flower.add_petal(edit self, moves: [Move<S>]) {
  proved require @has_few_vertices()
  claim @has_few_vertices()
  claim if (old self).is_on_route() and routes_meet(@given, moves, []) { @is_on_route() }
  claim @given == old @given
  claim leads_to(@edges, moves, center)
  claim @vertex_count <= old @vertex_count + moves.size
  claim every edge in old @edges { @edges.has(edge) }

  last = moves.last() else return
  var tip = center
  for at, move in moves[..moves.size - 1] {
    invariant tip < @vertex_count and @given == old @given
    invariant if (old self).is_on_route() { @is_on_route() and @routes[tip] == moves[..at] }

    // The moves so far lead to the tip, and no edge has been lost.
    invariant leads_to(@edges, moves[..at], tip) and every edge in old @edges { @edges.has(edge) }

    spec before = @edges
    next = @grow(tip, move)
    proof still_leads_to(before, @edges, moves[..at], tip)
    tip = next
  }

  spec unclosed = @edges
  @link(tip, last, center)
  proof still_leads_to(unclosed, @edges, moves[..moves.size - 1], tip)
}

// Adds a vertex that the move leads to, and returns it.
fn Flower.grow(edit self, from: Size, move: Move<S>) -> Size {
  proved require from < @vertex_count and @has_few_vertices()
  claim @has_few_vertices()
  claim if (old self).is_on_route() { @is_on_route() }
  claim result < @vertex_count and @edges.has(Edge { from, label: move, to: result })
  claim @vertex_count == old @vertex_count + 1
  claim @routes[result] == (old @routes)[from] + [move] and @given == old @given
  claim every edge in old @edges { @edges.has(edge) }

  to = @vertex_count
  @vertex_count += 1
  @routes = proof_only(@routes + [@routes[from] + [move]])
  proof products.route_meets_itself(@given, @routes[to])
  @link(from, move, to)
  to
}

// An edge can also be followed backward, by the inverse move.
fn Flower.link(edit self, from: Size, move: Move<S>, to: Size) {
  proved require from < @vertex_count and to < @vertex_count

  spec ends_meet = routes_meet(old @given, (old @routes)[from] + [move], (old @routes)[to])
  claim if (old self).is_on_route() and ends_meet { @is_on_route() }

  proof if ends_meet {
    products.step_back_meets(@given, @routes[from], move, @routes[to])
  }

  @edges.push(Edge { from, label: move, to })
  @edges.push(Edge { from: to, label: move.inverse(), to: from })
}

pub spec fn is_two_way<S: Key + Copy + Owned>(edges: [Edge<Move<S>>]) -> Bool {
  every edge in edges {
    edges.has(Edge { from: edge.to, label: edge.label.inverse(), to: edge.from })
  }
}

// Some path from the center to this vertex spells the moves.
pub spec fn leads_to<S: Key + Copy + Owned>(
  edges: [Edge<Move<S>>],
  moves: [Move<S>],
  vertex: Size,
) -> Bool {
  last = moves.last() else return vertex == center
  any edge in edges {
    edge.to == vertex and edge.label == last and leads_to(edges, moves[..moves.size - 1], edge.from)
  }
}

// Going out to an edge, across it and back to the center always makes a word that can be built.
pub spec fn follows_routes<S: Key + Copy + Owned>(
  edges: [Edge<Move<S>>],
  given: [Word<S>],
  routes: [List<Move<S>>],
) -> Bool {
  center < routes.size
    and routes[center].size == 0
    and folding.is_graph(routes.size, edges)
    and every edge in edges {
      routes_meet(given, routes[edge.from] + [edge.label], routes[edge.to])
    }
}
