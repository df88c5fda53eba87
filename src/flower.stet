// The graph that folding starts from. It has a petal for each generator, which is a loop that
// leaves the center, spells that word and comes back.

part proofs/flower

import ./folding { Edge }
import ./reduction { Move }

pub const center: Size = 0

pub type Flower<S: Key + Copy + Owned> {
  pub readonly vertex_count: Size,
  pub readonly edges: List<Edge<Move<S>>>,
}
  claim center < @vertex_count and folding.is_graph(@vertex_count, @edges)
  claim is_two_way(@edges)

pub fn Flower.new() -> Flower<S> { Flower { vertex_count: 1, edges: [] } }

pub fn Flower.add_petal(edit self, moves: [Move<S>]) {
  claim leads_to(@edges, moves, center)
  claim every edge in old @edges { @edges.has(edge) }

  last = moves.last() else return
  var tip = center
  for at, move in moves[..moves.size - 1] {
    invariant tip < @vertex_count and leads_to(@edges, moves[..at], tip)
    invariant every edge in old @edges { @edges.has(edge) }

    spec before = @edges
    next = @grow(tip, move)
    proof still_leads_to(before, @edges, moves[..at], tip)
    tip = next
  }

  spec unclosed = @edges
  @link(tip, last, center)
  proof still_leads_to(unclosed, @edges, moves[..moves.size - 1], tip)
}

// Adds a vertex that the move leads to, and returns it.
fn Flower.grow(edit self, from: Size, move: Move<S>) -> Size {
  proved require from < @vertex_count
  claim result < @vertex_count and @edges.has(Edge { from, label: move, to: result })
  claim every edge in old @edges { @edges.has(edge) }

  to = @vertex_count
  @vertex_count += 1
  @link(from, move, to)
  to
}

// An edge can also be followed backward, by the inverse move.
fn Flower.link(edit self, from: Size, move: Move<S>, to: Size) {
  proved require from < @vertex_count and to < @vertex_count

  @edges.push(Edge { from, label: move, to })
  @edges.push(Edge { from: to, label: move.inverse(), to: from })
}

pub spec fn is_two_way<S: Key + Copy + Owned>(edges: [Edge<Move<S>>]) -> Bool {
  every edge in edges {
    edges.has(Edge { from: edge.to, label: edge.label.inverse(), to: edge.from })
  }
}

// Some path from the center to this vertex spells the moves.
pub spec fn leads_to<S: Key + Copy + Owned>(
  edges: [Edge<Move<S>>],
  moves: [Move<S>],
  vertex: Size,
) -> Bool {
  last = moves.last() else return vertex == center
  any edge in edges {
    edge.to == vertex and edge.label == last and leads_to(edges, moves[..moves.size - 1], edge.from)
  }
}
