// The graph that folding starts from. It has a petal for each generator, which is a loop that
// leaves the center, spells that word and comes back.

import ./folding { Edge }
import ./reduction { Move }

pub const center: Size = 0

pub type Flower<S: Key + Copy + Owned> {
  pub readonly vertex_count: Size,
  pub readonly edges: List<Edge<Move<S>>>,
}
  claim center < @vertex_count and folding.is_graph(@vertex_count, @edges)

pub fn Flower.new() -> Flower<S> { Flower { vertex_count: 1, edges: [] } }

pub fn Flower.add_petal(edit self, moves: [Move<S>]) {
  last = moves.last() else return
  var tip = center
  for move in moves[..moves.size - 1] { tip = @grow(tip, move) }
  @link(tip, last, center)
}

// Adds a vertex that the move leads to, and returns it.
fn Flower.grow(edit self, from: Size, move: Move<S>) -> Size {
  proved require from < @vertex_count

  to = @vertex_count
  @vertex_count += 1
  @link(from, move, to)
  to
}

// An edge can also be followed backward, by the inverse move.
fn Flower.link(edit self, from: Size, move: Move<S>, to: Size) {
  proved require from < @vertex_count and to < @vertex_count

  @edges.push(Edge { from, label: move, to })
  @edges.push(Edge { from: to, label: move.inverse(), to: from })
}
