// What's left of a diagram once it's folded, in a form that a target can be looked up in.

part proofs/atlas

import ./diagram { Arc }
import ./flower { center }
import ./pieces { Piece }
import ./reduction { Move, inverted, reduced }

pub data Step { piece: Piece, to: Size }

// Where each move leads from each vertex, and what it adds to the recipe.
pub data Atlas { steps: Map<(Size, Move<Int>), Step> }

pub fn Atlas.of(arcs: [Arc]) -> Atlas {
  claim never panics
  claim result.is_drawn_from(arcs)
  claim if diagram.is_folded(arcs) {
    every arc in arcs { result.has(arc) }
  }

  var steps = Map<(Size, Move<Int>), Step>()
  for at, arc in arcs {
    invariant if diagram.is_folded(arcs) {
      every done in 0..at { Atlas { steps }.has(arcs[done]) }
    }

    :step(move) = arc.role else continue
    steps[(arc.from, move)] = Step { piece: arc.piece, to: arc.to }
    steps[(arc.to, move.inverse())] = Step { piece: arc.piece.inverse(), to: arc.from }
  }

  Atlas { steps }
}

// Returns the pieces along the way, if the moves lead from the center back to it.
pub fn Atlas.round_trip(self, moves: [Move<Int>]) -> List<Piece>? {
  claim never panics
  claim terminates
  claim (result is not none) == (@trip(center, moves) is some(trip) and trip.to == center)
  claim if result is some(parts) {
    @trip(center, moves) == Trip { recipe: pieces.product(parts), to: center }
      and every part in parts { @carries(part) }
  }

  var vertex = center, found = List<Piece>()
  for at, move in moves {
    invariant @trip(center, moves[..at]) == Trip { recipe: pieces.product(found), to: vertex }

    proof lost_for_good(self, moves, at + 1)
    step = try @steps.get((vertex, move))
    found.push(step.piece)
    vertex = step.to
  }

  if vertex == center { found } else { none }
}

pub spec fn Atlas.carries(self, piece: Piece) -> Bool {
  any _, step in @steps { identical(step.piece, piece) }
}

// If the arc is a step, it can be followed both ways.
pub spec fn Atlas.has(self, arc: Arc) -> Bool {
  :step(move) = arc.role else return true
  @steps.get((arc.from, move)) is some(out)
    and identical(out, Step { piece: arc.piece, to: arc.to })
    and @steps.get((arc.to, move.inverse())) is some(back)
    and identical(back, Step { piece: arc.piece.inverse(), to: arc.from })
}

pub spec fn Step.as_arc(self, start: (Size, Move<Int>)) -> Arc {
  Arc { from: start.0, role: :step(start.1), piece: @piece, to: @to }
}

// Every step is one of the arcs, in one direction or the other.
pub spec fn Atlas.is_drawn_from(self, arcs: [Arc]) -> Bool {
  every start, step in @steps {
    any arc in arcs {
      identical(step.as_arc(start), arc) or identical(step.as_arc(start), arc.flipped())
    }
  }
}

// Every step is undone by the inverse move, and so is its piece.
pub spec fn Atlas.is_reversible(self) -> Bool {
  opaque

  every start, step in @steps {
    @steps.get((step.to, start.1.inverse())) is some(back)
      and back.to == start.0
      and back.piece.moves == inverted(step.piece.moves)
  }
}

pub spec data Trip { recipe: List<Move<Int>>, to: Size }

// What the moves collect and where they lead, or none if they leave the atlas.
pub spec fn Atlas.trip(self, from: Size, moves: [Move<Int>]) -> Trip? {
  last = moves.last() else return Trip { recipe: [], to: from }
  before = try @trip(from, moves[..moves.size - 1])
  step = try @steps.get((before.to, last))
  Trip { recipe: before.recipe + step.piece.moves, to: step.to }
}

// A way to read an atlas. Any reading follows where moves lead, which shows what can be built. An
// exact one follows their recipes too, which shows that there's no relation. The same lemmas then
// serve for both.
pub spec data Reading { atlas: Atlas, is_exact: Bool }

pub spec fn Reading.leads(
  self,
  from: Size,
  moves: [Move<Int>],
  recipe: [Move<Int>],
  to: Size,
) -> Bool {
  opaque

  @atlas.trip(from, moves) is some(trip)
    and trip.to == to
    and (not @is_exact or reduced(trip.recipe) == reduced(recipe))
}
