// What's left of a diagram once it's folded, in a form that a target can be looked up in.

import ./diagram { Arc }
import ./flower { center }
import ./pieces { Piece }
import ./reduction { Move }

pub data Step { piece: Piece, to: Size }

// Where each move leads from each vertex, and what it adds to the recipe.
pub data Atlas { steps: Map<(Size, Move<Int>), Step> }

pub fn Atlas.of(arcs: [Arc]) -> Atlas {
  var steps = Map<(Size, Move<Int>), Step>()
  for arc in arcs {
    :step(move) = arc.role else continue
    steps[(arc.from, move)] = Step { piece: arc.piece, to: arc.to }
    steps[(arc.to, move.inverse())] = Step { piece: arc.piece.inverse(), to: arc.from }
  }

  Atlas { steps }
}

// Returns the pieces along the way, if the moves lead from the center back to it.
pub fn Atlas.round_trip(self, moves: [Move<Int>]) -> List<Piece>? {
  var vertex = center, found = List<Piece>()
  for move in moves {
    step = try @steps.get((vertex, move))
    found.push(step.piece)
    vertex = step.to
  }

  if vertex == center { found } else { none }
}
