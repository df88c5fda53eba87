// A graph whose arcs each carry a piece of a recipe. Along any loop from the center, the pieces
// make a recipe for the moves. It starts as a flower, and each change here keeps that true.

import ./flower { center }
import ./pieces { Piece, PieceTable }
import ./reduction { Move }
import ./word { Word }

pub type Role =
  | step(Move<Int>)
  // It makes no move, so its two ends are due to be merged.
  | bridge
  // It was a bridge from a vertex to itself, so its piece builds the empty word.
  | relation
  // It was a bridge, and its ends have been merged.
  | spent

pub data Arc { from: Size, role: Role, piece: Piece, to: Size }

// Says whether the arc is still part of the graph.
pub fn Arc.is_live(self) -> Bool { @role is :step(_) | :bridge }

// Returns the same arc, as it's seen from its other end.
pub fn Arc.flipped(self) -> Arc {
  role: Role = if @role is :step(move) { :step(move.inverse()) } else { @role }
  Arc { from: @to, role, piece: @piece.inverse(), to: @from }
}

// It's a step that makes this move from this vertex, in one direction or the other.
pub spec fn Arc.is_exit(self, vertex: Size, move: Move<Int>) -> Bool {
  @role is :step(own)
    and ((@from == vertex and own == move) or (@to == vertex and own.inverse() == move))
}

// There are no bridges, and no two steps make the same move from the same vertex.
pub spec fn is_folded(arcs: [Arc]) -> Bool {
  every index, arc in arcs {
    arc.role is not :bridge
      and if arc.role is :step(move) {
        every at, other in arcs {
          if other.is_exit(arc.from, move) or other.is_exit(arc.to, move.inverse()) { at == index }
        }
      }
  }
}

pub type Diagram {
  pub readonly vertex_count: Size,
  pub readonly arcs: List<Arc>,
  pub readonly table: PieceTable,
}

// Makes a flower, with a petal for each word that isn't empty.
pub fn Diagram.of(given: [Word<Int>]) -> Diagram {
  var diagram = Diagram { vertex_count: 1, arcs: [], table: PieceTable.new() }
  for position, word in given { diagram.add_petal(position, word.moves) }

  diagram
}

// A petal's last arc carries its word's position, and the others carry nothing.
fn Diagram.add_petal(edit self, position: Size, moves: [Move<Int>]) {
  last = moves.last() else return
  var tip = center
  for move in moves[..moves.size - 1] { tip = @grow(tip, move) }

  piece = @table.single(position)
  @arcs.push(Arc { from: tip, role: :step(last), piece, to: center })
}

// Adds a vertex that the move leads to, and returns it.
fn Diagram.grow(edit self, from: Size, move: Move<Int>) -> Size {
  to = @vertex_count
  @vertex_count += 1
  @arcs.push(Arc { from, role: :step(move), piece: Piece.empty(), to })
  to
}

pub fn Diagram.flip(edit self, index: Size) { @arcs[index] = @arcs[index].flipped() }

// Slides an arc's far end along a rail, which is another arc that starts there. The rail is either
// a bridge, or a step that undoes this one, which then becomes a bridge.
pub fn Diagram.slide(edit self, index: Size, along: Size) {
  (arc, rail) = (@arcs[index], @arcs[along])
  role: Role = if rail.role is :bridge { arc.role } else { :bridge }
  piece = @table.join(arc.piece, rail.piece)
  @arcs[index] = Arc { from: arc.from, role, piece, to: rail.to }
}

// Takes a bridge out of the graph. It's either a loop, or the only arc that's left at its start.
pub fn Diagram.retire(edit self, index: Size) {
  arc = @arcs[index]
  @arcs[index] = Arc { ..arc, role: if arc.from == arc.to { :relation } else { :spent } }
}
