// A graph whose arcs each carry a piece of a recipe. Along any loop from the center, the pieces
// make a recipe for the moves. It starts as a flower, and each change here keeps that true.

part proofs/routes, proofs/placements, proofs/independence

import ./atlas { Reading }
import ./flower { center }
import ./lists { list_limit }
import ./pieces { Piece, PieceTable }
import ./recipe_spec { builds }
import ./reduction { Move, inverted, reduced }
import ./word { Word }

pub type Role =
  | step(Move<Int>)
  // It makes no move, so its two ends are due to be merged.
  | bridge
  // It was a bridge from a vertex to itself, so its piece builds the empty word.
  | relation
  // It was a bridge, and its ends have been merged.
  | spent

pub data Arc { from: Size, role: Role, piece: Piece, to: Size }

// The arc is still part of the graph.
pub spec fn Arc.is_live(self) -> Bool { @role is :step(_) | :bridge }

// Returns the same arc, as it's seen from its other end.
pub fn Arc.flipped(self) -> Arc {
  role: Role = if @role is :step(move) { :step(move.inverse()) } else { @role }
  Arc { from: @to, role, piece: @piece.inverse(), to: @from }
}

pub spec fn Arc.moves(self) -> [Move<Int>] {
  if @role is :step(move) { [move] } else { [] }
}

// Says whether it makes this move from this vertex, in one direction or the other.
pub fn Arc.is_exit(self, vertex: Size, move: Move<Int>) -> Bool {
  @role is :step(own)
    and ((@from == vertex and own == move) or (@to == vertex and own.inverse() == move))
}

// There are no bridges, and no two steps make the same move from the same vertex.
pub spec fn is_folded(arcs: [Arc]) -> Bool {
  every index, arc in arcs {
    arc.role is not :bridge
      and if arc.role is :step(move) {
        every at, other in arcs {
          if other.is_exit(arc.from, move) or other.is_exit(arc.to, move.inverse()) { at == index }
        }
      }
  }
}

pub type Diagram {
  pub readonly vertex_count: Size,
  pub readonly arcs: List<Arc>,
  pub readonly table: PieceTable,
  pub readonly given: ProofOnly<List<Word<Int>>>,
  // How many of the given words have been added so far.
  pub readonly added: ProofOnly<Size>,
  // The moves that led from the center to each vertex, along its petal.
  pub readonly routes: ProofOnly<List<List<Move<Int>>>>,
}
  claim center < @vertex_count <= @arcs.size + 1
  claim @routes.size == @vertex_count and @routes[center].size == 0
  claim every arc in @arcs {
    arc.from < @vertex_count and arc.to < @vertex_count and @table.holds(arc.piece)
  }
  claim every arc in @arcs { arc.is_on_route(@given, @routes) }
  claim has_petals(@arcs, @given, @added)
  claim are_independent(@arcs, @vertex_count, @added)
  claim every arc in @arcs { arc.role is not :relation or arc.from == arc.to }

// Its piece builds the loop that goes out to it, across it and back to the center.
pub spec fn Arc.is_on_route(self, given: [Word<Int>], routes: [List<Move<Int>>]) -> Bool {
  opaque

  @from < routes.size
    and @to < routes.size
    and builds(given, @piece.moves, between(routes[@from], @moves(), routes[@to]))
}

pub spec fn between(out: [Move<Int>], moves: [Move<Int>], back: [Move<Int>]) -> [Move<Int>] {
  out + moves + inverted(back)
}

// Makes a flower, with a petal for each word that isn't empty.
pub fn Diagram.of(given: [Word<Int>]) -> Diagram {
  claim never panics
  claim result.given == given and result.added == given.size
  claim every arc in result.arcs { arc.role is :step(_) }

  proof center_is_independent()
  var diagram = Diagram {
    vertex_count: 1,
    arcs: [],
    table: PieceTable.new(),
    given: proof_only(given),
    added: proof_only(0),
    routes: proof_only([[]]),
  }

  for position, word in given { diagram.add_petal(position, word.moves) }

  diagram
}

spec fn Diagram.is_flower(self) -> Bool {
  every arc in @arcs {
    arc.role is :step(_) and arc.is_within(@vertex_count, @added)
  }
}

// A petal's last arc carries its word's position, and the others carry nothing.
fn Diagram.add_petal(edit self, position: Size, moves: [Move<Int>]) {
  proved require position == @added and position < @given.size and moves == @given[position].moves
  proved require @is_flower() and position < list_limit
  claim never panics
  claim @given == old @given and @added == position + 1 and @is_flower()

  last = moves.last() else {
    proof one_more_petal(@arcs, @given, position)
    proof skipping_keeps_independence(@arcs, @vertex_count, position)
    @added = proof_only(position + 1)
    return
  }

  var tip = center
  for at, move in moves[..moves.size - 1] {
    invariant tip < @vertex_count and @routes[tip] == moves[..at]
    invariant has_path(@arcs, moves[..at], [], tip)

    tip = @grow(tip, move)
  }

  piece = @table.single(position)
  arc = Arc { from: tip, role: :step(last), piece, to: center }
  proof recipe_spec.builds_given(@given, position)
  prove arc.is_on_route(@given, @routes)
  proof path_grows(@arcs, moves[..moves.size - 1], arc)
  proof petals_survive_push(@arcs, @given, position, arc)
  proof growing_keeps_independence(@arcs, @vertex_count, position, arc)
  @arcs.push(arc)
  @added = proof_only(position + 1)
}

// Adds a vertex that the move leads to, and returns it.
fn Diagram.grow(edit self, from: Size, move: Move<Int>) -> Size {
  proved require from < @vertex_count and @is_flower()
  claim never panics
  claim @given == old @given and @added == old @added and @is_flower()
  claim result < @vertex_count and @routes[result] == (old @routes)[from] + [move]
  claim if has_path(old @arcs, (old @routes)[from], [], from) {
    has_path(@arcs, @routes[result], [], result)
  }

  arc = Arc { from, role: :step(move), piece: Piece.empty(), to: @vertex_count }
  proof route_grows(@arcs, @given, @routes, arc)
  proof if has_path(@arcs, @routes[from], [], from) { path_grows(@arcs, @routes[from], arc) }
  proof growing_keeps_independence(@arcs, @vertex_count, @added, arc)
  @routes = proof_only(@routes + [@routes[from] + [move]])
  @vertex_count += 1
  @arcs.push(arc)
  arc.to
}

// Only the arcs and the table have changed.
pub spec fn Diagram.is_version_of(self, other: Diagram) -> Bool {
  @vertex_count == other.vertex_count
    and @arcs.size == other.arcs.size
    and @given == other.given
    and @added == other.added
}

pub fn Diagram.flip(edit self, index: Size) {
  require index < @arcs.size
  claim never panics
  claim @is_version_of(old self)
  claim identical(@arcs, (old @arcs).with_item_at(index, (old @arcs)[index].flipped()))

  proof pieces.inverse_is_held(@table, @arcs[index].piece)
  proof flipped_is_on_route(@given, @routes, @arcs[index])
  proof petals_survive_flip(@arcs, @given, @added, index)
  proof flipping_keeps_independence(@arcs, @vertex_count, @added, index)
  @arcs[index] = @arcs[index].flipped()
}

// Slides an arc's far end along a rail, which is another arc that starts there. The rail is either
// a bridge, or a step that undoes this one, which then becomes a bridge.
internal fn Diagram.slide(edit self, index: Size, along: Size) {
  proved require index < @arcs.size and along < @arcs.size and index != along
  proved require @arcs[index].can_slide(@arcs[along])
  claim never panics
  claim @is_version_of(old self)
  claim identical(@arcs, (old @arcs).with_item_at(index, @arcs[index]))
  claim @arcs[index].is_slid((old @arcs)[index], (old @arcs)[along])

  (arc, rail) = (@arcs[index], @arcs[along])
  role: Role = if rail.role is :bridge { arc.role } else { :bridge }
  slid = Arc { from: arc.from, role, piece: @table.join(arc.piece, rail.piece), to: rail.to }
  proof slid_is_joined(arc, rail, slid)
  proof joined_is_on_route(@given, @routes, arc, rail, slid)
  proof petals_survive_slide(@arcs, @given, @added, index, along, slid)
  proof sliding_keeps_independence(@arcs, @vertex_count, @added, index, along, slid)
  @arcs[index] = slid
}

pub spec fn Arc.can_slide(self, rail: Arc) -> Bool {
  @is_live()
    and @to == rail.from
    and (rail.role is :bridge or (rail.role is :step(move) and @role == :step(move.opposite())))
}

pub spec fn Arc.is_slid(self, arc: Arc, rail: Arc) -> Bool {
  @from == arc.from
    and @to == rail.to
    and @role == if rail.role is :bridge { arc.role } else { Role.bridge }
}

// Takes a bridge out of the graph. It's either a loop, or the only arc that's left at its start.
internal fn Diagram.retire(edit self, index: Size) {
  proved require index < @arcs.size and @arcs[index].role is :bridge
  proved require @arcs[index].from == @arcs[index].to or is_loose(@arcs, index)
  claim never panics
  claim @is_version_of(old self) and not @arcs[index].is_live()
  claim identical(@arcs, (old @arcs).with_item_at(index, @arcs[index]))

  arc = @arcs[index]
  retired = Arc { ..arc, role: if arc.from == arc.to { :relation } else { :spent } }
  prove retired.is_on_route(@given, @routes)
  proof petals_survive_retiring(@arcs, @given, @added, index, retired)
  @arcs[index] = retired
}

// The arc's start isn't the center, and has no other arc.
pub spec fn is_loose(arcs: [Arc], index: Size) -> Bool {
  index < arcs.size
    and arcs[index].from != center
    and every at, other in arcs { at == index or not other.touches(arcs[index].from) }
}

pub spec fn Arc.touches(self, vertex: Size) -> Bool {
  @is_live() and (@from == vertex or @to == vertex)
}
