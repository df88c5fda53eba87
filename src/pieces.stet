// Pieces of recipes. A piece is kept as the two that it was joined from, so it takes the same
// small space however long it is, and its moves are only written out when they're asked for.

part proofs/pieces

import ./reduction { Move, followed_by, inverted, reduced }
import ./word { Word }

// Names a word in a PieceTable, or its inverse.
pub type Piece { row: Size, is_inverse: Bool, pub readonly moves: ProofOnly<List<Move<Int>>> }

pub fn Piece.empty() -> Piece { Piece { row: 0, is_inverse: false, moves: proof_only([]) } }

pub fn Piece.inverse(self) -> Piece {
  Piece { row: @row, is_inverse: not @is_inverse, moves: proof_only(inverted(@moves)) }
}

type Shape = empty | single(Move<Int>) | joined(Piece, Piece)

// `working` counts the moves before any are cancelled. It stops at the highest Int, which is over
// every limit.
type Row { shape: Shape, working: Int, moves: ProofOnly<List<Move<Int>>> }

pub type PieceTable { rows: List<Row> }
  claim @rows.size > 0 and @rows[0].moves.size == 0
  claim every at, row in @rows { is_made_of_earlier(@rows, at, row.shape, row.moves) }

spec fn is_made_of_earlier(rows: [Row], at: Int, shape: Shape, moves: [Move<Int>]) -> Bool {
  match shape {
    :empty => moves.size == 0
    :single(move) => moves == [move]
    :joined(first, second) => first.row < at
      and second.row < at
      and is_in(rows, first)
      and is_in(rows, second)
      and moves == first.moves + second.moves
  }
}

spec fn is_in(rows: [Row], piece: Piece) -> Bool {
  piece.row < rows.size
    and piece.moves
      == if piece.is_inverse { inverted(rows[piece.row].moves) } else { rows[piece.row].moves }
}

// The piece came from this table.
pub spec fn PieceTable.holds(self, piece: Piece) -> Bool { is_in(@rows, piece) }

pub fn PieceTable.new() -> PieceTable {
  PieceTable { rows: [Row { shape: :empty, working: 0, moves: proof_only([]) }] }
}

// How many moves the piece has before any are cancelled.
pub fn PieceTable.working(self, piece: Piece) -> Int {
  claim @has_working(piece, result)

  @rows[piece.row].working
}

pub spec fn PieceTable.has_working(self, piece: Piece, working: Int) -> Bool {
  piece.row < @rows.size and @rows[piece.row].working == working
}

pub fn PieceTable.single(edit self, position: Int) -> Piece {
  claim @holds(result) and result.moves == [Move<Int>.forward(position)]
  claim every piece: Piece {
    if (old self).holds(piece) { @holds(piece) }
  }

  move = Move<Int>.forward(position)
  @rows.push(Row { shape: :single(move), working: 1, moves: proof_only([move]) })
  Piece { row: @rows.size - 1, is_inverse: false, moves: proof_only([move]) }
}

internal fn PieceTable.join(edit self, first: Piece, second: Piece) -> Piece {
  proved require @holds(first) and @holds(second)
  claim never panics
  claim @holds(result) and reduced(result.moves) == reduced(first.moves + second.moves)
  claim every piece: Piece {
    if (old self).holds(piece) { @holds(piece) }
  }

  if first.row == 0 { return second }
  if second.row == 0 { return first }
  if first.row == second.row and first.is_inverse != second.is_inverse {
    proof reduction.detour_cancels([], @rows[first.row].moves, [])
    return Piece.empty()
  }

  working = @working(first).saturating_add(@working(second))
  moves: ProofOnly<List<Move<Int>>> = proof_only(first.moves + second.moves)
  @rows.push(Row { shape: :joined(first, second), working, moves })
  Piece { row: @rows.size - 1, is_inverse: false, moves }
}

// Returns the product of the pieces, or none if that takes writing more than `budget` moves.
internal fn PieceTable.write_out(self, pieces: [Piece], budget: Int) -> Word<Int>? {
  proved require every piece in pieces { @holds(piece) }
  claim never panics
  claim terminates
  claim if result is some(word) { word.moves == reduced(product(pieces)) }

  // A row that's used twice is only cancelled once. Keeping the others too would make a long chain
  // of joins take quadratic time.
  var writer = Writer { kept: Map(), budget }
  for row in reverse @shared_rows(pieces) {
    invariant writer.agrees_with(self)

    piece = Piece { row, is_inverse: false, moves: @rows[row].moves }
    word = try writer.write(self, [piece])
    writer.kept[row] = word
  }

  writer.write(self, pieces)
}

pub spec fn product(pieces: [Piece]) -> [Move<Int>] {
  last = pieces.last() else return []
  product(pieces[..pieces.size - 1]) + last.moves
}

// Returns the rows that the pieces use in more than one place, from the last to the first.
fn PieceTable.shared_rows(self, pieces: [Piece]) -> List<Size> {
  proved require every piece in pieces { piece.row < @rows.size }
  claim never panics
  claim terminates
  claim every row in result { row < @rows.size }

  var waiting = Heap.of(pieces.map(piece => piece.row), is_later)
  var repeats = List<Size>(), previous = @rows.size
  while waiting.pop(is_later) is some(row) {
    invariant every queued in waiting.items() { queued < @rows.size }
    decreases (previous, waiting.size)

    if row < previous {
      previous = row
      if @rows[row].shape is :joined(first, second) {
        waiting.push(first.row, is_later)
        waiting.push(second.row, is_later)
      }
    } else if repeats.last() != row {
      repeats.push(row)
    }
  }

  repeats
}

fn is_later(row: Size, other: Size) -> Bool { row > other }

// The rows that have been written out, and how many more moves may be written.
type Writer { kept: Map<Size, Word<Int>>, budget: Int }

spec fn Writer.agrees_with(self, table: PieceTable) -> Bool {
  every row, word in @kept {
    row < table.rows.size and word.moves == reduced(table.rows[row].moves)
  }
}

fn Writer.write(edit self, table: PieceTable, pieces: [Piece]) -> Word<Int>? {
  proved require @agrees_with(table) and every piece in pieces { table.holds(piece) }
  claim never panics
  claim terminates
  claim identical(@kept, old @kept)
  claim if result is some(written) { written.moves == reduced(product(pieces)) }

  var word = Word<Int>.empty(), stack = pieces.reversed()
  proof stack_is_product(stack, pieces)
  while not stack.is_empty() {
    invariant reduced(word.moves + unstacked(stack)) == reduced(product(pieces))
    decreases effort(stack)

    if not @write_top(table, edit stack, edit word) { return none }
  }

  proof reduction.reduced_stays(word.moves)
  word
}

// Adds the stack's top piece to the word, or else splits it. Returns false if that's over budget.
fn Writer.write_top(
  edit self,
  table: PieceTable,
  edit stack: List<Piece>,
  edit word: Word<Int>,
) -> Bool {
  require not stack.is_empty()
  proved require @agrees_with(table) and every held in stack { table.holds(held) }
  claim never panics
  claim terminates
  claim identical(@kept, old @kept) and every held in stack { table.holds(held) }
  claim effort(stack) < effort(old stack)
  claim if result {
    reduced(word.moves + unstacked(stack)) == reduced((old word).moves + unstacked(old stack))
  }

  piece = stack.pop() else never
  proof writing_keeps_product(word.moves, piece.moves, unstacked(stack))
  if @kept.get(piece.row) is some(known) {
    if known.size() > @budget { return false }
    @budget -= known.size()
    proof reduction.inverse_of_reduced(table.rows[piece.row].moves)
    if piece.is_inverse { word.append(known.inverse()) } else { word.append(known) }
    return true
  }

  match table.shape_of(piece) {
    :empty => {}
    :single(move) => {
      if @budget < 1 { return false }
      @budget -= 1
      proof reduction.reduced_stays(word.moves)
      prove followed_by(word.moves, move) == reduced(word.moves + piece.moves)
      word.push(move)
    }
    :joined(first, second) => {
      proof halves_take_less_effort(stack, piece, first, second)
      stack.extend([second, first])
    }
  }

  true
}

// What a piece is made of, which differs from its row's shape if it's an inverse.
fn PieceTable.shape_of(self, piece: Piece) -> Shape {
  proved require @holds(piece)
  claim never panics
  claim is_made_of_earlier(@rows, piece.row, result, piece.moves)

  shape = @rows[piece.row].shape
  if not piece.is_inverse { return shape }
  match shape {
    :empty => :empty
    :single(move) => :single(move.inverse())
    :joined(first, second) => {
      proof inverse_is_held(self, first)
      proof inverse_is_held(self, second)
      proof reduction.inverted_join(first.moves, second.moves)
      :joined(second.inverse(), first.inverse())
    }
  }
}
