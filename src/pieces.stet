// Pieces of recipes. A piece is kept as the two that it was joined from, so it takes the same
// small space however long it is, and its moves are only written out when they're asked for.

import ./reduction { Move }
import ./word { Word }

// Names a word in a PieceTable, or its inverse.
pub type Piece { row: Size, is_inverse: Bool }

pub fn Piece.empty() -> Piece { Piece { row: 0, is_inverse: false } }

pub fn Piece.inverse(self) -> Piece { Piece { row: @row, is_inverse: not @is_inverse } }

type Shape = empty | single(Move<Int>) | joined(Piece, Piece)

// `working` counts the moves before any are cancelled. It stops at the highest Int, which is over
// every limit.
type Row { shape: Shape, working: Int }

// A row is only made of earlier ones, and the first is the empty word.
pub type PieceTable { rows: List<Row> }

pub fn PieceTable.new() -> PieceTable { PieceTable { rows: [Row { shape: :empty, working: 0 }] } }

// How many moves the piece has before any are cancelled.
pub fn PieceTable.working(self, piece: Piece) -> Int { @rows[piece.row].working }

pub fn PieceTable.single(edit self, position: Int) -> Piece {
  @rows.push(Row { shape: :single(:forward(position)), working: 1 })
  Piece { row: @rows.size - 1, is_inverse: false }
}

pub fn PieceTable.join(edit self, first: Piece, second: Piece) -> Piece {
  if first.row == 0 { return second }
  if second.row == 0 { return first }
  if first.row == second.row and first.is_inverse != second.is_inverse { return Piece.empty() }

  working = @working(first).saturating_add(@working(second))
  @rows.push(Row { shape: :joined(first, second), working })
  Piece { row: @rows.size - 1, is_inverse: false }
}

// Returns the product of the pieces, or none if that takes writing more than `budget` moves.
pub fn PieceTable.write_out(self, pieces: [Piece], budget: Int) -> Word<Int>? {
  // A row that's used twice is only cancelled once. Keeping the others too would make a long chain
  // of joins take quadratic time.
  var writer = Writer { kept: Map(), budget }
  for row in reverse @shared_rows(pieces) {
    word = try writer.write(self, [Piece { row, is_inverse: false }])
    writer.kept[row] = word
  }

  writer.write(self, pieces.reversed())
}

// Returns the rows that the pieces use in more than one place, from the last to the first.
fn PieceTable.shared_rows(self, pieces: [Piece]) -> List<Size> {
  var waiting = Heap.of(pieces.map(piece => piece.row), is_later)
  var repeats = List<Size>(), previous = @rows.size
  while waiting.pop(is_later) is some(row) {
    if row < previous {
      previous = row
      if @rows[row].shape is :joined(first, second) {
        waiting.push(first.row, is_later)
        waiting.push(second.row, is_later)
      }
    } else if repeats.last() != row {
      repeats.push(row)
    }
  }

  repeats
}

fn is_later(row: Size, other: Size) -> Bool { row > other }

// The rows that have been written out, and how many more moves may be written.
type Writer { kept: Map<Size, Word<Int>>, budget: Int }

// Multiplies a stack of pieces, from its top down.
fn Writer.write(edit self, table: PieceTable, take stack: List<Piece>) -> Word<Int>? {
  var word = Word<Int>.empty()
  while stack.pop() is some(piece) {
    if @kept.get(piece.row) is some(known) {
      if known.size() > @budget { return none }
      @budget -= known.size()
      if piece.is_inverse { word.append(known.inverse()) } else { word.append(known) }
      continue
    }

    match table.rows[piece.row].shape {
      :empty => {}
      :single(move) => {
        if @budget < 1 { return none }
        @budget -= 1
        word.push(if piece.is_inverse { move.inverse() } else { move })
      }
      :joined(first, second) if piece.is_inverse =>
        stack.extend([first.inverse(), second.inverse()])
      :joined(first, second) => stack.extend([second, first])
    }
  }

  word
}
