// Lemmas about writing pieces out.

part of pieces

pub proof fn inverse_is_held(table: PieceTable, piece: Piece) {
  require table.holds(piece)
  claim table.holds(piece.inverse())
}

// The moves of a stack's pieces, from its top down.
spec fn unstacked(stack: [Piece]) -> [Move<Int>] {
  top = stack.last() else return []
  top.moves + unstacked(stack[..stack.size - 1])
}

proof fn stack_is_product(stack: [Piece], pieces: [Piece]) {
  require stack == pieces.reversed()
  claim unstacked(stack) == product(pieces)
}

proof fn writing_keeps_product(written: [Move<Int>], next: [Move<Int>], rest: [Move<Int>]) {
  claim reduced(reduced(written + next) + rest) == reduced(written + (next + rest))
  claim reduced(written + reduced(next)) == reduced(written + next)

  reduction.reduced_join(written + next, rest)
}

// A bound on the steps that it takes to write a stack out.
spec fn effort(stack: [Piece]) -> Int {
  claim result >= 0

  top = stack.last() else return 0
  effort(stack[..stack.size - 1]) + row_effort(top.row)
}

spec fn row_effort(row: Int) -> Int {
  claim result >= 1

  if row <= 0 { 1 } else { 3 * row_effort(row - 1) }
}

proof fn earlier_rows_take_less(earlier: Int, row: Int) {
  require 0 <= earlier < row
  decreases row
  claim 3 * row_effort(earlier) <= row_effort(row)

  if earlier < row - 1 { earlier_rows_take_less(earlier, row - 1) }
}

proof fn halves_take_less_effort(stack: [Piece], whole: Piece, first: Piece, second: Piece) {
  require first.row < whole.row, second.row < whole.row
  claim effort(stack + [second, first]) < effort(stack) + row_effort(whole.row)
  claim unstacked(stack + [second, first]) == first.moves + second.moves + unstacked(stack)

  earlier_rows_take_less(first.row, whole.row)
  earlier_rows_take_less(second.row, whole.row)
}
