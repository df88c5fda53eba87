// Each join picks two of the pieces so far, and may invert the result.
test "pieces multiply as words do" (joins: [(u8, u8, Bool); 12], picks: List<u8>) {
  var table = PieceTable.new()
  var made: List<(Piece, Word<Int>)> = [(Piece.empty(), Word.empty())]
  for position in 0..2 {
    made.push((table.single(position), Word<Int>.single(position)))
  }

  for (left, right, is_inverted) in joins {
    (first, second) = (made[left % made.size], made[right % made.size])
    (piece, word) = (table.join(first.0, second.0), first.1.times(second.1))
    made.push(if is_inverted { (piece.inverse(), word.inverse()) } else { (piece, word) })
  }

  chosen = picks.map(pick => made[pick % made.size])
  expect table.write_out(chosen.map(pair => pair.0), Int.max_value())
    == Word.of(chosen.flat_map(pair => pair.1.moves))
}

fn doubled(edit table: PieceTable, start: Piece, times: Int) -> Piece {
  var piece = start
  for _ in 0..times { piece = table.join(piece, piece) }

  piece
}

test "an astronomical piece is given up on" {
  var table = PieceTable.new()
  one = table.single(0)
  huge = doubled(edit table, one, 100)
  expect table.working(huge) == Int.max_value()
  expect table.write_out([huge], 1000) is none
}

test "a piece that's used often is only cancelled once" {
  var table = PieceTable.new()
  (one, twin) = (table.single(0), table.single(0))
  nothing = table.join(one, twin.inverse())
  huge = doubled(edit table, nothing, 100)
  expect table.write_out([huge, one], 10) == Word<Int>.single(0)
}

test "a chain of joins costs just its moves" {
  var table = PieceTable.new(), chain = Piece.empty()
  for position in 0..1000 {
    link = table.single(position)
    chain = table.join(chain, link).inverse()
  }

  expect table.write_out([chain], 1000)?.size() == 1000
  expect table.write_out([chain], 999) is none
}
