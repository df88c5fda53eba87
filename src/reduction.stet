// Moves, and what it means to cancel them. The package's claims are written in these terms.

part proofs/reduction

pub type Move<S: Key + Copy + Owned> = forward(S) | backward(S)

Move<S: Shown> is Shown {
  fn text(self) -> Text {
    match self {
      :forward(symbol) => "{symbol}"
      :backward(symbol) => "{symbol}⁻¹"
    }
  }
}

pub fn Move.symbol(self) -> read S {
  match self {
    :forward(symbol) | :backward(symbol) => symbol
  }
}

// Returns the move that undoes this one.
pub fn Move.inverse(self) -> Move<S> {
  match self {
    :forward(symbol) => :backward(symbol)
    :backward(symbol) => :forward(symbol)
  }
}

// Says whether this is the inverse of the other move, without copying a symbol.
pub fn Move.undoes(self, other: Move<S>) -> Bool {
  claim result == (self == other.inverse())

  match self {
    :forward(symbol) => other is :backward(undone) and undone == symbol
    :backward(symbol) => other is :forward(undone) and undone == symbol
  }
}

// These say what `symbol` and `inverse` do, for use in a `proved require`. If that called ordinary
// code, an importer couldn't show that it returns, and so couldn't use our claims for its `must`
// lines.
internal spec fn Move.named(self) -> S {
  match self {
    :forward(symbol) | :backward(symbol) => symbol
  }
}

internal spec fn Move.opposite(self) -> Move<S> {
  match self {
    :forward(symbol) => :backward(symbol)
    :backward(symbol) => :forward(symbol)
  }
}

// No move is next to its own inverse.
pub spec fn is_reduced<S: Key + Copy + Owned>(moves: [Move<S>]) -> Bool {
  every i in 1..moves.size { not are_opposite(moves[i], moves[i - 1]) }
}

// This mustn't build a move, as `inverse` does. If a symbol holds a Word, that move would have to
// be shown to meet Word's claim, which is the very thing that's being defined.
spec fn are_opposite<S: Key + Copy + Owned>(a: Move<S>, b: Move<S>) -> Bool {
  match a {
    :forward(symbol) => b is :backward(other) and other == symbol
    :backward(symbol) => b is :forward(other) and other == symbol
  }
}

// What's left once every move that follows its inverse has disappeared along with it.
pub spec fn reduced<S: Key + Copy + Owned>(moves: [Move<S>]) -> [Move<S>] {
  claim is_reduced(result)

  last = moves.last() else return []
  followed_by(reduced(moves[..moves.size - 1]), last)
}

// The moves with one more at their end, which cancels the last of them if it's that one's inverse.
pub spec fn followed_by<S: Key + Copy + Owned>(moves: [Move<S>], next: Move<S>) -> [Move<S>] {
  if moves.size > 0 and next == moves[moves.size - 1].opposite() {
    moves[..moves.size - 1]
  } else {
    moves + [next]
  }
}

// The inverse of each move, from the last to the first.
pub spec fn inverted<S: Key + Copy + Owned>(moves: [Move<S>]) -> [Move<S>] {
  claim result.size == moves.size
  claim every i in 0..moves.size { result[i] == moves[moves.size - 1 - i].inverse() }

  last = moves.last() else return []
  [last.opposite()] + inverted(moves[..moves.size - 1])
}

// What a move stands for, if its symbol stands for the image.
pub spec fn directed<S: Key + Copy + Owned, T: Key + Copy + Owned>(
  move: Move<S>,
  image: [Move<T>],
) -> [Move<T>] {
  if move is :forward(_) { image } else { inverted(image) }
}

// The moves written out `count` times.
pub spec fn repeated<S: Key + Copy + Owned>(moves: [Move<S>], count: Int) -> [Move<S>] {
  claim result.size == moves.size * max(count, 0)

  if count <= 0 { [] } else { repeated(moves, count - 1) + moves }
}

// Nothing cancels, even if the last move is followed by the first.
pub spec fn is_core<S: Key + Copy + Owned>(moves: [Move<S>]) -> Bool {
  is_reduced(moves) and (moves.size == 0 or moves[0] != moves[moves.size - 1].inverse())
}

// What's left once the two ends have cancelled each other as far as they can.
pub spec fn core_of<S: Key + Copy + Owned>(moves: [Move<S>]) -> [Move<S>] {
  if moves.size >= 2 and moves[0] == moves[moves.size - 1].inverse() {
    core_of(moves[1..moves.size - 1])
  } else {
    moves
  }
}

// What's left of following the path, making the moves and undoing the path.
pub spec fn conjugated<S: Key + Copy + Owned>(moves: [Move<S>], path: [Move<S>]) -> [Move<S>] {
  reduced(path + moves + inverted(path))
}
