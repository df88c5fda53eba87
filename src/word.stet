// Reduced words, and their arithmetic.

part conjugacy, powers, roots, proofs/conjugacy, proofs/roots

import ./lists { list_limit }
import ./reduction {
  Move, conjugated, core_of, directed, followed_by, inverted, is_reduced, reduced, repeated,
}
import ./rotation { rotated }

// A word is kept reduced, so two words are `==` exactly when their moves cancel to the same thing.
pub type Word<S: Key + Copy + Owned> { pub readonly moves: List<Move<S>> }
  // No stored word has a move next to its own inverse.
  claim is_reduced(@moves)

Word is Equal

Word<S: Shown> is Shown {
  fn text(self) -> Text {
    if @is_empty() { "ε" } else { @moves.map(move => "{move}").join(" ") }
  }
}

pub fn Word.empty() -> Word<S> {
  claim never panics
  claim terminates
  claim result.moves.size == 0

  Word { moves: [] }
}

// Returns the word that has one forward move.
pub fn Word.single(take symbol: S) -> Word<S> {
  claim never panics
  claim terminates
  claim result.moves == [Move<S>.forward(symbol)]

  Word { moves: [:forward(symbol)] }
}

// Returns what's left of the moves after all cancellation.
pub fn Word.of(moves: [Move<S>]) -> Word<S> {
  claim never panics
  claim terminates
  claim result.moves == reduced(moves)

  var word = Word<S>.empty()
  for move in moves { word.push(move) }

  word
}

pub fn Word.size(self) -> Size { @moves.size }

pub fn Word.is_empty(self) -> Bool {
  claim result == (@moves.size == 0)

  @moves.is_empty()
}

// Adds a move at the end, or removes the last move if this one undoes it.
pub fn Word.push(edit self, take move: Move<S>) {
  claim never panics
  claim terminates
  claim @moves == followed_by(old @moves, move)

  if @moves.last() is some(last) and move.undoes(last) {
    _ = @moves.pop()
  } else {
    @moves.push(move)
  }
}

// Multiplies in place, in time that depends only on the other word's size.
pub fn Word.append(edit self, other: Word<S>) {
  claim never panics
  claim terminates
  claim @moves == reduced(old @moves + other.moves)

  proof reduction.reduced_stays(@moves)
  for move in other.moves { @push(move) }
}

// Returns this word followed by the other.
pub fn Word.times(take self, other: Word<S>) -> Word<S> {
  claim never panics
  claim terminates
  claim result.moves == reduced(@moves + other.moves)

  var product = self
  product.append(other)
  product
}

// Returns the word that undoes this one.
pub fn Word.inverse(self) -> Word<S> {
  claim never panics
  claim terminates
  claim result.moves == inverted(@moves)

  // A word times its inverse is empty. An importer can rely on this, but can't see proved.stet.
  claim reduced(@moves + result.moves).size == 0 and reduced(result.moves + @moves).size == 0

  proof reduction.detour_cancels([], @moves, [])
  Word { moves: List.filled_by(@size(), at => @moves[@size() - 1 - at].inverse()) }
}

// Replaces each forward move with its symbol's image, and each backward move with the inverse of
// that. The images may be over other symbols, and nothing is replaced within them. Each image
// costs its whole length at every use, however much cancels.
pub fn Word.substitute<S, T: Key + Copy + Owned, E>(
  self,
  image_of: fn(S) -> Word<T> fails E,
) -> Word<T> fails E {
  claim if succeeds {
    result.moves == reduced(@moves.flat_map(move => directed(move, image_of(move.symbol()).moves)))
  }

  var word = Word<T>.empty()
  for at, move in @moves {
    // The prover can find this by itself, but for some types of symbol only by a long search.
    invariant word.moves
      == reduced(@moves[..at].flat_map(done => directed(done, image_of(done.symbol()).moves)))

    image = image_of(move.symbol())
    proof reduction.reduced_join(
      @moves[..at].flat_map(done => directed(done, image_of(done.symbol()).moves)),
      directed(move, image.moves),
    )
    match move {
      :forward(_) => word.append(image)
      :backward(_) => word.append(image.inverse())
    }
  }

  word
}

// A word is shaped like a lasso. It goes out along a stem, round a core, and back along the stem.
// This returns the longest stem and its core, whose ends then don't cancel each other.
fn Word.lasso(self) -> ([Move<S>], [Move<S>]) {
  claim @moves == result.0 + result.1 + inverted(result.0)
  claim reduction.is_core(result.1) and result.1 == core_of(@moves)
  claim result.1.is_empty() == @is_empty()

  var start = 0, end = @size()
  while end - start >= 2 and @moves[end - 1].undoes(@moves[start]) {
    start += 1
    end -= 1
  }

  proof reduction.core_of_lasso(@moves[..start], @moves[start..end])
  (@moves[..start], @moves[start..end])
}
