// A hash of a word, from which that of a product follows in one step, however much cancels. Each
// move is a matrix of numbers that wrap, and its inverse is the inverse matrix.

part proofs/fingerprint

import splitmix
import ./reduction { Move, reduced }
import ./word { Word }

// The matrix whose rows are (a, b) and (c, d).
pub data Fingerprint { a: u64, b: u64, c: u64, d: u64 }

const identity = Fingerprint { a: 1, b: 0, c: 0, d: 1 }

pub fn Fingerprint.of(word: Word<Int>) -> Fingerprint {
  claim result == fingerprint_of(word.moves)

  var product = identity
  for at, move in word.moves {
    invariant product == fingerprint_of(word.moves[..at])

    product = product.times(of_move(move))
  }

  product
}

pub fn Fingerprint.times(self, other: Fingerprint) -> Fingerprint {
  Fingerprint {
    a: @a *% other.a +% @b *% other.c,
    b: @a *% other.b +% @b *% other.d,
    c: @c *% other.a +% @d *% other.c,
    d: @c *% other.b +% @d *% other.d,
  }
}

// A smaller hash to look up, which can't be multiplied.
pub fn Fingerprint.digest(self) -> u64 { @a ^ splitmix.mix(@b ^ splitmix.mix(@c)) }

fn of_move(move: Move<Int>) -> Fingerprint {
  x = splitmix.mix(u64.wrap(move.symbol()) +% splitmix.increment)
  y = splitmix.mix(x)
  match move {
    :forward(_) => Fingerprint { a: 1 +% x *% y, b: x, c: y, d: 1 }
    :backward(_) => Fingerprint { a: 1, b: 0 -% x, c: 0 -% y, d: 1 +% x *% y }
  }
}

pub spec fn fingerprint_of(moves: [Move<Int>]) -> Fingerprint {
  last = moves.last() else return identity
  fingerprint_of(moves[..moves.size - 1]).then(last)
}
