// A hash of a word, from which that of a product follows in one step, however much cancels. Each
// move is a matrix of numbers that wrap, and its inverse is the inverse matrix.

part proofs/fingerprint

import splitmix
import ./reduction { Move, reduced }
import ./word { Word }

// The matrix whose rows are (a, b) and (c, d). For any word, its determinant ad - bc is 1.
pub data Fingerprint { a: u64, b: u64, c: u64, d: u64 }

const identity = Fingerprint { a: 1, b: 0, c: 0, d: 1 }

pub fn Fingerprint.of(word: Word<Int>) -> Fingerprint {
  claim result == fingerprint_of(word.moves)

  var product = identity
  for at, move in word.moves {
    invariant product == fingerprint_of(word.moves[..at])

    product = product.times(of_move(move))
  }

  product
}

pub fn Fingerprint.times(self, other: Fingerprint) -> Fingerprint {
  Fingerprint {
    a: @a *% other.a +% @b *% other.c,
    b: @a *% other.b +% @b *% other.d,
    c: @c *% other.a +% @d *% other.c,
    d: @c *% other.b +% @d *% other.d,
  }
}

// With a determinant of 1, this takes no division.
fn Fingerprint.inverse(self) -> Fingerprint { Fingerprint { a: @d, b: 0 -% @b, c: 0 -% @c, d: @a } }

// A smaller hash to look up, which can't be multiplied. It leaves out d, which would add little,
// since ad = 1 + bc fixes d if a is odd, and usually all but its top few bits if a is even.
pub fn Fingerprint.digest(self) -> u64 { @a ^ splitmix.mix(@b ^ splitmix.mix(@c)) }

// A symbol's matrix is the product of two shears, with rows (1, x), (0, 1) and (1, 0), (y, 1). So
// its determinant is 1, whatever x and y are. One shear wouldn't do, since shears in one direction
// commute, and the order of a word's moves would be lost.
fn of_move(move: Move<Int>) -> Fingerprint {
  x = splitmix.mix(u64.wrap(move.symbol()) +% splitmix.increment)
  y = splitmix.mix(x)
  sheared = Fingerprint { a: 1 +% x *% y, b: x, c: y, d: 1 }
  match move {
    :forward(_) => sheared
    :backward(_) => sheared.inverse()
  }
}

pub spec fn fingerprint_of(moves: [Move<Int>]) -> Fingerprint {
  last = moves.last() else return identity
  fingerprint_of(moves[..moves.size - 1]).then(last)
}
