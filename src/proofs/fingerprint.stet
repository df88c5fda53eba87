// Why the fingerprint of a product is the product of the fingerprints.

part of fingerprint

// This keeps the arithmetic out of the proofs about lists.
spec fn Fingerprint.then(self, move: Move<Int>) -> Fingerprint {
  opaque

  @times(of_move(move))
}

pub proof fn fingerprints_multiply(a: [Move<Int>], b: [Move<Int>]) {
  claim fingerprint_of(reduced(a + b)) == fingerprint_of(a).times(fingerprint_of(b))

  cancelling_is_ignored(a + b)
  joining_multiplies(a, b)
}

proof fn grouping_is_ignored(x: Fingerprint, y: Fingerprint, z: Fingerprint) {
  claim x.times(y).times(z) == x.times(y.times(z))
}

proof fn joining_multiplies(a: [Move<Int>], b: [Move<Int>]) {
  claim fingerprint_of(a + b) == fingerprint_of(a).times(fingerprint_of(b))

  last = b.last() else return
  start = b[..b.size - 1]
  joining_multiplies(a, start)
  prove fingerprint_of(a + b) == fingerprint_of(a + start).then(last)
  grouping_is_ignored(fingerprint_of(a), fingerprint_of(start), of_move(last))
}

proof fn pair_disappears(x: Fingerprint, move: Move<Int>, next: Move<Int>) {
  require next == move.opposite()
  claim x.then(move).then(next) == x

  prove of_move(move).times(of_move(next)) == identity

  grouping_is_ignored(x, of_move(move), of_move(next))
}

proof fn cancelling_is_ignored(moves: [Move<Int>]) {
  claim fingerprint_of(reduced(moves)) == fingerprint_of(moves)

  last = moves.last() else return
  start = moves[..moves.size - 1]
  kept = reduced(start)
  cancelling_is_ignored(start)
  if kept.last() is some(top) and last == top.opposite() {
    pair_disappears(fingerprint_of(kept[..kept.size - 1]), top, last)
  }
}
